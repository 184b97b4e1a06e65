// A replacement of the visitor's own, which is worked out like any other but never enters the
// index.
import icons
import ../basket/item { Product, pack_for }
import ../desk
import ../rules/link { Verdict }
import ../rules/pair { Group, Pair }
import ../rules/quote { Amount, Price, Quote, Unit }
import ../rules/ratio
import ../words
import ./comparison { Comparison, Offer }
import ./outcome { Donors }
import ./price_field { PriceField }
import ./verdicts { VerdictChoices, no_donors }

// A field that's blank or unreadable holds none.
data Entry { size: Amount?, price: Price? }

var old_entry = Entry { size: 500, price: 60.00 }
var new_entry = Entry { size: 450, price: 60.00 }
var unit = Unit.grams
var chosen_group: Group? = none
var chosen = Verdict.quantity

// Other fieldwork may not have the group that was chosen.
live group =
  desk.catalog.groups.first_where(it => it.whole == @chosen_group) else desk.catalog.groups[0]

fn Entry.quote(self, measured_in: Unit) -> Quote? {
  Quote { size: try @size, price: try @price, unit: measured_in }
}

pub view Workbench() {
  <div class="desk">
    <section class="sheet stack">
      <header>
        <h2>"Has something shrunk at your own shop?"</h2>
        <p class="muted">"See what each verdict would make of it. Your survey isn't affected."</p>
      </header>
      if @old_entry.quote(@unit) is some(before) and @new_entry.quote(@unit) is some(after) {
        <Trial pair={Pair { item: 0, group: @group.whole, before, after, status: :replaced }}/>
      } else {
        <p class="empty" role="status">
          "Give both products a size, as a whole number from 1 to 100,000, and a price from $0.01 "
          "to $100,000."
        </p>
      }
    </section>
    <Fields/>
  </div>
}

view Fields() {
  <div class="sheet fields">
    <label>"Old size" <input inputmode="numeric" value={edit @old_entry.size}/></label>
    <label>"New size" <input inputmode="numeric" value={edit @new_entry.size}/></label>
    <PriceField label="Old price" price={edit @old_entry.price}/>
    <PriceField label="New price" price={edit @new_entry.price}/>
    <label>
      "Sizes are in"
      <select value={edit @unit}>
        for choice in Unit.all { <option value={choice.name}>{choice.name}</option> }
      </select>
    </label>
    <label>
      "Similar goods"
      <select value={@group.whole} on.change={@chosen_group = value}>
        for choice in desk.catalog.groups key choice.whole {
          <option value={choice.whole}>{choice.short}</option>
        }
      </select>
    </label>
    <small class="muted">"The similar goods' changes are from {desk.month_name}."</small>
  </div>
}

view Trial(pair: Pair) {
  product = Product { brand: "Tu marca", name: "", pack: pack_for(pair.before.unit), tint: :pink }

  <Comparison
    before={Offer { product: Product { ..product, name: "as it was" }, quote: pair.before }}
    after={Offer { product: Product { ..product, name: "as it is" }, quote: pair.after }}
    emblem={icons.star}
  />
  <VerdictChoices
    pair={pair}
    group={@group}
    month={desk.month.pairs}
    chosen={@chosen}
    on.choose={@chosen = value}
  />
  <div role="status">
    if ratio.under(@chosen, pair, desk.month.pairs) is some(change) {
      <p class="effect">
        "The tag moved " <b>{words.change(ratio.of_tags(pair))}</b> ", and "
        <b>{words.change(change)}</b> " would count as inflation."
      </p>
      if @chosen == :different { <Donors pair={pair} month={desk.month.pairs}/> }
    } else {
      <p class="effect">
        "{no_donors(desk.month.pairs)} in {desk.month_name}, so there's no estimate."
      </p>
    }
  </div>
}
