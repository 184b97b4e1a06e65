// A field for a price, which may be typed with a peso sign before it.
import form_state
import page
import ../fieldwork/entries
import ../rules/quote { Price }

// Only a field that's tied to a number reads it as the person's language writes it, and such a
// field refuses the sign. So what's typed is passed on, without its sign, to a hidden one.
pub view PriceField(label: Str, edit price: Price?) {
  var id = page.uuid()
  var typed = @price?.text() else ""
  var shows_advice = false
  live is_refused = @price is none and not @typed.is_blank()

  action read_entry(has_left: Bool = false) {
    queue if running

    await form_state.enter("price-{@id}", "price", entries.without_sign(@typed))
    if @price is not none { @shows_advice = false }

    // Like the fields beside it, it doesn't keep an entry that it has refused.
    if has_left and @is_refused {
      @typed = ""
      @shows_advice = true
    }
  }

  <div>
    <label>
      {label}
      <input
        inputmode="decimal"
        aria-invalid={@is_refused}
        aria-describedby={if @shows_advice { "advice-{@id}" }}
        value={edit @typed}
        on.input={read_entry()}
        on.blur={read_entry(has_left: true)}
      />
    </label>
    if @shows_advice {
      <p id="advice-{@id}" class="advice danger" role="alert">
        "A price must be {entries.wanted_price}."
      </p>
    }
  </div>
  <form id="price-{@id}" hidden><input name="price" aria-label="Amount" value={edit @price}/></form>
}
