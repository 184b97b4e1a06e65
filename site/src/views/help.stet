// How the survey works, for someone who has never met a price index.
import widgets/dialog
import widgets/shortcuts
import ../desk
import ../keys
import ../words
import ./verdicts { VerdictBadge }

pub view Help(on.close) {
  <dialog.Dialog class="help" aria-labelledby="help-title" on.close={on.close()}>
    <h2 id="help-title" tabindex="-1" autofocus>"How it works"</h2>
    <p>
      "Collectors price the same {desk.catalog.items.size.with_noun("good", "goods")} every month, "
      "in pesos. Each good's change since last month is its "
      <b>"price link"</b>
      ". When a shop drops a product, the "
      "collector picks a substitute, and your verdict decides what the link is."
    </p>
    <dl class="methods">
      <dt><VerdictBadge verdict={:comparable}/></dt>
      <dd>"The whole change in the price tag counts."</dd>
      <dt><VerdictBadge verdict={:quantity}/></dt>
      <dd>"The change in the price of a gram, a milliliter or a piece counts."</dd>
      <dt><VerdictBadge verdict={:different}/></dt>
      <dd>
        "The two prices are set aside. What counts is the average change of the goods in the same "
        "group whose very same product was priced in both months, or of all such goods if the group has none."
      </dd>
    </dl>
    <p>
      "The index was 100 in {words.dated(desk.catalog.base)}, with each good holding its share of those points. "
      "Every month, each good's points are multiplied by its link. The figures on the screen are "
      "rounded, so a total can seem to be a little off."
    </p>
    <p>
      "To work on your own prices, download the example file, put your rows in its place, and load it. "
      "Each month, add the new rows and load it again."
    </p>
    <p>
      "A blank price means that the good is "
      <b>"out of stock"</b>
      ". Its last price is carried forward, "
      "so it doesn't move the index, and its next price is compared with that one. Neither link is "
      "used in the average for a case that's too different."
      if desk.survey.basket.covers_gaps {
        " If the good comes back as such a case, the averages of all the months since its last "
        "price are multiplied together."
      }
    </p>
    <p class="muted">
      if desk.catalog.is_built_in { "The brands, prices and weights are made up. " }
      "This is a small model, and not INEGI's index."
    </p>
    <div class="wide-only"><shortcuts.Sheet commands={keys.commands}/></div>
    <footer><button class="primary" on.click={on.close()}>"Got it"</button></footer>
  </dialog.Dialog>
}
