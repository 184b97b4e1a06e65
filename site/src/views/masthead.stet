// The page's title, with the way to its help, to the analyst's own fieldwork and to a fresh start.
import icons { Icon }
import ../desk
import ./help { Help }
import ./loading { FileButtons }
import ./throwing_away { may_throw_away }

pub view Masthead() {
  var shows_help = false

  <header class="masthead">
    <hgroup>
      <h1 id="title" tabindex="-1">"Comparable " <em>"or"</em> " different?"</h1>
      <p>
        "A shop dropped a product that Mexico's price survey follows. You decide how much of the "
        "price change is inflation."
      </p>
    </hgroup>
    <div class="buttons">
      <button class="ghost" on.click={@shows_help = true}>
        <Icon name={icons.book_open}/>"How it works"
      </button>
      <FileButtons/>
      <button class="ghost" on.click={start_over()}>
        <Icon name={icons.rotate_ccw}/>"Start over"
      </button>
    </div>
  </header>
  if @shows_help { <Help on.close={@shows_help = false}/> }
}

action start_over() {
  skip if running

  outcome = if desk.catalog.is_built_in {
    "January will begin afresh"
  } else {
    "the built-in survey will take the place of your fieldwork"
  }

  if await may_throw_away(outcome) { _ = desk.start_over(none) }
}
