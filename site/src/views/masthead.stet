// The page's title, with the way to its help and to a fresh start.
import icons { Icon }
import widgets/dialog
import ../desk
import ./help { Help }

pub view Masthead() {
  var shows_help = false

  <header class="masthead">
    <hgroup>
      <h1 id="title" tabindex="-1">"Comparable " <em>"or"</em> " different?"</h1>
      <p>
        "A shop dropped a product that Mexico's price survey follows. You decide how much of the "
        "price change is inflation."
      </p>
    </hgroup>
    <div class="buttons">
      <button class="ghost" on.click={@shows_help = true}>
        <Icon name={icons.book_open}/>"How it works"
      </button>
      <button class="ghost" on.click={start_over()}>
        <Icon name={icons.rotate_ccw}/>"Start over"
      </button>
    </div>
  </header>
  if @shows_help { <Help on.close={@shows_help = false}/> }
}

action start_over() {
  skip if running

  is_sure = await dialog.confirm(
    "Throw this survey away?",
    detail: "All of your verdicts and published months will go, and January will begin afresh.",
    accept: "Throw it away",
    is_destructive: true,
  )
  if is_sure { desk.start_over() }
}
