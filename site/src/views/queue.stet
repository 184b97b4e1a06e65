// The month's replacements, from which one is picked to look at.
import ../desk
import ./packaging { Package }
import ./verdicts { VerdictBadge }

pub view Queue() {
  task follow_the_desk {
    restart on desk.queue, desk.current

    if desk.current is some(pair) { Window.scroll_into_view("queued-{pair.item}") }
  }

  <nav class="queue" aria-label="Replacements in {desk.month_name}">
    for pair in desk.queue key pair.item {
      item = desk.catalog.items[pair.item]
      verdict = desk.month.links[pair.item].verdict()
      <button
        id="queued-{pair.item}"
        class="plain"
        aria-label={item.name.short}
        aria-description={verdict?.label else "Needs a verdict"}
        aria-current={if desk.current?.item == pair.item { "true" }}
        on.click={desk.show_item(pair.item)}
      >
        if item.substitute_in(desk.month_at) is some(substitute) {
          <Package class="thumbnail" product={substitute.product} emblem={item.emblem}/>
        }
        <span>
          <span class="name">{item.name.short}</span>
          <VerdictBadge verdict={verdict}/>
        </span>
      </button>
    }
  </nav>
}
