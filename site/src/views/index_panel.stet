// The index for the month on the desk, and what each verdict adds to it.
import ../desk
import ../words
import ./chart { Chart }
import ./verdicts { VerdictBadge }

pub view IndexPanel() {
  (opening, index) = (desk.month.opening(), desk.month.index())

  <aside class="index sheet" aria-label="Price index">
    <h2 class="eyebrow">"Price index, {words.dated(desk.catalog.months[desk.month_at])}"</h2>
    <p class="headline">
      <b class="figure">{words.level(index)}</b>
      <span>
        <b class="monthly {words.direction(index - opening)}">{words.inflation(opening, index)}</b>
        " in the month"
      </span>
    </p>
    <Chart
      levels={desk.survey.months.map(it => it.index())}
      published={desk.survey.published}
      width={316}
      height={182}
    />
    <Contributions/>
    <Standing/>
  </aside>
}

view Contributions() {
  month = desk.month
  same_products = month.links.count(it => it.basis == :same_product)

  <ul class="contributions" aria-label="Contributions, in index points">
    <li class="total"><span>"Last month"</span><b>{words.level(month.opening())}</b></li>
    <li>
      <span>{same_products.with_noun("observed price", "observed prices")}</span>
      <Amount points={month.same_product_contribution()}/>
    </li>
    if month.out_of_stock() > 0 {
      <li>
        <span>"{month.out_of_stock().with_noun("item", "items")} out of stock"</span>
        <Amount points={0}/>
      </li>
    }
    for pair in desk.queue key pair.item {
      link = month.links[pair.item]
      <li>
        <span class="cause">
          {desk.catalog.items[pair.item].name.short} " " <VerdictBadge verdict={link.verdict()}/>
        </span>
        <Amount points={link.contribution()}/>
      </li>
    }
    <li class="total"><span>{desk.month_name}</span><b>{words.level(month.index())}</b></li>
  </ul>
}

view Standing() {
  waiting = desk.month.waiting()

  <p class="standing">
    if not desk.is_open {
      "{desk.month_name} is published, and can't be changed."
    } else if waiting > 0 {
      "{waiting.with_noun("verdict", "verdicts")} to go. A case counts as no change until it has one."
    } else if desk.queue.is_empty() {
      "There are no cases, so {desk.month_name} is ready to publish."
    } else {
      "Every case has its verdict, so {desk.month_name} is ready to publish."
    }
  </p>
  if desk.month_at < desk.newest_at {
    <button on.click={desk.show_month(desk.newest_at)}>
      "Go to {desk.catalog.month_name(desk.newest_at)}"
    </button>
  }
}

view Amount(points: Int) {
  <b class={words.direction(points)}>{words.points(points)}</b>
}
