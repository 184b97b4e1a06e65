// What the published months add up to, and how much of that came down to judgment.
import extra/data_table
import ../alternatives
import ../basket/basket
import ../desk
import ../review { Ruling }
import ../words
import ./chart { Chart }
import ./verdicts { VerdictBadge }

pub view Report() {
  if desk.survey.published == 0 {
    <section class="sheet empty">
      <h2>"Nothing is published yet"</h2>
      <p>
        if desk.survey.months[0].replacements().is_empty() {
          "Publish {desk.catalog.month_name(0)}."
        } else {
          "Rule on {desk.catalog.month_name(0)}'s cases and publish the month."
        }
        " Your report begins there."
      </p>
      <button class="primary" on.click={desk.show_screen(:cases)}>"Go to the cases"</button>
    </section>
  } else {
    rulings = review.rulings(desk.survey, desk.catalog)
    <div class="stack">
      <Summary
        levels={desk.survey.months[..desk.survey.published].map(it => it.index())}
        rulings={rulings}
      />
      <Rulings rulings={rulings}/>
    </div>
  }
}

view Summary(levels: List<Int>, rulings: List<Ruling>) {
  last = levels.size - 1
  has_reviewer = desk.catalog.is_built_in
  agreed = rulings.count(it => it.verdict == it.opinion)

  <section class="sheet summary">
    <div class="stack">
      <h2 class="eyebrow">
        "Your inflation, {words.dated(desk.catalog.base)} to {words.dated(desk.catalog.months[last])}"
      </h2>
      <p class="total" class.long={since_base(levels[last]).char_count() > 7}>
        {since_base(levels[last])}
      </p>
      <p class="spread">
        "The very same prices could have given anything from "
        <b>{since_base(desk.alternatives.lowest[last])}</b> " to "
        <b>{since_base(desk.alternatives.highest[last])}</b>
        ". The difference is all in the verdicts."
      </p>
      <dl>
        <div>
          <dt>"By the price tags alone"</dt>
          <dd>{since_base(desk.alternatives.tags_alone[last])}</dd>
        </div>
        if has_reviewer {
          <div>
            <dt>"By the reviewer's verdicts"</dt><dd>{since_base(alternatives.reviewers[last])}</dd>
          </div>
          <div><dt>"Cases where you two agree"</dt><dd>"{agreed} of {rulings.size}"</dd></div>
        }
      </dl>
    </div>
    <Chart
      levels={levels}
      published={levels.size}
      width={560}
      height={260}
      shows_reviewer={has_reviewer}
    />
  </section>
}

fn since_base(level: Int) -> Text { words.inflation(basket.base_level, level) }

view Rulings(rulings: List<Ruling>) {
  live columns = [
    data_table.column("item", "Item"),
    data_table.column("verdict", "Your verdict"),
    data_table.column("opinion", "The reviewer's"),
    data_table.column("month", "Month"),
    data_table.column("tag_change", "Tag moved"),
    data_table.column("counted", "Counted"),
    data_table.column("contribution", "Index points"),
  ].filter(column => desk.catalog.is_built_in or column.field != "opinion")
  live table = data_table.table(rulings, it => "{it.month} {it.position}", @columns)

  <section class="sheet stack">
    <h2>"Every verdict"</h2>
    <data_table.Table table={@table} label="Verdicts" empty="The published months had no cases.">
      view cell(ruling, field) { <Cell ruling={ruling} field={field}/> }
    </data_table.Table>
    if @table.page_count > 1 { <data_table.Footer table={@table}/> }
  </section>
}

view Cell(ruling: Ruling, field: Text) {
  month = desk.catalog.month_name(ruling.month)

  match field {
    "item" => <button
      class="link"
      aria-label="{ruling.item} in {month}"
      on.click={desk.show_case(ruling.month, ruling.position)}
    >
      {ruling.item}
    </button>
    "verdict" => <VerdictBadge verdict={ruling.verdict}/>
    "opinion" if ruling.opinion == ruling.verdict => <span class="muted">"Agrees"</span>
    "opinion" => <VerdictBadge verdict={ruling.opinion}/>
    "month" => "{month}"
    "tag_change" => "{ruling.written_tag_change}"
    "counted" => "{ruling.written_counted}"
    else => <b class={words.direction(ruling.contribution)}>{words.points(ruling.contribution)}</b>
  }
}
