// Every item's price link for the month on the desk.
import browser
import icons { Icon }
import extra/data_table
import ../desk
import ../ledger
import ../words
import ./verdicts { VerdictBadge }

pub view Links() {
  live columns = [
    data_table.column("item", "Item"),
    data_table.column("group", "Group", filter: true),
    data_table.column("before", "Last month", sortable: false),
    data_table.column("after", "This month", sortable: false),
    data_table.column("basis", "Basis", filter: true),
    data_table.column("change", "Counted", searchable: false),
    data_table.column("contribution", "Index points", searchable: false),
  ]
  live table =
    data_table.table(ledger.rows(desk.month, desk.catalog), row => "{row.position}", @columns)

  <section class="sheet stack">
    <header>
      <h2>"Price links for {desk.month_name}"</h2>
      <p class="muted">
        "Each item has one link a month. Together they take the index from "
        "{words.level(desk.month.opening())} to {words.level(desk.month.index())}. "
        "The figures are rounded here, and given in full in the download."
      </p>
    </header>
    <data_table.Toolbar table={@table}>
      <button on.click={download()}><Icon name={icons.download}/>"Download every month"</button>
    </data_table.Toolbar>
    <data_table.Table table={@table} label="Price links">
      view cell(row, field) {
        match field {
          "basis" if desk.month.pairs[row.position].is_replaced() => <VerdictBadge
            verdict={desk.month.links[row.position].verdict()}
          />
          "change" => <span class={words.direction(row.change)}>{row.written_change}</span>
          "contribution" => <b class={words.direction(row.contribution)}>
            {words.points(row.contribution)}
          </b>
          else => "{@table.cell_text(row, field)}"
        }
      }
    </data_table.Table>
    if @table.page_count > 1 { <data_table.Footer table={@table}/> }
  </section>
}

fn download() {
  text = ledger.as_csv(desk.survey, desk.catalog)

  // Without a byte order mark, Excel garbles a name such as Limón.
  mark = if text.bytes.all(byte => byte < 128) { "" } else { "\u{feff}" }
  Files.download(File([mark + text], "price-links.csv"))
}
