// Reads a file's lines, each by itself.
import csv
import time { YearMonth }
import unicode
import ../rules/quote { Unit }
import ./entries
import ./problems { Problem }
import ./sheet { Row, RowQuote, Weight }

pub const max_bytes = 2 << 20

pub table Column | is_required: Bool {
  year           | true
  month          | true
  item           | true
  group          | true
  weight         | true
  product        | true
  features       | false
  size           | true
  unit           | true
  price          | true
  note           | false
}

pub type GivenWeight = blank | unreadable | given(Weight)

// A line that says which item and month it's for. It has no row if that part has a problem, and
// `unread` has the columns at fault.
pub data Line {
  number: Size,
  month: YearMonth,
  item: Text,
  group: Text,
  weight: GivenWeight,
  row: Row?,
  unread: List<Column> = [],
}

pub fn Line.is_out_of_stock(self) -> Bool { @row is some(row) and row.is_out_of_stock() }

// `is_complete` says that `lines` has every row of the file, so that one that isn't there is
// missing. `others` are the columns that aren't read, in the file's order.
pub data Lines {
  lines: List<Line> = [],
  problems: List<Problem> = [],
  is_complete: Bool = true,
  others: List<OtherColumn> = [],
}

pub data OtherColumn { position: Size, heading: Text, has_value: Bool = false }

// The months that any line is for, in order.
pub fn Lines.months(self) -> List<YearMonth> {
  Set.of(@lines.map(line => line.month)).keys().sorted()
}

// The name of each column whose values were ignored.
pub fn Lines.ignored(self) -> List<Text> {
  @others.filter(it => it.has_value).map(it => {
    number = "column {it.position + 1}"
    if it.heading.is_empty() { number } else { "{quoted(it.heading)} ({number})" }
  })
}

// Where each column is, and how many cells the header has.
data Header { positions: Map<Column, Size>, width: Size }

pub fn read(file: [u8]) -> Lines {
  var found = Lines {}
  if file.size > max_bytes {
    found.leave_out(none, "The file is larger than 2 MB.")
  } else if file.utf8() is some(text) {
    found.add_rows(text) catch failure {
      found.leave_out(failure.line, "This isn't valid CSV, since {failure.kind.message()}.")
    }
  } else {
    at = file.split('\n').list().find_where(line => line.utf8() is none)
    found.leave_out(at.map(it => it + 1), "The file must be UTF-8. Save it as “CSV UTF-8”.")
  }

  found
}

fn Lines.leave_out(edit self, line: Size?, reason: Str) {
  @problems.push(Problem { line, reason })
  @is_complete = false
}

fn Lines.add_rows(edit self, text: Str) {
  leniency = csv.Leniency { quotes: :allow_bare, trim_around_quotes: true }
  repaired = csv.repair(text.strip_prefix("\u{feff}") else text, ',', leniency: leniency)
  var reader = csv.reader(repaired, ',')
  var header: Header? = none
  while reader.next() {
    if reader.row.all(cell => unicode.trim(cell).is_empty()) { continue }
    if header is not some(known) {
      header = @read_header(reader.row, reader.line) else return
    } else if reader.row.size > known.width {
      @leave_out(
        reader.line,
        "It has more cells than the header. Put a value that has a comma in quotes.",
      )
    } else if reader.row.size < known.width {
      @leave_out(
        reader.line,
        "It has fewer cells than the header. A blank cell still needs its comma.",
      )
    } else {
      @add_row(Cells.of(reader.row, known, reader.line))
      for edit other in @others {
        if not unicode.trim(reader.row[other.position]).is_empty() { other.has_value = true }
      }
    }

    // No more would be listed.
    if @problems.size > problems.max_listed {
      @is_complete = false
      return
    }
  }

  if header is none { @leave_out(none, "The file is empty.") }
}

fn Lines.read_header(edit self, names: [Text], line: Size) -> Header? {
  var positions = Map<Column, Size>()
  for at, name in names {
    heading = unicode.trim(name)
    column = Column.from_name(heading.lower_ascii()) else {
      @others.push(OtherColumn { position: at, heading })
      continue
    }

    if positions.has(column) {
      @leave_out(line, "The header has more than one {column.name} column.")
      return none
    }

    positions[column] = at
  }

  for column in Column.all {
    if column.is_required and not positions.has(column) {
      @leave_out(line, "The header has no {column.name} column.")
    }
  }

  if @is_complete { Header { positions, width: names.size } } else { none }
}

fn Lines.add_row(edit self, take cells: Cells) {
  if cells.values.all(value => value.is_empty()) { return }
  year = cells.read(:year, "a whole number, such as 2026", it => time.Year.of(try it.to_int()))
  month = cells.read(:month, "a whole number from 1 to 12", it => time.Month.of(try it.to_int()))
  item = cells.read(:item, "given", name)
  weight = cells.weight()
  row = cells.row()
  @problems.append(cells.problems)
  (some(in_year), some(in_month), some(named)) = (year, month, item) else {
    @is_complete = false
    return
  }

  @lines.push(Line {
    number: cells.line,
    month: YearMonth { year: in_year, month: in_month },
    item: named,
    group: cells.value(:group),
    weight,
    row,
    unread: cells.unread,
  })
}

// A row's value for each column, and the problems that have been found in them.
data Cells {
  line: Size,
  values: List<Text>,
  problems: List<Problem> = [],
  unread: List<Column> = [],
}

fn Cells.of(row: [Text], header: Header, line: Size) -> Cells {
  values = Column.all.map(column => tidied(row[header.positions.get(column) else return ""]))
  Cells { line, values }
}

// A value stays the same however a program saves its line breaks and its accents.
pub fn tidied(cell: Str) -> Text { unicode.nfc(unicode.trim(cell).replace("\r\n", "\n")) }

fn Cells.value(self, column: Column) -> Str { @values[Int(column)] }

// A column's value as `parse` reads it. If it can't, there's a problem that says what's `wanted`.
fn Cells.read<T: Owned>(edit self, column: Column, wanted: Str, parse: fn(Str) -> T?) -> T? {
  value = Text(@value(column))
  parsed = parse(value)
  if parsed is none {
    @unread.push(column)
    found = if value.is_empty() { "blank" } else { quoted(value) }
    @problems.push(Problem {
      line: @line,
      reason: "The {column.name} is {found}, and must be {wanted}.",
    })
  }

  parsed
}

fn Cells.weight(edit self) -> GivenWeight {
  if @value(:weight).is_empty() { return :blank }
  wanted = "from 0.0001 to 10,000, with up to four decimals"
  :given(@read(:weight, wanted, as_weight) else return :unreadable)
}

fn Cells.row(edit self) -> Row? {
  product = @read(:product, "given", name)
  size = @read(:size, "a whole number from 1 to 100,000", entries.size)
  unit = @read(:unit, "grams, milliliters, sheets or pieces", it => Unit.from_name(it))
  price = if @value(:price).is_empty() {
    none
  } else {
    some(try @read(:price, entries.wanted_price, entries.price))
  }

  Row {
    product: try product,
    features: @value(:features),
    quote: RowQuote { price, size: try size, unit: try unit },
    note: @value(:note),
  }
}

fn name(value: Str) -> Text? {
  if value.is_empty() { none } else { Text(value) }
}

fn as_weight(value: Str) -> Weight? {
  Weight.of(sheet.FourPlaces.units(try entries.units(value, 4)))
}

// Enough of a value to find it by.
fn quoted(value: Str) -> Text {
  start = value.first_bytes(40)
  if start == value { "“{value}”" } else { "“{start}…”" }
}
