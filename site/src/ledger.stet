// The price links as rows, for the table and for a spreadsheet.
import csv
import fields
import ./basket/catalog { Catalog }
import ./rules/factor
import ./rules/link { Basis }
import ./rules/month { Month }
import ./rules/pair { Pair }
import ./rules/quote { Pesos }
import ./rules/ratio
import ./rules/survey { Survey }
import ./words

// A row of the table on the screen, so its names are short.
pub data Row {
  position: Size,
  item: Text,
  group: Text,
  before: Text,
  after: Text,
  basis: Text,
  // This is in millionths, and the contribution is in billionths of a point.
  change: Int,
  contribution: Int,
  written_change: Text,
}

pub Row is fields.Fields

pub fn rows(month: Month, catalog: Catalog) -> List<Row> {
  month.pairs.map(pair => {
    link = month.links[pair.item]
    Row {
      position: pair.item,
      item: catalog.items[pair.item].name.short,
      group: catalog.items[pair.item].group.short,
      before: "{words.pesos(pair.before.price)} for {words.size(pair.before)}",
      after: "{words.pesos(pair.after.price)} for {words.size(pair.after)}",
      basis: describe(link.basis),
      change: link.factor - factor.unchanged,
      contribution: link.contribution(),
      written_change: words.change(ratio.of_link(month, pair.item)),
    }
  })
}

fn describe(basis: Basis) -> Text {
  match basis {
    // Its new price was observed, even if its old one was carried.
    :same_product => "Observed"
    :out_of_stock => "Out of stock"
    :waiting => "Needs a verdict"
    :ruled(verdict) => verdict.label
  }
}

// A line of the spreadsheet. Its names are whole, and its figures aren't rounded, so the
// contributions add up exactly.
data Line {
  year: Int,
  month: Text,
  status: Text,
  item: Text,
  group: Text,
  unit_before: Text,
  size_before: Int,
  price_before: Pesos,
  unit_after: Text,
  size_after: Int,
  price_after: Pesos,
  basis: Text,
  link: Millionths,
  contribution: Billionths,
}

Line is csv.Csv

type Millionths = Decimal(6)
type Billionths = Decimal(9)

// Every link of every month so far.
pub fn as_csv(survey: Survey, catalog: Catalog) -> Text {
  var writer = csv.Writer.for_people(',')
  writer.write_header<Line>()
  for at, month in survey.months {
    for pair in month.pairs {
      writer.write_record(line_for(survey, catalog, at, pair)) catch _ {
        panic("a Line fits in a row")
      }
    }
  }

  writer.take_text()
}

fn line_for(survey: Survey, catalog: Catalog, at: Size, pair: Pair) -> Line {
  (item, link) = (catalog.items[pair.item], survey.months[at].links[pair.item])
  Line {
    year: catalog.months[at].year,
    month: words.month_name(catalog.months[at]),
    status: if at < survey.published { "published" } else { "provisional" },
    item: item.name.whole,
    group: item.group.whole,
    unit_before: pair.before.unit.name,
    size_before: pair.before.size,
    price_before: pair.before.price,
    unit_after: pair.after.unit.name,
    size_after: pair.after.size,
    price_after: pair.after.price,
    basis: describe(link.basis),
    link: Millionths.units(link.factor),
    contribution: Billionths.units(link.contribution()),
  }
}
