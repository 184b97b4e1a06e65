// A plain model of a survey on the analyst's own files, written from README.md. It shares no
// arithmetic with the rules, and finds the highest index by trying every verdict.
import json
import ./alternatives { Alternatives }
import ./fieldwork/files { header }
import ./fieldwork/reading
import ./fieldwork/updates { Loaded }
import ./rules/link { Verdict }
import ./work { Work }

// There are few values, so that rows often repeat, and so that some files pass 5,000.
table Tag | cents: Int {
  usual   | 1000
  higher  | 1107
  lower   | 333
  steep   | 70_000
}

table Pack | product: Str | size: Int | unit: Str {
  usual    | "Perla"      | 900       | "grams"
  shrunk   | "Perla"      | 700       | "grams"
  other    | "Sol"        | 900       | "grams"
  counted  | "Perla"      | 900       | "pieces"
}

// A cell with no tag has a blank price.
data Cell { pack: Pack, tag: Tag? }

// Most files would be refused if their blanks came at random, so those have moves of their own.
data Priced { pack: Pack, tag: Tag }

fn Priced.cell(self) -> Cell { Cell { pack: @pack, tag: @tag } }

fn cells_of(month: [Priced; 3]) -> [Cell; 3] { [month[0].cell(), month[1].cell(), month[2].cell()] }

// Three items, of which the first two are one group. The first month is the base.
type Months = List<[Cell; 3]>
type Item = Int where 0 <= it < 3

const weights = [3, 7, 1]
const first_points = [27_272_727_274, 63_636_363_636, 9_090_909_090]

type Move =
  | rule(Item, Verdict?)
  | finish_month(Verdict)
  | correct(month: u8, Item, Priced)
  | blank(month: u8, Item)
  | add_month([Priced; 3])
  | run_out(
    Item,
    is_long: Bool,
    meanwhile: [Tag; 2],
    back_as: Pack?,
    back_at: Tag,
    others: [Priced; 3],
  )
  | drop_month

type Moves = List<Move> where it.size <= 12

// `verdicts` has an entry for each item of each month after the base.
data Model { months: Months, verdicts: Map<(Int, Int), Verdict> = Map(), published: Int = 0 }

fn as_file(months: Months) -> Text {
  var file = Text(header)
  for at, cells in months {
    for item, cell in cells {
      file.add("2026,{at + 1},Item {item},Group {item / 2},{weights[item]},{cell.pack.product},")
      price = cell.tag.map(tag => "{tag.cents / 100}.{(tag.cents % 100).zero_pad(2)}") else ""
      file.add("{cell.pack.size},{cell.pack.unit},{price}\n")
    }
  }

  file
}

fn is_case(months: Months, at: Int, item: Int) -> Bool {
  months[at][item].pack != months[at + 1][item].pack
}

fn is_observed(months: Months, at: Int, item: Int) -> Bool {
  not is_case(months, at, item)
    and months[at][item].tag is not none
    and months[at + 1][item].tag is not none
}

fn last_cents(months: Months, at: Int, item: Int) -> Int {
  months[..at + 1].filter_map(cells => cells[item].tag).last()?.cents else panic("the base has one")
}

fn has_wrong_blank(months: Months) -> Bool {
  for at, cells in months {
    if cells.all(cell => cell.tag is none) { return true }
    for item, cell in cells {
      if cell.tag is none and (at == 0 or is_case(months, at - 1, item)) { return true }
    }
  }

  false
}

// A link in millionths, or none if that verdict can't be chosen.
fn change(months: Months, at: Int, item: Int, verdict: Verdict) -> Int? {
  (was, now) = (months[at][item], months[at + 1][item])
  (old_cents, new_cents) = (last_cents(months, at, item), last_cents(months, at + 1, item))
  if not is_case(months, at, item) or verdict == :comparable {
    return (1_000_000 * new_cents).ceil_div(old_cents)
  }

  if verdict == :quantity {
    if was.pack.unit != now.pack.unit { return none }
    return (1_000_000 * new_cents * was.pack.size).ceil_div(old_cents * now.pack.size)
  }

  if estimate(months, at, item) is none { return none }
  var first = at, link = 1_000_000
  while months[first][item].tag is none { first -= 1 }
  for month in first..=at {
    link = grown(link, estimate(months, month, item) else 1_000_000)
  }

  link
}

fn estimate(months: Months, at: Int, item: Int) -> Int? {
  var donors = [0, 1, 2].filter(other => is_observed(months, at, other))
  if donors.any(other => other / 2 == item / 2) { donors.retain(other => other / 2 == item / 2) }
  if donors.is_empty() { return none }
  donors.filter_map(other => change(months, at, other, :comparable)).sum().ceil_div(donors.size)
}

fn grown(points: Int, millionths: Int) -> Int {
  Int((i128(points) * millionths + 999_999) / 1_000_000)
}

// The lowest and the highest index of each month, or none if one could pass 5,000.
fn ranges(months: Months) -> List<(Int, Int)>? {
  var found = List<(Int, Int)>(), lows = first_points, highs = first_points
  for at in 0..months.size - 1 {
    for item in 0..3 {
      changes = Verdict.all.filter_map(verdict => change(months, at, item, verdict))
      lows[item] = grown(lows[item], try changes.min())
      highs[item] = grown(highs[item], try changes.max())
    }

    if highs.sum() > 5_000_000_000_000 { return none }
    found.push((lows.sum(), highs.sum()))
  }

  found
}

// Each item's verdict and closing points, in every month that has opened.
fn Model.links(self) -> List<(Verdict?, Int)> {
  var found = List<(Verdict?, Int)>(), points = first_points
  for at in 0..min(@published + 1, @months.size - 1) {
    for item in 0..3 {
      verdict = @verdicts.get((at, item))
      if verdict is not none or not is_case(@months, at, item) {
        counted = change(@months, at, item, verdict else :comparable) else panic("it was chosen")
        points[item] = grown(points[item], counted)
      }

      found.push((verdict, points[item]))
    }
  }

  found
}

fn Model.rule(edit self, item: Int, verdict: Verdict?) -> Bool {
  at = @published
  if at + 1 >= @months.size or not is_case(@months, at, item) { return false }
  if verdict is not some(given) {
    _ = @verdicts.swap_remove((at, item))
  } else if change(@months, at, item, given) is none {
    return false
  } else {
    @verdicts[(at, item)] = given
  }

  true
}

fn Model.update(edit self, months: Months) -> Bool {
  at = @published
  if months.size < @months.size or months[..at + 1] != @months[..at + 1] { return false }
  if has_wrong_blank(months) or ranges(months) is none { return false }
  earlier = copy @months
  @verdicts.retain(
    ((month, item), verdict) => month < at
      or (months[at + 1][item] == earlier[at + 1][item]
        and change(months, at, item, verdict) is not none)
  )
  @months = months
  true
}

fn update(edit work: Work, months: Months) -> Bool {
  loaded = Loaded {
    sheet: work.sheet else panic("a file was loaded"),
    published: work.survey.published,
  }

  fieldwork = reading.read(as_file(months), loaded: loaded).fieldwork catch _ {
    // The step refuses it too, if it's fine as a first file.
    unchecked = reading.read(as_file(months)).fieldwork catch _ { return false }
    return work.apply(:load(unchecked))
  }

  expect work.apply(:load(fieldwork))
  true
}

fn make_move(edit work: Work, edit model: Model, move: Move) {
  at = work.survey.published
  var months = copy model.months
  match move {
    :rule(item, verdict) => {
      expect work.apply(:rule(at, item, verdict)) == model.rule(item, verdict)
      return
    }
    :finish_month(verdict) => {
      if work.survey.is_finished() { return }
      for item in 0..3 {
        for given in [Verdict.comparable, verdict] {
          make_move(edit work, edit model, :rule(item, given))
        }
      }

      expect work.apply(:publish(at, copy work.survey.months[at]))
      model.published += 1
      return
    }
    :correct(month, item, priced) => months[month % months.size][item] = priced.cell()
    :blank(month, item) => months[month % months.size][item].tag = none
    :add_month(priced) => if months.size < 12 { months.push(cells_of(priced)) }
    :run_out(item, is_long, meanwhile, back_as, back_at, others) => if months.size < 10 {
      var cells = copy months[months.size - 1]
      cells[item].tag = none
      for tag in meanwhile[..if is_long { 2 } else { 1 }] {
        cells[(item + 1) % 3].tag = tag
        months.push(cells)
      }

      var back = cells_of(others)
      back[item] = Cell { pack: back_as else cells[item].pack, tag: back_at }
      months.push(back)
    }
    :drop_month => months.truncate(months.size - 1)
  }

  expect update(edit work, months) == model.update(months)
}

test "any files, verdicts and updates agree with the plain model, and outlast a reload" (
  base: [Priced; 3],
  first: [Priced; 3],
  moves: Moves,
) {
  set_time_limit(120s)
  var model = Model { months: [cells_of(base), cells_of(first)] }
  fieldwork = reading.read(as_file(model.months)).fieldwork catch _ {
    expect ranges(model.months) is none
    return
  }

  var work = Work.on(fieldwork)
  for move in moves {
    make_move(edit work, edit model, move)
    expect work.survey.months.flat_map(
      month => month.links.map(it => (it.verdict(), Int(it.closing)))
    ) == model.links()
    expect json.try_decode<Work>(json.encode(work)) == work
  }

  paths = Alternatives.of(work.ceiling)
  expect ranges(model.months)
    == List.filled_by(paths.lowest.size, at => (paths.lowest[at], paths.highest[at]))
}
