import ./fieldwork/files { january_rows, small_file }
import ./fieldwork/reading
import ./model { Choices, Entry }
import ./pinned_saves { save_before_blanks }
import ./words

type Move = rule(case: u8, verdict: Verdict?) | rule_rest(Verdict) | publish

// A move that's refused changes nothing.
fn make_move(edit work: Work, move: Move) {
  at = work.survey.months.size - 1
  month = copy work.survey.months[at]
  queue = month.replacements()
  match move {
    :rule(case, verdict) => _ = work.apply(:rule(at, queue[case % queue.size].item, verdict))
    :rule_rest(verdict) => for pair in queue {
      if month.links[pair.item].basis == :waiting { _ = work.apply(:rule(at, pair.item, verdict)) }
    }
    :publish => _ = work.apply(:publish(at, month))
  }
}

test "whatever has been done comes back exactly as it was saved" (moves: List<Move>) {
  set_time_limit(120s)
  var work = Work.fresh()
  for move in moves { make_move(edit work, move) }
  expect json.try_decode<Work>(json.encode(work)) == work
}

test "a logbook that breaks the rules isn't loaded" {
  expect json.try_decode<Work>(`{"verdicts":[{"Potato chips":"quantity"}],"published":0}`)
    is not none

  broken = each(
    `{"verdicts":[{"Potato chips":"quantity"}],"published":1}`,
    `{"verdicts":[{"Yogurt":"quantity"}],"published":0}`,
    `{"verdicts":[{"Caviar":"quantity"}],"published":0}`,
    `{"verdicts":[{},{"Cola":"comparable"}],"published":0}`,
    `{"verdicts":[],"published":3}`,
  )
  expect json.try_decode<Work>(broken) is none
}

test "every month agrees with the plain model, though it's reloaded at each step" (
  choices: Choices,
) {
  set_time_limit(120s)
  expected = model.entries(choices)
  var work = Work.fresh()
  for at in 0..expected.size {
    for pair in work.survey.months[at].replacements() {
      expect work.apply(:rule(at, pair.item, model.verdict_on(choices, at, pair.item)))
    }

    work = reloaded(work)
    expect work.apply(:publish(at, copy work.survey.months[at]))
    work = reloaded(work)
    for earlier in 0..=at {
      links = work.survey.months[earlier].links
      expect links.map(it => Entry { factor: it.factor, points: it.closing }) == expected[earlier]
    }
  }

  expect work.survey.is_finished()
}

fn reloaded(work: Work) -> Work {
  json.try_decode<Work>(json.encode(work)) else panic("what was saved should load")
}

// Every case, under the name that people's saves have for it.
const saved_cases: List<List<Text>> = [
  ["Potato chips", "Whole milk", "Smartphone"],
  ["Cola", "Oaxaca cheese", "Toilet paper"],
  ["Eggs", "Black beans", "Cooking oil"],
  ["Instant coffee", "Canned tuna", "Laundry detergent"],
  ["Shampoo", "Smartphone", "Blender"],
  ["Drinking chocolate", "Corn tortillas", "Sliced bread"],
]

// The indexes in a finished save that gives every case the same verdict. Eggs changed their unit,
// so they're comparable in place of a quantity change.
fn saved_levels(verdict: Str) -> List<Int> {
  months = saved_cases.map(names => names.map(name => "\"{name}\":\"{verdict}\"").join(","))
  verdicts = months.join("\},\{").replace(`"Eggs":"quantity"`, `"Eggs":"comparable"`)
  work = json.try_decode<Work>("\{\"verdicts\":[\{{verdicts}\}],\"published\":6\}")
    else panic("an old save should load")
  work.survey.months.map(it => it.index())
}

// These are the figures that the first release gave. If one changes, so do months that people have
// published, and the save needs a new name.
test "a save from the first release gives the same indexes, to the last digit" {
  expect saved_levels("comparable") == [
    101_918_562_000, 101_790_163_867, 103_071_487_104, 104_074_415_457, 102_430_740_050,
    103_602_263_685,
  ]
  expect saved_levels("quantity") == [
    102_451_898_000, 103_273_499_867, 105_377_016_524, 105_631_326_914, 104_484_780_351,
    108_946_227_504,
  ]
  expect saved_levels("different") == [
    100_361_570_000, 100_891_143_657, 101_107_248_060, 101_602_950_648, 101_891_169_850,
    102_388_131_368,
  ]
}

// The small file with January, after December is published with Rice as a quantity change.
fn own_work() -> Work {
  var work = Work.on(reading.read(small_file + january_rows).fieldwork)
  expect work.apply(:rule(0, 0, :quantity)) and work.apply(:rule(0, 3, :different))
  expect work.apply(:publish(0, copy work.survey.months[0]))
  work
}

test "the analyst's own fieldwork is saved with the verdicts" {
  work = own_work()
  expect work.survey.months.map(it => words.level(it.index())) == ["106.92", "161.00"]
  expect reloaded(work) == work
}

test "fieldwork with no blank prices is saved as it was but for its rule, and gives the same indexes" {
  work = json.try_decode<Work>(save_before_blanks) else panic("an old save should load")
  expect work.survey.months.map(it => it.index()) == [106_916_700_000, 161_000_035_000]
  expect work.survey.months == own_work().survey.months
  for (saved, covers_gaps) in [(work, false), (own_work(), true)] {
    expect json.encode(saved) == save_before_blanks
      .replace("\n", "")
      .replace("]}]}}", "]}],\"covers_gaps\":{covers_gaps}}}")
  }
}

test "a save of the built-in survey is written as it always was" {
  var work = Work.fresh()
  expect work.apply(:rule(0, 0, :quantity))
  expect json.encode(work) == `{"verdicts":[{"Potato chips":"quantity"}],"published":0}`
}

test "saved fieldwork that breaks the rules isn't loaded" {
  (from, to) = each(
    (`"name":"Oats"`, `"name":"Beans"`),
    (`"Rice":"quantity"`, `"Potato chips":"quantity"`),
    (`"price":84.00`, `"price":84000.00`),
    (`"weight":3.0000`, `"weight":0`),
    ("2026-11", "2026-13"),
  )
  saved = json.encode(own_work())
  expect saved.contains(from) and json.try_decode<Work>(saved.replace(from, to)) is none
}
