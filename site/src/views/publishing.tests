import test_tabs { css, open_tab, wait }
import ../model
import ../rules/link { Verdict }
import ./steps { finish_month, month_names, reviewers_verdicts, rule_all }
import ../basket/basket

with test_tabs

test "a month is published only with all its verdicts, and after a second thought" {
  tab = open_tab("/")
  rule_all(tab, ["Comparable", "Comparable"])
  expect not tab.is_visible("Publish January")
  expect tab.is_visible("1 verdict to go. A case counts as no change until it has one.")
  tab.click("Next case")
  tab.click("Comparable")
  tab.click("Publish January")
  expect tab.is_visible("Publish January at 101.92?")
  tab.click("Not yet")
  expect tab.is_disabled("February") and not tab.is_disabled("Too different")
}

test "the question promises that a month can never be changed only if the work is saved" {
  tab = open_tab("/")
  tab.set_storage_full(true)
  rule_all(tab, reviewers_verdicts[0])
  has_room = each(false, true)
  tab.set_storage_full(not has_room)
  wait(5s)
  tab.click("Publish January")
  detail = if has_room {
    "Rents and wages are set from this figure, so a published month can never be changed."
  } else {
    "This browser can't save just now. Until it can, a reload will undo this month."
  }

  expect tab.texts(css("dialog :is(h2, p)")) == ["Publish January at 101.12?", detail]
  tab.click("Publish")
  expect tab.texts(css(".bulletin h2")) == ["Prices moved +1.12%, to 101.12"]
}

test "the bulletin gives the month's figure, and the reviewer's view of each verdict" {
  tab = open_tab("/")
  rule_all(tab, ["Quantity change", "Comparable", "Comparable"])
  expect tab.count(css(".opinion")) == 0
  tab.click("Publish January")
  tab.click("Publish")
  expect tab.texts(css(".bulletin h2")) == ["Prices moved +2.45%, to 102.45"]
  expect tab.texts(css(".bulletin .points")) == ["+0.53 points", "+0.28 points", "+1.37 points"]
  expect tab.texts(css(".bulletin .opinion b"))
    == ["The reviewer agrees.", "The reviewer agrees.", "The reviewer would say: Too different."]
  tab.press("escape")
  expect tab.texts(css(".queue .name")) == ["Cola", "Oaxaca cheese", "Toilet paper"]
}

test "February's question and bulletin measure from January" {
  tab = open_tab("/")
  finish_month(tab, reviewers_verdicts[0])
  rule_all(tab, reviewers_verdicts[1])
  tab.click("Publish February")
  expect tab.is_visible("Publish February at 102.97?")
  tab.click("Publish")
  expect tab.texts(css(".bulletin h2")) == ["Prices moved +1.83%, to 102.97"]
}

test "in every month, the question and the bulletin have the plain model's figures for it" {
  set_time_limit(120s)
  verdict = each(Verdict.comparable, :different)
  tab = open_tab("/")
  var points = basket.items.map(it => it.weight.units)
  for at, entries in model.entries([[verdict; 21]; 6]) {
    (name, index) = (month_names[at], entries.sum(it => it.points))
    rule_all(tab, List.filled(3, Text(verdict.label)))
    tab.click("Publish {name}")
    expect tab.texts(css("dialog h2")) == ["Publish {name} at {words.level(index)}?"]

    tab.click("Publish")
    expect tab.has_text(css(".bulletin .eyebrow"), name)
    expect tab.texts(css(".bulletin h2"))
      == ["Prices moved {words.inflation(points.sum(), index)}, to {words.level(index)}"]
    expect tab.texts(css(".bulletin .points"))
      == model.cases(at).map(item => "{words.points(entries[item].points - points[item])} points")
    tab.click(css(".bulletin .primary"))
    points = entries.map(it => it.points)
  }
}

test "a published month can be looked at, but neither it nor later work changes it" {
  tab = open_tab("/")
  for verdicts in reviewers_verdicts[..2] { finish_month(tab, verdicts) }
  tab.click("Comparable")
  tab.click("January")
  expect tab.texts(css(".contributions b"))
    == ["100.00", "+0.27", "+0.53", "+0.28", "+0.04", "101.12"]
  expect tab.count(css(".choice:disabled")) == 3 and not tab.is_visible("Withdraw")
  expect tab.texts(css(".opinion b")) == ["The reviewer agrees."]
  tab.click("February")
  expect tab.texts(css(".headline b")) == ["102.97", "+1.83%"]
  expect tab.texts(css(".contributions b"))
    == ["101.12", "+0.42", "+0.70", "+0.03", "+0.70", "102.97"]
  tab.click("Go to March")
  expect tab.texts(css(".queue .ruling")) == ["Comparable", "Needs a verdict", "Needs a verdict"]
}

test "eggs by the piece can't be a quantity change, and lone appliances draw on the basket" {
  tab = open_tab("/")
  for verdicts in reviewers_verdicts[..2] { finish_month(tab, verdicts) }
  expect tab.is_disabled("Quantity change") and tab.is_visible("Can't turn grams into pieces")
  for verdicts in reviewers_verdicts[2..4] { finish_month(tab, verdicts) }
  tab.click("Smartphone")
  expect tab.texts(css(".offer h3")) == ["Quetzal Q14", "Colibrí Lite 3"]
  expect tab.texts(css(".price-tag")) == ["$4,199.00", "$2,999.00"]
  expect tab.texts(css(".verdict-different .result > *"))
    == ["+0.39%", "18 observed in the whole basket"]
}
