// Wherever an estimate shows, it's from the observed prices of the month on the desk.
import test_tabs { BrowserTab, css, open_tab }
import ../basket/basket
import ../model
import ../rules/pair { Group }
import ../words
import ./steps { finish_month, month_names, reviewers_verdicts, rule_all }

with test_tabs

test "the calculator's estimate moves on to February, and January's case keeps its own" {
  tab = open_tab("/")
  finish_month(tab, reviewers_verdicts[0])
  tab.click("Try your own")
  expect tab.texts(css(".verdict-different .change")) == ["+0.69%"]
  tab.click("Cases")
  tab.click("January")
  tab.click("Smartphone")
  expect tab.texts(css(".verdict-different .change")) == ["+0.67%"]
  expect tab.texts(css(".donors")) == ["Averaged from: Blender +0.67%."]
}

test "every month's estimates are the plain model's, while it's open and ever after" {
  set_time_limit(120s)
  tab = open_tab("/")
  for at in 0..month_names.size {
    rule_all(tab, ["Too different", "Too different", "Too different"])
    expect_estimates(tab, at)
    finish_month(tab, [])
  }

  tab.click("Cases")
  for at, name in month_names {
    tab.click(name)
    expect_estimates(tab, at)
  }
}

// Reads the estimate for each group in the calculator, and then for each of the month's cases.
fn expect_estimates(tab: BrowserTab, month: Size) {
  tab.click("Try your own")
  tab.click("Too different")
  for group in basket.built_in.groups {
    tab.type("Similar goods", group.whole)
    expect_estimate(tab, group.whole, month)
  }

  tab.click("Cases")
  for item in model.cases(month) {
    tab.click(basket.items[item].name.whole)
    expect_estimate(tab, basket.items[item].group.whole, month)
  }
}

fn expect_estimate(tab: BrowserTab, group: Group, month: Size) {
  donors = model.donors_for(group, month)
  average = words.inflation(1_000_000, model.estimate_for(group, month))
  source = if donors.any(it => it.group.whole == group) { group } else { "the whole basket" }
  changes = donors.map(it => {
    (was, now) = (model.quote_after(it, month), model.quote_after(it, month + 1))
    "{it.name.whole} {words.inflation(was.price.units, now.price.units)}"
  })

  expect tab.texts(css(".verdict-different .result > *"))
    == [average, "{donors.size} observed in {source}"]
  expect tab.texts(css(".effect b"))[1] == average
  expect tab.texts(css(".donors")) == ["Averaged from: {changes.join(", ")}."]
}
