import test_tabs { css, open_tab }
import ../views/steps {
  all_work, finish_month, load_file, month_names, reviewers_verdicts, rule_all, start_afresh,
}
import ./reading

test "the example file has 147 rows, and is the built-in basket" {
  expect as_csv().lines().size == 1 + 147
  expect as_csv()
    .starts_with("\u{feff}year,month,item,group,weight,product,features,size,unit,price,note\r\n")
  expect csv.rows(as_csv(), ',')[22] == [
    "2026",
    "1",
    "Potato chips",
    "Drinks and snacks",
    "4",
    "Doraditas Papas con sal",
    "Flavor: Salted; Cut: Thin; Package: Foil bag, new barcode",
    "150",
    "grams",
    "48.00",
    "Same hook, same price tag. I only noticed because the barcode wouldn't scan.",
  ]
  expect reading.read(as_csv()).fieldwork.ceiling.basket == basket.fieldwork
}

test "loaded, it gives the built-in survey's cases, figures and links" with test_tabs {
  set_time_limit(120s)
  (tab, plain) = (open_tab("/"), open_tab("/", browser: "other"))
  tab.click("Example file")
  load_file(tab, tab.downloads()[0].body)
  for at, figure in ["101.12", "102.97", "103.45", "104.20", "105.16", "106.36"] {
    expect tab.texts(css(".queue .name")) == plain.texts(css(".queue .name"))
    expect tab.texts(css(".note")) == plain.texts(css(".note"))
    rule_all(tab, reviewers_verdicts[at])
    expect tab.texts(css(".figure")) == [figure]
      and tab.is_visible("Publish {month_names[at]} 2026")
    finish_month(tab, [])
    finish_month(plain, reviewers_verdicts[at])
  }

  expect all_work(tab) == all_work(plain)
  expect tab.downloads()[1].body == plain.downloads()[0].body

  start_afresh(tab)
  expect tab.texts(css(".figure")) == ["100.27"]
  finish_month(tab, reviewers_verdicts[0])
  tab.click("January")
  expect tab.texts(css(".opinion b")) == ["The reviewer agrees."]
}
