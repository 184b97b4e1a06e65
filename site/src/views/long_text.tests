import csv
import test_tabs { css, open_tab }
import ../fieldwork/files { edited, limes_file, noted_limes, priced_file, without_line }
import ./steps { all_work, finish_month, load_file, open_with, refusal_of, warnings }

test "the pieces of a text are short, and leave nothing out" (runs: [(Char, u8, Bool); 6]) {
  text = runs
    .map(
      ((letter, count, has_space)) => "{letter}".repeat(20 * Int(count))
        + if has_space { " " } else { "" }
    )
    .join("")
  expect pieces(text).join("") == text and pieces(text).all(it => it.size <= 500)
}

test "a case shows all of a long note" with test_tabs {
  tab = open_with(edited(noted_limes("less rice ".repeat(500) + "in all"), 5, "1000", "900"))
  expect tab.texts(css(".note .piece")).join(" ") == "less rice ".repeat(500) + "in all"
}

test "long names are cut short on the screens, and still told apart and downloaded whole"
    with test_tabs {
  (start, shown) = ("é".repeat(150), "é".repeat(150) + "…")
  tab = open_with(priced_file([
    ("{start}A,{start}A,1", "1|New 2"),
    ("{start}B,{start}B,1", "1|New 3"),
    ("{start},{start}A,1", "1|1.10"),
    ("Other,{start}B,1", "1|1.20"),
  ]))
  expect tab.texts(css(".verdict-different .result > *")) == ["+10.00%", "1 observed in {shown}"]
  finish_month(tab, ["Too different", "Too different"])
  expect tab.texts(css("tbody tr > :first-child")) == [shown, shown]
  expect csv.rows(all_work(tab), ',')[1..3].map(cells => cells[3..5].join(" "))
    == ["{start}A {start}A", "{start}B {start}B"]
  expect tab.texts(css("tbody tr > :first-child")) == [shown, shown, start, "Other"]
  expect tab.texts(css("tbody tr > :nth-child(2)")) == List.filled(4, shown)
}

test "a long name is whole in a line that repeats it, and cut short in other messages"
    with test_tabs {
  (name, shown) = ("b".repeat(151), "b".repeat(150) + "…")
  file = limes_file.replace("Beans", name)
  tab = open_tab("/")
  expect refusal_of(tab, without_line(file, 6)) == ["{shown} has no row for December 2026."]
  expect refusal_of(tab, file + file.lines()[5])
    == ["Line 14: {name} already has a row for December 2026, on line 6."]

  load_file(tab, edited(file, 6, "900", "800"))
  tab.click("Quantity change")
  load_file(tab, edited(file, 6, "900", "700"))
  expect warnings(tab) == ["The new file withdrew 1 verdict in December 2026: {shown}."]
}

test "the calculator tells apart two groups whose short names are the same" with test_tabs {
  (start, shown) = ("é".repeat(150), "é".repeat(150) + "…")
  tab = open_with(priced_file([("A,{start}A,1", "1|1.10"), ("B,{start}B,1", "1|1.20")]))
  tab.click("Try your own")
  expect tab.texts(css("label:last-of-type option")) == [shown, shown]
  tab.type("Similar goods", "{start}B")
  expect tab.texts(css(".verdict-different .result > *")) == ["+20.00%", "1 observed in {shown}"]
}
