// README.md's example, with its file and its figures taken from there.
import test_tabs { css }
import ./views/steps { open_with }

const readme: Str = embed "../../README.md"

test "README.md's example runs as shown, and gives the figures shown" with test_tabs {
  file = (try readme.cut_text("```csv\n").1).cut_text("```").0
  tab = open_with(file.replace("   ", ""))
  expect tab.texts(css(".queue .name")) == ["Rice"]
  expect readme.contains("The index is {tab.texts(css(".figure"))[0]}, from the beans alone.")
  changes = tab.texts(css(".choice .change"))
  expect readme.contains(
    "Comparable would count {changes[0]}, Quantity change {changes[1]} and Too different {changes[2]}."
  )

  tab.click("Quantity change")
  expect readme.contains("The index becomes {tab.texts(css(".figure"))[0]}.")
  tab.click("Publish December 2026")
  tab.click("Publish")
  expect readme.contains("The bulletin says \"{tab.texts(css(".bulletin h2"))[0]}\".")
}
