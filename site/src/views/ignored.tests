// The notice of columns that a file has and the page doesn't read.
import test_tabs { BrowserTab, css, open_tab, wait }
import ../fieldwork/files { edited, limes_file }
import ./steps { load_file, refusal_of }

with test_tabs

const phone_file = """
  year,month,item,group,weight,product,feature,size,unit,price
  2026,1,Phone,Tech,1,Nube,64 GB,1,pieces,3000
  2026,1,TV,Tech,1,Vista,,1,pieces,5000
  2026,2,Phone,,,Nube,256 GB,1,pieces,4500
  2026,2,TV,,,Vista,,1,pieces,5000

  """

fn notices(tab: BrowserTab) -> List<Text> { tab.texts(css(".ignored p")) }

test "a misspelled column is named until another file loads" {
  tab = open_tab("/")
  load_file(tab, phone_file)
  wait(1m)
  expect tab.texts(css(".figure")) == ["125.00"]
  notice = "1 column of prices.csv was ignored: “feature” (column 7)."
  expect notices(tab) == [notice]
  expect refusal_of(tab, "Not fieldwork") != [] and notices(tab) == [notice]

  tab.click("Start over")
  tab.click("Throw it away")
  load_file(tab, phone_file.replace("feature", "features"))
  expect notices(tab) == [] and tab.texts(css(".queue .name")) == ["Phone"]
  tab.click("Too different")
  expect tab.texts(css(".figure")) == ["100.00"]
}

test "a column with no heading is named by its number once it holds a value, until that's dismissed" {
  tab = open_tab("/")
  file = limes_file.replace("\n", ",\n")
  load_file(tab, file)
  expect tab.is_visible("Loaded prices.csv.") and notices(tab) == []
  load_file(tab, edited(file, 2, "30.00,", "30.00,x"))
  expect notices(tab) == ["1 column of prices.csv was ignored: column 10."]
  tab.click(css(".ignored button"))
  expect notices(tab) == []
}

test "a file that isn't loaded after all has no notice" {
  tab = open_tab("/")
  tab.click("Comparable")
  load_file(tab, phone_file)
  tab.click("Cancel")
  expect notices(tab) == []
  load_file(tab, phone_file)
  tab.click("Throw it away")
  expect notices(tab).size == 1
}
