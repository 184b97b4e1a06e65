// Steps that several page tests take, and words that they look for.
import test_tabs { BrowserTab, css, open_tab }

pub const month_names: List<Text> = ["January", "February", "March", "April", "May", "June"]

// The reviewer's verdicts, month by month, in the order of the queue.
pub const reviewers_verdicts: List<List<Text>> = [
  ["Quantity change", "Comparable", "Too different"],
  ["Comparable", "Too different", "Quantity change"],
  ["Too different", "Comparable", "Quantity change"],
  ["Too different", "Quantity change", "Quantity change"],
  ["Quantity change", "Too different", "Comparable"],
  ["Comparable", "Too different", "Quantity change"],
]

pub const unsaved = "Your latest work couldn't be saved in this browser. Closing or reloading this "
  + "tab will undo it, even if it's a month that you've published."

pub const dropped = "Another tab saved first, so this tab's unsaved work was dropped."

pub const stale = "That wasn't done, because this month was changed in another tab."

// A new tab that has loaded a file, and `published` its first months, which have no cases.
pub fn open_with(file: Str, published: Size = 0, browser: Str = "tab") -> BrowserTab {
  tab = open_tab("/", browser: browser)
  load_file(tab, file)
  for _ in 0..published { publish_without_cases(tab) }
  tab
}

// Presses Start over, and says yes to its question.
pub fn start_afresh(tab: BrowserTab) {
  tab.click("Start over")
  tab.click("Throw it away")
}

pub fn rule_all(tab: BrowserTab, verdicts: [Text]) {
  for at, verdict in verdicts {
    if at > 0 { tab.click("Next case") }
    tab.click(verdict)
  }
}

// Rules on the open month, publishes it and closes its bulletin.
pub fn finish_month(tab: BrowserTab, verdicts: [Text]) {
  rule_all(tab, verdicts)
  tab.click(css(".outcome .primary"))
  tab.click("Publish")
  tab.click(css(".bulletin .primary"))
}

pub fn publish_without_cases(tab: BrowserTab) {
  tab.click(css(".no-cases .primary"))
  tab.click("Publish")
  tab.click(css(".bulletin .primary"))
}

pub fn load_file(tab: BrowserTab, file: [u8]) {
  tab.add_file("prices.csv", "text/csv", file)
  tab.type(css("input[type=file]"), "prices.csv")
}

// The problems that a refused file has, once their list is closed.
pub fn refusal_of(tab: BrowserTab, file: [u8]) -> List<Text> {
  load_file(tab, file)
  listed = tab.texts(css(".refused li"))
  tab.click("Close")
  listed
}

// The warnings that are up as toasts.
pub fn warnings(tab: BrowserTab) -> List<Text> {
  tab.texts(css(".toast[data-kind=warning]")).map(it => it.replace(" ×", ""))
}

// The download has every link, and says which are published.
pub fn all_work(tab: BrowserTab) -> Text {
  tab.click("Price links")
  earlier = tab.downloads().size
  tab.click("Download every month")
  tab.downloads().get(earlier)?.text() else panic("there's a new download")
}
