// Steps that several page tests take.
import test_tabs { BrowserTab, css }

// The reviewer's verdicts, month by month, in the order of the queue.
pub const reviewers_verdicts: List<List<Text>> = [
  ["Quantity change", "Comparable", "Too different"],
  ["Comparable", "Too different", "Quantity change"],
  ["Too different", "Comparable", "Quantity change"],
  ["Too different", "Quantity change", "Quantity change"],
  ["Quantity change", "Too different", "Comparable"],
  ["Comparable", "Too different", "Quantity change"],
]

pub fn rule_all(tab: BrowserTab, verdicts: [Text]) {
  for at, verdict in verdicts {
    if at > 0 { tab.click("Next case") }
    tab.click(verdict)
  }
}

// Rules on the open month, publishes it and closes its bulletin.
pub fn finish_month(tab: BrowserTab, verdicts: [Text]) {
  rule_all(tab, verdicts)
  tab.click(css(".outcome .primary"))
  tab.click("Publish")
  tab.click(css(".bulletin .primary"))
}
