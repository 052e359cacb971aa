// Steps and questions that the page tests share.
import test_tabs { BrowserTab, css, wait }

pub fn click_all(tab: BrowserTab, names: Str) {
  for name in names.words() { tab.click(name) }
}

pub fn tear_at(tab: BrowserTab, name: Str) {
  tab.click("Tear a window")
  tab.click(name)
  wait(1s)
}

pub fn windows(tab: BrowserTab) -> Int { tab.count(css("#torn-face .tear")) }

pub fn tallies(tab: BrowserTab) -> List<Text> { tab.texts(css(".tally b")) }

pub fn mark_at(tab: BrowserTab, name: Str) -> Text {
  (tab.attribute(name, "aria-description") else "").cut(';').0
}

// Charts the duckling as it looks from behind.
pub fn chart_the_duckling(tab: BrowserTab) {
  tab.click("Pencil for gold")
  click_all(tab, "D1 E1 D2 E2 A3 D3 E3 A4 B4 C4 D4 E4 B5 C5 D5 E5")
  tab.click("Pencil for orange")
  click_all(tab, "F2 C6 D6")
}

pub fn turn_and_skip(tab: BrowserTab) {
  tab.click("Turn the frame")
  tab.click("Skip to the end")
}
