// Steps and questions that the page tests share.
import test_tabs { BrowserTab, css, wait }

pub fn click_all(tab: BrowserTab, names: Str) {
  for name in names.words() { tab.click(name) }
}

pub fn tear_at(tab: BrowserTab, name: Str) {
  tab.click("Tear a window")
  tab.click(name)
  wait(1s)
}

pub fn windows(tab: BrowserTab) -> Int { tab.count(css("#torn-face .tear")) }

pub fn tallies(tab: BrowserTab) -> List<Text> { tab.texts(css(".tally b")) }

pub fn mark_at(tab: BrowserTab, name: Str) -> Text {
  (tab.attribute(name, "aria-description") else "").cut(';').0
}
