// Where the focus goes when a control's work takes the player somewhere else.
import test_tabs { BrowserTab, css, open_tab, wait }
import ./app
import ./steps { chart_the_duckling, mark_at, turn_and_skip }

with test_tabs

// Holds a key until it has repeated. It does so an odd number of times, or a mark that each repeat
// toggled would be gone by the end.
fn hold(tab: BrowserTab, key: Str) {
  tab.key_down(key)
  for _ in 0..3 {
    wait(300ms)
    tab.key_repeat(key)
  }

  tab.key_up(key)
}

fn marks(tab: BrowserTab) -> Int { tab.count(css(".chip, .dot")) }

test "Enter on the wall takes the keyboard to A1, and marks nothing even if it's held" {
  tab = open_tab("/")
  tab.focus("Sampler 12")
  hold(tab, "enter")
  expect tab.is_focused("A1") and marks(tab) == 0
  for key in ["right", "enter"] { tab.press(key) }
  expect mark_at(tab, "B1") == "orange cross" and marks(tab) == 1
}

test "the next sampler gets the focus at A1, and a turned one at the button that plays it" {
  tab = open_tab("/")
  chart_the_duckling(tab)
  turn_and_skip(tab)
  tab.press_in("Take down the next sampler", "enter")
  expect tab.is_visible("Ada Finch, 1839") and tab.is_focused("A1")
  tab.press_in("Sampler 1", "enter")
  expect tab.is_focused("Sew again") and tab.count(css(".leg")) == 38
}

test "a hint that's charted by key leaves the focus on its square" {
  tab = open_tab("/")
  tab.click("Sampler 2")
  tab.click("What's forced?")
  expect tab.texts(css(".note strong")) == ["Forced: D3 is gold."]
  tab.press_in("Chart it", "enter")
  expect mark_at(tab, "D3") == "gold cross" and tab.is_focused("D3")
}
