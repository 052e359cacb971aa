// These read the drawings back, and compare them with what was worked out by hand.
import test_tabs { BrowserTab, css, open_tab }
import ./steps {
  chart_the_duckling, click_all, newest_window, place_of, tear_at, turn_anyway_and_skip,
}

with test_tabs

fn path_of(tab: BrowserTab, selector: Str) -> Text { tab.attribute(css(selector), "d") else "" }

// Whether a small chart has a cross of this color whose middle is at this point.
fn has_cross(tab: BrowserTab, chart: Str, middle: Str, color: Str) -> Bool {
  tab.count(css("{chart} path[d^=\"M{middle}m\"][stroke=\"{color}\"]")) == 1
}

const gold = "#e8b11a"
const orange = "#cf5712"

test "a window is drawn where it was torn" {
  tab = open_tab("/")
  tear_at(tab, "B5")
  expect newest_window(tab) == place_of("B5")
}

test "the orange strand runs from the beak's last hole to the first foot's first" {
  tab = open_tab("/")
  for part in [".strand .core", ".ridge .tint"] {
    path = path_of(tab, "{part}[stroke=\"{orange}\"]")
    expect path.starts_with("M500.0 100.0Q") and path.ends_with(" 200.0 600.0")
  }
}

test "Martha's route turns back, on her card and in the margin" {
  tab = open_tab("/")
  tab.click("Sampler 7")
  expect tab.texts(css(`.route [transform="translate(250.0 150.0)"]`)) == ["4"]
  arrows = path_of(tab, ".arrows")
  expect arrows.starts_with("M-10.0 50.0l-26") and arrows.contains("M910.0 150.0l26")
}

test "the wall shows a turned sampler from the front" {
  tab = open_tab("/")
  chart_the_duckling(tab)
  turn_anyway_and_skip(tab)
  expect has_cross(tab, ".wall", "50.0 150.0", orange)
}

test "what's faint on the linen is the player's chart" {
  tab = open_tab("/")
  tab.click("B1")
  tab.click("Turn the frame")
  tab.click("Turn it anyway")
  expect path_of(tab, ".tracing") == "M100 0h100v100h-100z"
}

test "the rival to a likely cross lacks it, and keeps the forced ones" {
  tab = open_tab("/")
  tab.click("What's likely?")
  expect tab.texts(css(".note strong")) == ["Only likely: E4 may be gold."]
  expect not has_cross(tab, ".rival", "450.0 350.0", gold)
  expect has_cross(tab, ".rival", "350.0 50.0", gold)
    and has_cross(tab, ".rival", "550.0 150.0", orange)
}

test "a chart with crosses enough, in the wrong places, isn't said to fit" {
  tab = open_tab("/")
  chart_the_duckling(tab)
  click_all(tab, "D6 A1")
  expect tab.has_text(css(".note"), "it doesn't fit the thread")
}
