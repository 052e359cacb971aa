// These read the drawings back, and compare them with what was worked out by hand.
import test_tabs { BrowserTab, css, open_tab }
import ./steps {
  chart_the_duckling, click_all, newest_window, place_of, tear_at, turn_anyway_and_skip,
}

with test_tabs

fn path_of(tab: BrowserTab, selector: Str) -> Text { tab.attribute(css(selector), "d") else "" }

// Whether a small chart has a cross of this color whose middle is at this point.
fn has_cross(tab: BrowserTab, chart: Str, middle: Str, color: Str) -> Bool {
  tab.count(css("{chart} path[d^=\"M{middle}m\"][stroke=\"{color}\"]")) == 1
}

const gold = "#e8b11a"
const orange = "#cf5712"

// Ada's first hole is the bottom left of her first cross, D1, and her fifth cross is A3.
test "a tag sits on its hole until its cross is charted, and then the cross takes its number" {
  tab = open_tab("/")
  expect tab.texts(css(`[data-hole="0,3"] text`)) == ["5a"]
  expect tab.attribute("A3", "aria-description") == "blank; gold 5a at bottom left"
  click_all(tab, "A2 A3")
  expect tab.texts(css(`[data-hole="0,3"] text`)).is_empty()
  expect tab.texts(css(`[data-square="A3"] text`)) == ["5"]
  expect tab.count(css(`[data-square="A2"] text`)) == 0
}

test "pointing between two numbered crosses counts the ones that lie there" {
  tab = open_tab("/")
  click_all(tab, "D1 A3 D2")
  tab.hover("C3")
  expect tab.texts(css(".count")) == ["After cross 5: 11 gold crosses, 0 charted"]
  tab.click("B2")
  expect tab.texts(css(".count")) == ["Between crosses 1 and 3: 1 gold cross, 1 charted"]
  tab.hover("A1")
  expect tab.texts(css(".count")) == ["Before cross 1: no gold crosses"]
}

test "the card gives the stitcher's habits" {
  tab = open_tab("/")
  expect tab.texts(css(".stitcher h2")) == ["Ada Finch, 1838"]
  expect tab.name_of(css(".stitcher .cross"))
    == "a is bottom left, b is top right, c is bottom right, d is top left"
  expect tab.texts(css(`.cross [transform="translate(0.0 100.0)"]`)) == ["a"]
}

test "a ridge fades once the crosses at both of its ends are charted" {
  tab = open_tab("/")
  tab.click("A4")
  expect tab.count(css(".ridge.spent")) == 0
  tab.click("E3")
  expect tab.count(css(".ridge.spent")) == 1
}

test "a window is drawn where it was torn" {
  tab = open_tab("/")
  tear_at(tab, "B5")
  expect newest_window(tab) == place_of("B5")
}

test "the orange strand runs from the beak's last hole to the first foot's first" {
  tab = open_tab("/")
  for part in [".strand .core", ".ridge .tint"] {
    path = path_of(tab, "{part}[stroke=\"{orange}\"]")
    expect path.starts_with("M500.0 100.0Q") and path.ends_with(" 200.0 600.0")
  }
}

test "Martha's route turns back, on her card and in the margin" {
  tab = open_tab("/")
  tab.click("Sampler 7")
  expect tab.texts(css(`.route [transform="translate(250.0 150.0)"]`)) == ["4"]
  arrows = path_of(tab, ".arrows")
  expect arrows.starts_with("M-10.0 50.0l-26") and arrows.contains("M910.0 150.0l26")
}

test "the wall shows a turned sampler from the front" {
  tab = open_tab("/")
  chart_the_duckling(tab)
  turn_anyway_and_skip(tab)
  expect has_cross(tab, ".wall", "50.0 150.0", orange)
}

test "what's faint on the linen is the player's chart" {
  tab = open_tab("/")
  tab.click("B1")
  tab.click("Turn the frame")
  tab.click("Turn it anyway")
  expect path_of(tab, ".tracing") == "M100 0h100v100h-100z"
}

test "the rival to a likely cross lacks it, and keeps the forced ones" {
  tab = open_tab("/")
  tab.click("What's likely?")
  expect tab.texts(css(".note strong")) == ["Only likely: E4 may be gold."]
  expect not has_cross(tab, ".rival", "450.0 350.0", gold)
  expect has_cross(tab, ".rival", "350.0 50.0", gold)
    and has_cross(tab, ".rival", "550.0 150.0", orange)
}
