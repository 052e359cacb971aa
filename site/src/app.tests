import test_tabs { css, open_tab }
import ./steps { click_all, windows }

with test_tabs

test "the first sampler starts with one old tear, and the strands that show in it" {
  tab = open_tab("/")
  expect windows(tab) == 1
  expect tab.count(css(".knot")) == 1 and tab.count(css(".strand")) == 10
}

// Ada's first hole is the bottom left of her first cross, D1, and her fifth cross is A3.
test "a tag sits on its hole until its cross is charted, and then the cross takes its number" {
  tab = open_tab("/")
  expect tab.texts(css(`[data-hole="0,3"] text`)) == ["5a"]
  expect tab.attribute("A3", "aria-description") == "blank; gold 5a at bottom left"
  click_all(tab, "A2 A3")
  expect tab.texts(css(`[data-hole="0,3"] text`)).is_empty()
  expect tab.texts(css(`[data-square="A3"] text`)) == ["5"]
  expect tab.count(css(`[data-square="A2"] text`)) == 0
}

test "pointing between two numbered crosses counts the ones that lie there" {
  tab = open_tab("/")
  click_all(tab, "D1 A3 D2")
  tab.hover("C3")
  expect tab.texts(css(".count")) == ["After cross 5: 11 gold crosses, 0 charted"]
  tab.click("B2")
  expect tab.texts(css(".count")) == ["Between crosses 1 and 3: 1 gold cross, 1 charted"]
  tab.hover("A1")
  expect tab.texts(css(".count")) == ["Before cross 1: no gold crosses"]
}

test "the card gives the stitcher's habits" {
  tab = open_tab("/")
  expect tab.texts(css(".stitcher h2")) == ["Ada Finch, 1838"]
  expect tab.name_of(css(".stitcher .cross"))
    == "a is bottom left, b is top right, c is bottom right, d is top left"
  expect tab.texts(css(`.cross [transform="translate(0.0 100.0)"]`)) == ["a"]
}

test "a ridge fades once the crosses at both of its ends are charted" {
  tab = open_tab("/")
  tab.click("A4")
  expect tab.count(css(".ridge.spent")) == 0
  tab.click("E3")
  expect tab.count(css(".ridge.spent")) == 1
}

test "the busiest sampler fits a small phone, with its tools on the same screen as the frame" {
  tab = open_tab("/")
  tab.resize(360, 660)
  tab.click("Sampler 4")
  expect not tab.overflows_horizontally(css("html"))
  expect not tab.overflows_horizontally(css(".pencils"))
    and not tab.overflows_horizontally(css(".others"))
  tools = tab.bounding_box(css(".toolbox"))
  expect tab.bounding_box(css(".stage")).y >= 0.0 and tools.y + tools.height <= 660.0
}

test "no run of random steps breaks the page" {
  set_time_limit(120s)
  open_tab("/").run_random_steps(120)
}
