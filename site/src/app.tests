// The page as a whole. Each of its subjects has a file of its own, such as hints_page.tests.
import test_tabs { css, open_tab }
import ./steps { click_all, outlined, tallies, tear_at, turn_and_skip, verdict, windows }

with test_tabs

test "the first sampler starts with one old tear, and the strands that show in it" {
  tab = open_tab("/")
  expect windows(tab) == 1
  expect tab.count(css(".knot")) == 1 and tab.count(css(".strand")) == 10
}

test "the example in README.md goes from the first tag to three stars" {
  set_time_limit(120s)
  tab = open_tab("/")
  expect tab.attribute("D1", "aria-description")?.contains("gold 1a at bottom left") == true
  click_all(tab, "D1 E1 D2 E2 A3 D3 E3 A4")
  tab.click("Pencil for orange")
  click_all(tab, "F2 C6")
  expect tallies(tab) == ["8/16", "2/3"] and tab.count(css(".tag")) == 0

  tear_at(tab, "B4")
  tab.click("Pencil for gold")
  expect tab.count(css(".tag")) == 7
  click_all(tab, "B4 C4 D4 E4 B5 C5 D5")
  expect tab.count(css(".tag")) == 0

  for target in ["E5", "Pencil for orange", "E6"] { tab.click(target) }
  expect verdict(tab) == ["Another chart fits too, and 7 squares are in doubt."]
  expect outlined(tab).contains("D6")

  tear_at(tab, "D6")
  expect tab.texts(css(".tag text")) == ["3c"]
  click_all(tab, "E6 D6")
  expect verdict(tab) == ["Only your chart fits."] and tab.count(css(".tick")) == 2

  turn_and_skip(tab)
  expect tab.is_visible("Ada Finch’s duckling") and tab.count(css(".earned")) == 3
}

test "the busiest sampler fits a small phone, with its tools on the same screen as the frame" {
  tab = open_tab("/")
  tab.resize(360, 660)
  tab.click("Sampler 4")
  expect not tab.overflows_horizontally(css("html"))
  expect not tab.overflows_horizontally(css(".pencils"))
    and not tab.overflows_horizontally(css(".others"))
  tools = tab.bounding_box(css(".toolbox"))
  expect tab.bounding_box(css(".stage")).y >= 0.0 and tools.y + tools.height <= 660.0
}

test "no run of random steps breaks the page" {
  set_time_limit(120s)
  open_tab("/").run_random_steps(120)
}
