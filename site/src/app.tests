// The page as a whole. Each of its subjects has a file of its own, such as hints_page.tests.
import test_tabs { css, open_tab }
import ./steps { windows }

with test_tabs

test "the first sampler starts with one old tear, and the strands that show in it" {
  tab = open_tab("/")
  expect windows(tab) == 1
  expect tab.count(css(".knot")) == 1 and tab.count(css(".strand")) == 10
}

test "the busiest sampler fits a small phone, with its tools on the same screen as the frame" {
  tab = open_tab("/")
  tab.resize(360, 660)
  tab.click("Sampler 4")
  expect not tab.overflows_horizontally(css("html"))
  expect not tab.overflows_horizontally(css(".pencils"))
    and not tab.overflows_horizontally(css(".others"))
  tools = tab.bounding_box(css(".toolbox"))
  expect tab.bounding_box(css(".stage")).y >= 0.0 and tools.y + tools.height <= 660.0
}

test "no run of random steps breaks the page" {
  set_time_limit(120s)
  open_tab("/").run_random_steps(120)
}
