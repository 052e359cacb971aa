// A tear is made only on the square whose ring the player was shown.
import test_tabs { open_tab, wait }
import ./app
import ./steps { click_in_place, newest_window, place_of, ring, windows }

with test_tabs

test "the ring follows a scroll, and a click tears where it is" {
  tab = open_tab("/")
  tab.click("Tear a window")
  tab.hover("C3")
  tab.scroll_by("C3", 0, 100)
  wait(2s)
  aimed = ring(tab)
  click_in_place(tab)
  expect windows(tab) == 2 and newest_window(tab) == aimed
  expect aimed == place_of("C4")
  for target in ["Tear a window", "B4"] { tab.click(target) }
  expect windows(tab) == 3 and newest_window(tab) == place_of("B4")
}
