// Playing from the keyboard.
import test_tabs { css, open_tab }
import ./steps { chart_the_duckling, mark_at, tallies, turn_anyway_and_skip, windows }

with test_tabs

test "the whole board can be worked from the keyboard" {
  tab = open_tab("/")
  tab.focus("A1")
  for key in ["left", "down", "right", "enter", "2", "right", "space", "0", "down", "enter"] {
    tab.press(key)
  }

  expect ["B2", "C2", "C3"].map(name => mark_at(tab, name)) == ["gold cross", "orange cross", "dot"]
  for key in ["t", "escape", "enter", "t", "enter"] { tab.press(key) }
  expect windows(tab) == 2 and mark_at(tab, "C3") == "blank"
  for key in ["ctrl+z", "ctrl+z", "ctrl+z", "ctrl+shift+z"] { tab.press(key) }
  expect tallies(tab) == ["1/16", "1/3"] and mark_at(tab, "C3") == "blank"
  tab.press("f")
  expect tab.count(css(".mistaken")) == 1
}

test "once the frame is turned, no key changes the result" {
  tab = open_tab("/")
  chart_the_duckling(tab)
  turn_anyway_and_skip(tab)
  for key in ["ctrl+z", "f", "l"] { tab.press(key) }
  expect tab.count(css(".earned")) == 3
}

test "the arrows stop at the grid's edge, and Tab leaves it and comes back to the same square" {
  tab = open_tab("/")
  tab.focus("A1")
  for key in ["up", "left", "right", "right", "down", "down"] { tab.press(key) }
  expect tab.is_focused("C3")
  tab.press("tab")
  expect tab.is_focused("Pencil for gold")
  tab.press("shift+tab")
  expect tab.is_focused("C3")
}

test "a number takes up that color's pencil, if the sampler has so many" {
  tab = open_tab("/")
  for key in ["2", "3", "4", "enter"] { tab.press_in("C3", key) }
  expect mark_at(tab, "C3") == "orange cross"
  tab.click("Sampler 4")
  for key in ["4", "enter"] { tab.press_in("A1", key) }
  expect mark_at(tab, "A1") == "black cross"
}
