// What happens when a pointer wanders, or is used together with a key or another pointer.
import test_tabs { css, open_blank_tab, open_tab }
import ./steps { is_in_hand, mark_at, newest_window, place_of, ring, tallies, windows }

with test_tabs

test "a press tears only where the ring is when it's let go" {
  set_time_limit(120s)
  tab = open_tab("/")
  tab.click("Tear a window")
  tab.point_at("A4", 10, 10)
  tab.pointer_down()
  (path, is_torn) =
    each(("A4", true), ("B4", false), ("B4 A4", true), ("off", false), ("off A4", true))
  for name in path.words() {
    if name == "off" { tab.point_at("A4", -60, 10) } else { tab.point_at(name, 20, 20) }
  }

  aimed = ring(tab)
  tab.pointer_up()
  expect windows(tab) == if is_torn { 2 } else { 1 }
  if is_torn { expect newest_window(tab) == aimed }
  expect is_in_hand(tab, "Tear a window") == not is_torn
}

test "a key tears only where the ring is, and first brings it back from the pointer" {
  tab = open_tab("/")
  tab.press_in("A4", "t")
  tab.hover("E5")
  expect ring(tab) == place_of("E5")
  tab.press("enter")
  expect windows(tab) == 1 and ring(tab) == place_of("A4")
  tab.press("enter")
  expect windows(tab) == 2 and newest_window(tab) == place_of("A4")
}

test "a tap tears the square that it's on" {
  tab = open_blank_tab()
  tab.add_touch_screen()
  tab.visit("/")
  for target in ["B2", "Tear a window", "A4"] { tab.tap(target) }
  expect windows(tab) == 2 and newest_window(tab) == place_of("A4")
}

test "a second finger on the paper doesn't take away the stroke that's being drawn" {
  tab = open_blank_tab()
  tab.add_touch_screen()
  tab.visit("/")
  tab.finger_down("A4", 10, 10)
  tab.finger_move("D4", 10, 10)
  tab.finger_down("F1", 10, 10, finger: 2)
  tab.finger_up(finger: 2)
  tab.finger_up()
  expect tallies(tab) == ["4/16", "0/3"] and mark_at(tab, "F1") == "blank"
}

test "whatever is done in the middle of a stroke, the stroke is kept" {
  set_time_limit(120s)
  tab = open_tab("/")

  // The wall has to be in view, or going to it would scroll the paper under the pointer.
  tab.resize(1280, 1500)
  tab.click("F6")
  tab.point_at("A4", 10, 10)
  tab.pointer_down()
  tab.point_at("D4", 10, 10)
  match each("key", "turn", "another sampler") {
    "key" => {
      keys = each(
        "2",
        "0",
        "t",
        "f",
        "l",
        "escape",
        "up enter enter",
        "ctrl+z ctrl+shift+z",
        "ctrl+shift+z",
      )
      for key in keys.words() { tab.press(key) }
    }
    "turn" => for target in ["Turn the frame", "Turn it anyway"] { tab.press_in(target, "enter") }
    else => for target in ["Sampler 2", "Sampler 1"] { tab.press_in(target, "enter") }
  }

  tab.pointer_up()
  tab.reload()
  expect tab.count(css(".chip")) == 5
}

test "a pinch leaves no mark, and the next tap leaves one" {
  tab = open_blank_tab()
  tab.add_touch_screen()
  tab.visit("/")
  tab.finger_down("C3", 10, 10)
  tab.finger_down("D4", 10, 10, finger: 2)
  tab.finger_move("F6", 10, 10, finger: 2)
  tab.finger_up(finger: 2)
  tab.finger_up()
  expect tab.count(css(".chip")) == 0
  tab.tap("B2")
  expect tab.count(css(".chip")) == 1
}

test "a stroke that's let go over a dialog ends there, and the mouse draws no more" {
  tab = open_tab("/")
  tab.point_at("A4", 10, 10)
  tab.pointer_down()
  tab.point_at("B4", 10, 10)
  tab.press_in("How to play", "enter")
  tab.point_at(css(".guide h2"), 10, 10)
  tab.pointer_up()
  tab.press("escape")
  before = tallies(tab)
  for name in ["A6", "F6"] { tab.hover(name) }
  expect tallies(tab) == before and not tab.is_disabled("Undo")
}

test "the second button turns a cross into a dot and rubs that out, and never tears" {
  tab = open_tab("/")
  tab.click("A4")
  expect mark_at(tab, "A4") == "gold cross"
  for mark in ["dot", "blank"] {
    tab.right_click("A4")
    expect mark_at(tab, "A4") == mark
  }

  tab.click("Tear a window")
  tab.hover("E5")
  tab.right_click("E5")
  expect mark_at(tab, "E5") == "blank" and windows(tab) == 1
  expect is_in_hand(tab, "Tear a window")
}
