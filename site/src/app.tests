import test_tabs { css, open_blank_tab, open_tab }
import ./steps { click_all, mark_at, place_of, tallies, tear_at, windows }

with test_tabs

test "the first sampler starts with one old tear, and the strands that show in it" {
  tab = open_tab("/")
  expect windows(tab) == 1
  expect tab.count(css(".knot")) == 1 and tab.count(css(".strand")) == 10
}

test "windows can be torn until the tears run out" {
  tab = open_tab("/")
  tear_at(tab, "B4")
  expect windows(tab) == 2 and tab.is_visible("2 left")
  for name in ["E5", "A1"] { tear_at(tab, name) }
  expect windows(tab) == 4 and tab.is_disabled("Tear a window")
  expect tallies(tab) == ["0/16", "0/3"]
}

test "a double click tears one window, and an open window takes no tear" {
  tab = open_tab("/")
  tear_at(tab, "D2")
  expect windows(tab) == 1 and tab.is_visible("3 left")
  tab.double_click("B4")
  expect windows(tab) == 2 and tab.is_visible("2 left") and mark_at(tab, "B4") == "blank"
}

test "a press that slides to another square doesn't tear the one where it began" {
  tab = open_tab("/")
  tab.click("Tear a window")
  tab.drag("A4", "E5")
  expect tab.count(css("#torn-face [transform=\"{place_of("A4")}\"]")) == 0
}

test "pencils mark squares, and a second click rubs a mark out" {
  tab = open_tab("/")
  click_all(tab, "A1 B1 C1 B1")
  tab.click("Pencil for orange")
  click_all(tab, "C1 F2")
  tab.click("Dot for a bare square")
  tab.click("A6")
  expect ["A1", "B1", "C1", "A6"].map(name => mark_at(tab, name))
    == ["gold cross", "blank", "orange cross", "dot"]
  expect tallies(tab) == ["1/16", "2/3"]
}

test "a drag is one stroke to undo and redo, and undoing mends no paper" {
  tab = open_tab("/")
  tab.click("A1")
  tab.drag("A4", "E4")
  tear_at(tab, "B5")
  expect tallies(tab) == ["6/16", "0/3"]
  tab.click("Undo")
  expect tallies(tab) == ["1/16", "0/3"] and windows(tab) == 2
  tab.click("Redo")
  expect tallies(tab) == ["6/16", "0/3"] and tab.is_disabled("Redo")
}

test "a stroke that's let go off the board ends there" {
  tab = open_tab("/")
  tab.point_at("A4", 10, 10)
  tab.pointer_down()
  tab.point_at("C4", 10, 10)
  tab.point_at(css("h1"), 5, 5)
  tab.pointer_up()
  tab.hover("F6")
  expect tallies(tab) == ["3/16", "0/3"] and not tab.is_disabled("Undo")
}

test "a touch that's interrupted leaves no mark, and a tap leaves one" {
  tab = open_blank_tab()
  tab.add_touch_screen()
  tab.visit("/")
  tab.finger_down("A4", 10, 10)
  tab.finger_move("C4", 10, 10)
  expect tallies(tab) == ["3/16", "0/3"]
  tab.cancel_touch()
  expect tallies(tab) == ["0/16", "0/3"]
  tab.tap("B2")
  expect tallies(tab) == ["1/16", "0/3"]
}

test "the second button makes a dot" {
  tab = open_tab("/")
  tab.right_click("A1")
  expect mark_at(tab, "A1") == "dot"
}

// Ada's first hole is the bottom left of her first cross, D1, and her fifth cross is A3.
test "a tag sits on its hole until its cross is charted, and then the cross takes its number" {
  tab = open_tab("/")
  expect tab.texts(css(`[data-hole="0,3"] text`)) == ["5a"]
  expect tab.attribute("A3", "aria-description") == "blank; gold 5a at bottom left"
  click_all(tab, "A2 A3")
  expect tab.texts(css(`[data-hole="0,3"] text`)).is_empty()
  expect tab.texts(css(`[data-square="A3"] text`)) == ["5"]
  expect tab.count(css(`[data-square="A2"] text`)) == 0
}

test "pointing between two numbered crosses counts the ones that lie there" {
  tab = open_tab("/")
  click_all(tab, "D1 A3 D2")
  tab.hover("C3")
  expect tab.texts(css(".count")) == ["After cross 5: 11 gold crosses, 0 charted"]
  tab.click("B2")
  expect tab.texts(css(".count")) == ["Between crosses 1 and 3: 1 gold cross, 1 charted"]
  tab.hover("A1")
  expect tab.texts(css(".count")) == ["Before cross 1: no gold crosses"]
}

test "the card gives the stitcher's habits" {
  tab = open_tab("/")
  expect tab.texts(css(".stitcher h2")) == ["Ada Finch, 1838"]
  expect tab.name_of(css(".stitcher .cross"))
    == "a is bottom left, b is top right, c is bottom right, d is top left"
  expect tab.texts(css(`.cross [transform="translate(0.0 100.0)"]`)) == ["a"]
}

test "a ridge fades once the crosses at both of its ends are charted" {
  tab = open_tab("/")
  tab.click("A4")
  expect tab.count(css(".ridge.spent")) == 0
  tab.click("E3")
  expect tab.count(css(".ridge.spent")) == 1
}

test "the busiest sampler fits a small phone, with its tools on the same screen as the frame" {
  tab = open_tab("/")
  tab.resize(360, 660)
  tab.click("Sampler 4")
  expect not tab.overflows_horizontally(css("html"))
  expect not tab.overflows_horizontally(css(".pencils"))
    and not tab.overflows_horizontally(css(".others"))
  tools = tab.bounding_box(css(".toolbox"))
  expect tab.bounding_box(css(".stage")).y >= 0.0 and tools.y + tools.height <= 660.0
}

test "no run of random steps breaks the page" {
  set_time_limit(120s)
  open_tab("/").run_random_steps(120)
}
