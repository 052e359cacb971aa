// Changing samplers, starting over, and games that are saved or shared between tabs.
import test_tabs { css, open_blank_tab, open_tab, wait }
import ./steps {
  chart_the_duckling, click_all, mark_at, tallies, tear_at, turn_anyway_and_skip, windows,
}

with test_tabs

test "each sampler keeps its own tears and chart, through a reload too" {
  tab = open_tab("/")
  tear_at(tab, "B5")
  tab.click("Pencil for orange")
  tab.click("F2")
  tab.click("Sampler 4")
  expect tab.is_visible("Cora Pike, 1856") and windows(tab) == 1 and tab.is_disabled("Undo")
  tab.click("H8")
  tab.reload()
  expect tallies(tab) == ["1/15", "0/9", "0/2", "0/1"]
  tab.click("Sampler 1")
  expect windows(tab) == 2 and tallies(tab) == ["0/16", "1/3"]
}

test "a turned sampler hangs face out, and the next one is offered" {
  tab = open_tab("/")
  expect tab.attribute("Sampler 1", "aria-description") == "facing the wall"
  chart_the_duckling(tab)
  turn_anyway_and_skip(tab)
  tab.click("Take down the next sampler")
  expect tab.is_visible("Ada Finch, 1839") and tab.is_visible("The wall, 1 of 12 turned")
  expect tab.attribute("Sampler 1", "aria-description") == "the duckling, with 3 stars"
  expect tab.count(css(".wall .miniature path")) == 19 and tab.count(css(".leg")) == 0
}

test "leaving while the needle sews stops it, and the sampler is finished on return" {
  tab = open_tab("/")
  chart_the_duckling(tab)
  tab.click("Turn the frame")
  tab.click("Turn it anyway")
  wait(2s)
  tab.click("Sampler 2")
  tab.click("Sampler 1")
  expect tab.is_visible("Sew again") and tab.count(css(".leg")) == 38
}

test "starting over asks first, and then mends the paper" {
  tab = open_tab("/")
  expect tab.is_disabled("Start over")
  tear_at(tab, "B5")
  chart_the_duckling(tab)
  turn_anyway_and_skip(tab)
  tab.click("Start over")
  tab.press("escape")
  expect tab.is_visible("Ada Finch’s duckling")
  tab.click("Start over")
  tab.click("Paper it over")
  expect windows(tab) == 1 and tallies(tab) == ["0/16", "0/3"] and tab.is_disabled("Undo")
}

test "two tabs share one game, and neither can undo the other's work" {
  (first, second) = (open_tab("/"), open_tab("/"))
  first.click("A1")
  second.click("B1")
  tear_at(second, "B5")
  expect mark_at(first, "B1") == "gold cross" and first.is_disabled("Undo")
  expect first.is_visible("2 left")
}

// A tab that's frozen, or in the back/forward cache, isn't told of another tab's saves.
test "a tab that missed a save doesn't paper over a finished game" {
  finished = open_tab("/", browser: "other")
  chart_the_duckling(finished)
  turn_anyway_and_skip(finished)
  tab = open_tab("/")
  tab.store(:local, "samplers", finished.stored(:local, "samplers"), is_heard: false)
  tab.click("A1")
  expect tab.attribute("Sampler 1", "aria-description") == "the duckling, with 3 stars"
}

test "whatever is done in a tab that missed a save, it catches up and changes nothing unseen" {
  set_time_limit(120s)
  tab = open_tab("/")
  click_all(tab, "C1 D1")
  tab.click("Undo")
  move = each("enter", "t enter", "f", "ctrl+z", "ctrl+shift+z", "turn", "start over")
  if move == "turn" { tab.click("Turn the frame") }
  if move == "start over" { tab.click("Start over") }
  newer = `{"games":{"duckling":{"torn":[{"column":1,"row":4},{"column":4,"row":4}]}}}`
  tab.store(:local, "samplers", newer, is_heard: false)
  match move {
    "turn" => tab.click("Turn it anyway")
    "start over" => tab.click("Paper it over")
    else => for key in move.words() { tab.press_in("A1", key) }
  }

  expect windows(tab) == 3 and tallies(tab) == ["0/16", "0/3"] and tab.is_disabled("Undo")
  wait(1s)
  tab.click("B1")
  tab.reload()
  expect windows(tab) == 3 and tallies(tab) == ["1/16", "0/3"]
}

test "a saved game that doesn't suit its sampler is set aside" {
  tab = open_blank_tab()
  tab.store(
    :local,
    "samplers",
    `{"current":"cat","games":{"cat":{"torn":[{"column":9007199254740,"row":-4}]}}}`,
  )
  tab.visit("/")
  expect tab.is_visible("Ada Finch, 1839") and windows(tab) == 1
}

test "a saved game with two windows in one place is set aside" {
  (b5, old_tear) = (`{"column":1,"row":4}`, `{"column":3,"row":1}`)
  for (torn, drawn) in [(b5, 2), (b5 + "," + b5, 1), (b5 + "," + old_tear, 1)] {
    tab = open_blank_tab()
    tab.store(:local, "samplers", `{"games":{"duckling":{"torn":[` + torn + `]}}}`)
    tab.visit("/")
    expect windows(tab) == drawn and tab.count(css(`[aria-label="Sampler 1"] .paper path`)) == drawn
    tab.close()
  }
}

test "an answer isn't applied to a sampler that another tab took down meanwhile" {
  (first, second) = (open_tab("/"), open_tab("/"))
  for (question, answer) in [
    ("Start over", "Paper it over"), ("Turn the frame", "Turn it anyway"),
  ] {
    first.click("Sampler 1")
    if mark_at(first, "A1") == "blank" { first.click("A1") }
    first.click(question)
    second.click("Sampler 2")
    if mark_at(second, "A1") == "blank" { second.click("A1") }
    first.click(answer)
    expect tallies(first) == ["1/31", "0/2"]
  }
}

test "the masthead's button brings the wall into view" {
  tab = open_tab("/")
  tab.resize(390, 700)
  tab.click("Go to the wall")
  wait(1s)
  expect 0.0 <= tab.bounding_box("Sampler 1").y < 600.0
}

test "the next sampler goes round from the last to the first, until all twelve are turned" {
  set_time_limit(120s)
  next = "Take down the next sampler"
  tab = open_tab("/")
  tab.click("Sampler 12")
  turn_anyway_and_skip(tab)
  for number in 1..=11 {
    tab.click(next)
    expect tab.attribute("Sampler {number}", "aria-current") == "true"
    turn_anyway_and_skip(tab)
  }

  expect not tab.is_visible(next) and tab.is_visible("The wall, 12 of 12 turned")
  expect tab.is_visible("That's the last. Every sampler on the wall now faces the room.")
}
