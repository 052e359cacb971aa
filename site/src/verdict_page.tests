// What the page says of a chart that fits.
import test_tabs { css, open_tab, wait }
import ./app
import ./samplers { samplers }
import ./steps { chart_the_duckling, click_all, open_game, tear_at, verdict }

with test_tabs

const duckling = samplers[0]
const only_chart = "Only your chart fits."
const seven_in_doubt = "Another chart fits too, and 7 squares are in doubt."

test "the only chart that fits is said to be, unasked and at no cost" {
  tab = open_tab("/")
  for name in ["B4", "D6"] { tear_at(tab, name) }
  expect verdict(tab).is_empty()
  chart_the_duckling(tab)
  expect verdict(tab) == [only_chart] and tab.is_visible("A hint costs a star")
  expect tab.has_text(css(".note"), "Turn the frame when you're ready.")
}

test "the true duckling and the lame one are told the same, and not to turn the frame" {
  set_time_limit(120s)
  tab = open_tab("/")
  tear_at(tab, "B4")
  chart_the_duckling(tab, foot: each("D6", "E6"))
  expect tab.texts(css(".note p")) == [
    seven_in_doubt,
    "Your chart fits all the thread that you can see. A window on a square in doubt will tell you more.",
  ]
}

test "a chart that doesn't fit gets no verdict" {
  tab = open_game(duckling, "B4", duckling.picture())
  tab.click("Pencil for orange")

  // A cross too few, a cross too many, and one that's moved to where it would show.
  click_all(tab, each("D6", "E6", "D6 A1"))
  expect verdict(tab).is_empty()
}

test "the verdict stays while a tear is aimed or a hint is read" {
  tab = open_game(duckling, "B4", duckling.picture())
  tab.click(each("Tear a window", "What's forced?", "What's likely?"))
  expect verdict(tab) == [seven_in_doubt]
}

test "a verdict is never left over from other windows, even before the worker answers" {
  tab = open_game(duckling, "B4", duckling.picture())
  wait(1s)
  for key in ["t", "enter"] { tab.press_in("D6", key) }
  expect verdict(tab) == [only_chart]
  wait(1s)
  expect verdict(tab) == [only_chart]
  tab.click("Sampler 2")
  expect verdict(tab).is_empty()
  tab.click("Sampler 1")
  expect verdict(tab) == [only_chart]
}
