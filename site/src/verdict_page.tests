// What the page says of a chart that fits.
import test_tabs { css, open_tab, wait }
import ./helpers { duckling, fox, lame_duckling, owl }
import ./shapes { middle_of }
import ./steps {
  chart_the_duckling, click_all, open_game, outlined, place_of, tear_at, turn_and_skip,
  turn_anyway_and_skip, verdict,
}

with test_tabs

const only_chart = "Only your chart fits."
const seven_in_doubt = "Another chart fits too, and 7 squares are in doubt."
const seven_squares = "E5 F5 A6 B6 D6 E6 F6"

test "the only chart that fits is said to be, unasked and at no cost" {
  set_time_limit(120s)
  tab = open_tab("/")
  for name in ["B4", "D6"] { tear_at(tab, name) }
  expect verdict(tab).is_empty()
  chart_the_duckling(tab)
  expect verdict(tab) == [only_chart] and tab.is_visible("A hint costs a star")
  expect outlined(tab) == ""
  expect tab.has_text(css(".note"), "Turn the frame when you're ready.")
}

test "the true duckling and the lame one are told the same, and not to turn the frame" {
  set_time_limit(120s)
  tab = open_tab("/")
  tear_at(tab, "B4")
  chart_the_duckling(tab, foot: each("D6", "E6"))
  expect tab.texts(css(".note p")) == [
    seven_in_doubt,
    "Your chart fits all the thread that you can see. The squares in doubt are outlined, and a window on one will tell you more.",
  ]
  expect outlined(tab) == seven_squares
  expect tab.attribute("F6", "aria-description") == "blank; in doubt"
}

test "a chart that doesn't fit gets no verdict" {
  tab = open_game(duckling, "B4", duckling.picture())
  tab.click("Pencil for orange")

  // A cross too few, a cross too many, and one that's moved to where it would show.
  click_all(tab, each("D6", "E6", "D6 A1"))
  expect verdict(tab).is_empty() and outlined(tab) == ""
}

test "the verdict and the outlines stay while a tear is aimed or a hint is read" {
  tab = open_game(duckling, "B4", duckling.picture())
  tab.click(each("Tear a window", "What's forced?", "What's likely?"))
  expect verdict(tab) == [seven_in_doubt] and outlined(tab) == seven_squares
}

test "a verdict is never left over from other windows, even before the worker answers" {
  tab = open_game(duckling, "B4", duckling.picture())
  wait(1s)
  for key in ["t", "enter"] { tab.press_in("D6", key) }
  expect verdict(tab) == [only_chart]
  wait(1s)
  expect verdict(tab) == [only_chart]
  tab.click("Sampler 2")
  expect verdict(tab).is_empty()
  tab.click("Sampler 1")
  expect verdict(tab) == [only_chart]
}

test "a square is outlined even if only its color is in doubt" {
  set_time_limit(120s)
  tab = open_game(owl, "H2 E6 D5 G7 C7", owl.picture())
  expect verdict(tab) == ["Another chart fits too, and 13 squares are in doubt."]
  expect outlined(tab, size: 9) == "A1 C1 D1 E1 F1 A2 A3 B3 E9 F9 G9 H9 I9"
  expect tab.is_visible("1 left")
}

test "the fox's verdict and outlines can be read on a desk and on a phone" {
  set_time_limit(120s)
  (torn, count) = each(("", 82), ("B5 H5 E8 H8", 8))
  tab = open_game(fox, torn, fox.picture())
  expect verdict(tab) == ["Another chart fits too, and {count} squares are in doubt."]
  expect tab.count(css(".doubt")) == count
  if count == 8 {
    expect outlined(tab, size: 10) == "J1 I2 B8 A9 J9 H10 I10 J10"
  }

  for width in [1280, 390] {
    tab.resize(width, 800)
    for part in ["html", ".note", ".verdict"] { expect not tab.overflows_horizontally(css(part)) }
    (words, warning) = (tab.bounding_box(css(".verdict")), tab.bounding_box(css(".questions span")))
    expect words.y + words.height <= warning.y <= 800.0 - warning.height
    expect tab.is_visible("A hint costs a star")

    // J1 has a cross, and its outline lies between that and the edge of the square.
    (square, cross) = (tab.bounding_box("J1"), tab.bounding_box(css(`[data-square="J1"] rect`)))
    outline = tab.bounding_box(css(".doubt[transform=\"{place_of("J1")}\"] .line"))
    expect square.x < outline.x < cross.x - 1.5 and square.y < outline.y < cross.y - 1.5
    expect cross.width < outline.width < square.width
  }
}

test "not even a likely hint shows the other chart to a player whose own fits" {
  tab = open_game(fox, "B5 H5 E8 H8", fox.picture())
  tab.click("What's likely?")
  expect tab.texts(css(".note strong")) == ["Only likely: A9 may be orange."]
  expect tab.name_of(css(".rival")) == "Your own chart" and tab.count(css(".doubt")) == 8
  for square, floss in fox.picture() {
    cross = ".rival path[d^=\"M{middle_of(square).text()}m\"][stroke=\"{floss.color}\"]"
    expect tab.count(css(cross)) == 1
  }
}

test "with the only chart, the frame turns without asking" {
  tab = open_game(duckling, "B4 D6", duckling.picture())
  expect tab.count(css(".preview .primary")) == 1
  turn_and_skip(tab)
  expect tab.count(css(".earned")) == 3 and not tab.has_text(css(".result"), "earned tear")
}

test "with squares in doubt, turning asks first and says why, and may still be chanced" {
  (charted, stars) = each((duckling.picture(), 3), (lame_duckling, 0))
  tab = open_game(duckling, "B4", charted)
  expect tab.count(css(".preview .primary")) == 0
  (screen, saved) = (tab.screen(), tab.stored(:local, "samplers"))
  tab.click("Turn the frame")
  expect tab.has_text(css("dialog[open]"), "{seven_in_doubt} So your chart may be wrong.")
  tab.click("Keep charting")
  expect tab.screen() == screen and tab.stored(:local, "samplers") == saved
  turn_anyway_and_skip(tab)
  expect tab.count(css(".earned")) == stars
}
