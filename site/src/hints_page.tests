// Asking for hints, following them and paying for them.
import test_tabs { BrowserTab, css, open_tab }
import ./steps {
  chart_the_duckling, chart_the_tags, click_all, mark_at, tallies, tear_at, turn_and_skip,
}

with test_tabs

fn headline(tab: BrowserTab) -> List<Text> { tab.texts(css(".note strong")) }

fn reason(tab: BrowserTab) -> List<Text> { tab.texts(css(".reason")) }

test "a forced hint reads a tag, points at its square and can be charted" {
  tab = open_tab("/")
  tab.click("What's forced?")
  expect headline(tab) == ["Forced: F2 is orange."]
  expect reason(tab)
    == ["The orange tag 1d is on hole d of cross 1, which is that cross's top left corner."]
  expect tab.count(css(`.forced[data-hinted="F2"]`)) == 1
  expect (tab.attribute(css(".hole-circle"), "cx"), tab.attribute(css(".hole-circle"), "cy"))
    == ("500", "100")
  tab.click("Chart it")
  expect mark_at(tab, "F2") == "orange cross" and headline(tab).is_empty()
}

test "a forced hint counts, once the tags are charted" {
  tab = open_tab("/")
  tear_at(tab, "B5")
  chart_the_tags(tab)
  click_all(tab, "B4 C4 E4 B5 C5 D5")
  tab.click("Pencil for orange")
  click_all(tab, "D6")
  tab.click("What's forced?")
  expect headline(tab) == ["Forced: D4 is gold."]
  expect reason(tab) == [
    "Between crosses 10 and 12 there is 1 gold cross, and room for just that many in the lit squares.",
  ]
  expect tab.attribute(css(".stretch"), "d") == "M300 300h100v100h-100z"
}

test "a cross that can't be there is pointed out first" {
  tab = open_tab("/")
  tab.click("C2")
  tab.click("What's forced?")
  expect headline(tab) == ["Ruled out: C2 isn't gold."]
  tab.click("Rub it out")
  expect tallies(tab) == ["0/16", "0/3"]
}

test "when nothing more is forced, a likely cross is shown as a guess, with its rival" {
  tab = open_tab("/")
  chart_the_tags(tab)
  tab.click("What's forced?")
  expect headline(tab) == ["No other forced cross was found."]
  tab.click("What's likely?")
  expect headline(tab)[0].starts_with("Only likely: ")
  expect tab.count(css(".likely")) == 1 and tab.count(css(".forced")) == 0
  expect tab.count(css(".rival path")) == 19
  tear_at(tab, "B5")
  expect headline(tab).is_empty() and tab.count(css(".likely")) == 0
}

// C5 is gold in two of the three charts that fit, so the hint mustn't state its odds as a fact.
test "when no guess stands out, that's said of the trial charts" {
  tab = open_tab("/")
  tear_at(tab, "E5")
  tab.press("f")
  while tab.is_visible("Chart it") {
    tab.click("Chart it")
    tab.press("f")
  }

  click_all(tab, "B5 A5")
  tab.click("What's likely?")
  expect headline(tab) == ["No guess stands out."]
  expect reason(tab)
    == ["Apart from what's forced, no uncharted cross is in more than half of the trial charts."]
}

test "a player whose chart fits is told so, and isn't told to tear or guess" {
  tab = open_tab("/")
  for name in ["B4", "D6"] { tear_at(tab, name) }
  chart_the_duckling(tab)
  tab.click("What's forced?")
  expect headline(tab) == ["No other forced cross was found."]
  expect reason(tab) == ["Your chart fits all the thread that you can see."]
  turn_and_skip(tab)
  expect tab.texts(css(".earned")) == ["Every square right", "Right with a tear to spare"]
}

test "a player who runs out of forced crosses with some still missing is told what to do" {
  tab = open_tab("/")
  tab.click("What's forced?")
  while tab.is_visible("Chart it") {
    tab.click("Chart it")
    tab.click("What's forced?")
  }

  expect headline(tab) == ["No other forced cross was found."] and tallies(tab) == ["8/16", "2/3"]
  expect reason(tab) == ["To go further, tear a window or finish any chart that fits."]
}

test "with tears left and nothing forced, the hint doesn't speak of a guess" {
  tab = open_tab("/")
  tear_at(tab, "B4")
  chart_the_duckling(tab)
  tab.click("D6")
  tab.click("What's forced?")
  expect headline(tab) == ["No other forced cross was found."] and tab.is_visible("2 left")
  expect reason(tab) == ["To go further, tear a window or finish any chart that fits."]
  expect not tab.has_text(css(".note"), "guess")
}

test "a hint that's asked for with a tear in hand is shown, and tears nothing" {
  tab = open_tab("/")
  tab.click("Tear a window")
  tab.click("What's forced?")
  expect headline(tab) == ["Forced: F2 is orange."]
  tab.click("F2")
  expect tab.is_visible("3 left")
}

const warning = "A hint costs a star"

test "the warning that a hint costs a star is beside the buttons, until that star is lost" {
  set_time_limit(120s)
  tab = open_tab("/")
  tab.resize(each(1280, 390, 360), 900)
  expect tab.texts(css(".questions span")) == [warning]
  (words, button) = (tab.bounding_box(css(".questions span")), tab.bounding_box("What's forced?"))
  expect 0.0 <= words.x and words.x + words.width <= button.x
  expect button.y < words.y + words.height / 2.0 < button.y + button.height
  for part in ["html", ".questions", ".questions span", ".sure", ".unsure"] {
    expect not tab.overflows_horizontally(css(part))
  }

  tab.click("What's forced?")
  expect not tab.is_visible(warning) and tab.bounding_box("What's forced?").x == button.x
  tab.click("Start over")
  tab.click("Paper it over")
  expect tab.is_visible(warning)
}

test "the warning goes with each sampler's own star, which even a hint that finds nothing costs" {
  tab = open_tab("/")
  chart_the_tags(tab)
  expect tab.is_visible(warning)
  tab.press("f")
  expect headline(tab) == ["No other forced cross was found."] and not tab.is_visible(warning)
  tab.click("Sampler 2")
  expect tab.is_visible(warning)
  tab.click("Sampler 1")
  tab.reload()
  expect not tab.is_visible(warning)
}

test "a hint doesn't outlast starting over" {
  tab = open_tab("/")
  tab.click("What's forced?")
  tab.click("Start over")
  tab.click("Paper it over")
  expect headline(tab).is_empty()
}

test "the page still counts between two numbers after a hint that found nothing" {
  tab = open_tab("/")
  chart_the_tags(tab)
  tab.click("What's forced?")
  tab.hover("C4")
  expect tab.texts(css(".count")) == ["After cross 8: 8 gold crosses, 0 charted"]
}

test "a hint keeps the page from counting only if it has lit squares of its own" {
  set_time_limit(120s)
  tab = open_tab("/")
  (marks, question, begins, counts) = each(
    ("D1 A3", "What's forced?", "Forced", 1),
    ("D1 A3", "What's likely?", "Only likely", 1),
    ("D1 A3 C2", "What's forced?", "Ruled out", 1),
    ("D1 A3 A1", "What's forced?", "Ruled out", 0),
  )
  click_all(tab, marks)
  tab.click(question)
  expect headline(tab)[0].starts_with(begins)
  lit = tab.attribute(css(".stretch"), "d")
  tab.focus("C4")
  expect tab.count(css(".count")) == counts
  expect (tab.attribute(css(".stretch"), "d") == lit) == (counts == 0)
}

// A hint's headline and its reason.
fn hint(tab: BrowserTab) -> Text { (headline(tab) + reason(tab)).join(" ") }

test "a cross that's ruled out is given its reason, for as long as the crosses stay the same" {
  tab = open_tab("/")
  click_all(tab, "C2")
  tab.click("What's forced?")
  words = "Ruled out: C2 isn't gold. Such a cross would have left a strand of its own at the ringed hole, and it hasn't."
  expect hint(tab) == words
  expect (tab.attribute(css(".hole-circle"), "cx"), tab.attribute(css(".hole-circle"), "cy"))
    == ("300", "100")
  tab.right_click("F6")
  expect mark_at(tab, "F6") == "dot" and hint(tab) == words
  tab.click("A1")
  expect hint(tab) == ""
  tab.click("Undo")
  expect hint(tab) == words
  for target in ["Rub it out", "A1", "What's forced?"] { tab.click(target) }
  expect hint(tab) == "Ruled out: A1 isn't gold. Before cross 1 there are no gold crosses."
}

test "a likely hint gives its odds in the trial charts that were found" {
  (number, guess, odds) =
    each((1, "E4 may be gold", "37 of 40"), (12, "B8 may be orange", "37 of 38"))
  tab = open_tab("/")
  for target in ["Sampler {number}", "What's likely?"] { tab.click(target) }
  expect hint(tab)
    == "Only likely: {guess}. It's in {odds} trial charts that fit the thread. But this one fits too, without it."
}

test "where the owl is too tangled, both hints say so" {
  set_time_limit(120s)
  tab = open_tab("/")
  tab.click("Sampler 9")
  for name in ["B7", "H7"] { tear_at(tab, name) }
  tab.click("What's forced?")
  var followed = 0
  while tab.is_visible("Chart it") {
    for target in ["Chart it", "What's forced?"] { tab.click(target) }
    followed += 1
  }

  expect followed == 32 and tallies(tab) == ["20/28", "8/20", "4/10"]
  words =
    "This is too tangled to tell. Some cross may still be forced. Another window may make it plain."
  expect hint(tab) == words
  tab.click("What's likely?")
  expect hint(tab) == words
}
