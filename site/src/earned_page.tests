// Tears that are earned once the allowance is spent.
import test_tabs { BrowserTab, css, open_blank_tab, open_tab, wait }
import ./helpers { at, duckling, lame_duckling, owl }
import ./steps {
  chart_the_duckling, click_all, is_in_hand, mark_at, open_game, outlined, tallies, tear_at,
  turn_and_skip, verdict, windows,
}

with test_tabs

// What the tear button says, to the eye and to a screen reader alike.
fn tears(tab: BrowserTab) -> Text {
  words = tab.texts(css(".tear small"))[0]
  expect tab.attribute("Tear a window", "aria-description") == words
  expect tab.is_disabled("Tear a window") == (words == "0 left")
  words
}

// The lame duckling with all three tears spent, and its foot at E6 charted last.
fn open_lame_duckling() -> BrowserTab {
  var charted = lame_duckling
  _ = charted.swap_remove(at("E6"))
  tab = open_game(duckling, "B4 C4 E4", charted)
  tab.click("Pencil for orange")
  tab.press_in("E6", "enter")
  tab
}

test "the only chart earns no tear" {
  tab = open_game(duckling, "B4 D6", duckling.picture())
  tear_at(tab, "A1")
  expect verdict(tab) == ["Only your chart fits."] and tears(tab) == "0 left"
  turn_and_skip(tab)
  expect tab.count(css(".earned")) == 2 and not tab.has_text(css(".result"), "earned tear")
}

test "a tear that's left can go on a square that isn't in doubt" {
  tab = open_game(duckling, "B4", lame_duckling)
  expect tears(tab) == "2 left"
  tear_at(tab, "A1")
  expect windows(tab) == 3 and tears(tab) == "1 left"
}

test "an earned tear has no ring and makes no window outside the squares in doubt" {
  tab = open_lame_duckling()
  expect outlined(tab) == "D6 E6 F6" and tears(tab) == "1 earned"
  expect tab.has_text(css(".note"), "That earns you a tear, on any outlined square.")
  tab.click("Tear a window")
  tab.hover("F6")
  expect tab.count(css(".tear-ring")) == 1
  tab.hover("A1")
  expect tab.count(css(".tear-ring")) == 0
  tab.click("A1")
  for key in ["enter", "enter", "space"] { tab.press_in("A1", key) }
  expect tab.count(css(".tear-ring")) == 0 and windows(tab) == 4 and mark_at(tab, "A1") == "blank"
  expect tab.has_text(css(".note"), "An earned tear can go only on a square in doubt")
  expect tears(tab) == "1 earned" and is_in_hand(tab, "Tear a window")
}

test "an earned tear shows up the lame duckling, and the true one then earns two stars" {
  tab = open_lame_duckling()
  tear_at(tab, "F6")
  expect windows(tab) == 5 and tears(tab) == "0 left"
  expect verdict(tab).is_empty() and outlined(tab) == ""
  click_all(tab, "E6 D6")
  expect verdict(tab) == ["Only your chart fits."] and windows(tab) == 5
  turn_and_skip(tab)
  expect tab.texts(css(".earned")) == ["Every square right", "Right with no hints"]
  expect tab.is_visible("You made 1 earned tear.")
}

test "an earned tear is withdrawn when the chart stops fitting, and the pencil stays in hand" {
  tab = open_lame_duckling()
  tab.click("Tear a window")
  tab.press("ctrl+z")
  expect outlined(tab) == "" and tears(tab) == "0 left" and is_in_hand(tab, "Pencil for orange")
  tab.press("ctrl+shift+z")
  expect outlined(tab) == "D6 E6 F6" and tears(tab) == "1 earned"
  expect is_in_hand(tab, "Pencil for orange")
  tab.click("Dot for a bare square")
  for name in ["A1", "F6"] { tab.press_in(name, "enter") }
  expect mark_at(tab, "F6") == "dot" and outlined(tab) == "D6 E6 F6" and tears(tab) == "1 earned"
}

test "with no tears left, the advice is to finish a chart that fits, and never to guess" {
  advice = "Finish any chart that fits, which earns a tear if another fits too."
  tab = open_lame_duckling()
  for label in ["Tear a window", "Undo"] { tab.click(label) }
  expect tab.has_text(css(".note"), advice) and not tab.has_text(css(".note"), "guess")
  tab.click("Redo")
  tab.press_in("E6", "enter")
  tab.click("What's forced?")
  expect tab.texts(css(".note strong")) == ["No other forced cross was found."]
  expect tab.texts(css(".reason")) == [advice]
}

test "asking for a tear when there's none doesn't put the next earned one in hand" {
  tab = open_lame_duckling()
  for key in ["enter", "t", "enter"] { tab.press_in("E6", key) }
  expect tears(tab) == "1 earned" and is_in_hand(tab, "Pencil for orange")
}

test "another tab can withdraw an earned tear or spend it, whether or not this one hears" {
  set_time_limit(120s)
  (torn, count) = each(("B4 C4 E4", 4), ("B4 C4 E4 D6", 5))
  other = open_game(duckling, torn, Map())
  newer = other.stored(:local, "samplers")
  other.close()
  tab = open_lame_duckling()
  tab.click("Tear a window")
  tab.store(:local, "samplers", newer, is_heard: each(true, false))
  tab.press_in("F6", "enter")
  expect windows(tab) == count and tears(tab) == "0 left" and is_in_hand(tab, "Pencil for gold")
}

test "tears are earned until only one chart fits, and last until the sampler is started over" {
  set_time_limit(120s)
  tab = open_tab("/")
  for name in ["B2", "C2", "E2"] { tear_at(tab, name) }
  chart_the_duckling(tab)
  expect outlined(tab) == "B4 C4 D4 E4 F4 A5 B5 C5 D5 E5 F5 A6 B6 D6 E6 F6"
  tear_at(tab, "B5")
  expect outlined(tab) == "E5 F5 E6 F6" and tears(tab) == "1 earned"
  tab.reload()
  expect windows(tab) == 5 and tallies(tab) == ["16/16", "3/3"]
  expect outlined(tab) == "E5 F5 E6 F6" and tears(tab) == "1 earned"
  tear_at(tab, "E5")
  expect verdict(tab) == ["Only your chart fits."] and tears(tab) == "0 left"
  if each(false, true) {
    turn_and_skip(tab)
    expect tab.is_visible("You made 2 earned tears.")
  }

  for label in ["Start over", "Paper it over"] { tab.click(label) }
  expect windows(tab) == 1 and tears(tab) == "3 left"
}

// This is one of five that the search gave up on, in 14,000 games of the owl with scattered tears.
test "where the page can't tell, it says so, and the earned tear may go on any papered square" {
  set_time_limit(120s)
  tab = open_game(owl, "G4 B5 A9 A7 I8 H5", owl.picture())
  words = "This is too tangled to tell whether another chart fits."
  expect verdict(tab) == [words] and outlined(tab, size: 9) == "" and tears(tab) == "1 earned"
  expect tab.has_text(css(".note"), "That earns you a tear, on any square that has no window.")
  tab.click("Turn the frame")
  expect tab.has_text(css("dialog[open]"), words)
  for label in ["Keep charting", "Tear a window"] { tab.click(label) }
  tab.press_in("G4", "enter")
  expect windows(tab) == 7 and tab.count(css(".tear-ring")) == 0

  // G5 is beside two windows, so it's plainly not in doubt.
  tab.press_in("G5", "enter")
  expect windows(tab) == 8
}

test "a save may have more tears than the allowance, but not the same one twice" {
  (last, count, words) =
    each((`{"column":5,"row":5}`, 5, "0 left"), (`{"column":1,"row":3}`, 1, "3 left"))
  torn = `{"column":1,"row":3},{"column":2,"row":3},{"column":4,"row":3},` + last
  tab = open_blank_tab()
  tab.store(:local, "samplers", `{"games":{"duckling":{"torn":[` + torn + `]}}}`)
  tab.visit("/")
  expect windows(tab) == count and tears(tab) == words
}

test "the words on the tear button fit a small phone" {
  tab = open_lame_duckling()
  for width in [1280, 390, 360] {
    tab.resize(width, 800)
    for part in ["html", ".others", "button.tear"] {
      expect not tab.overflows_horizontally(css(part))
    }
  }
}
