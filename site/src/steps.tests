// Steps and questions that the page tests share.
import json
import test_tabs { BrowserTab, css, open_blank_tab, wait }
import ./album { Album }
import ./cloth { Picture, Square, all_squares }
import ./game { Game }
import ./helpers { at, chart_of, squares_at }
import ./samplers { Sampler }

pub fn click_all(tab: BrowserTab, names: Str) {
  for name in names.words() { tab.click(name) }
}

pub fn tear_at(tab: BrowserTab, name: Str) {
  tab.click("Tear a window")
  tab.click(name)
  wait(1s)
}

pub fn windows(tab: BrowserTab) -> Int { tab.count(css("#torn-face .tear")) }

pub fn ring(tab: BrowserTab) -> Text? {
  if tab.count(css(".tear-ring")) == 0 { return none }
  tab.attribute(css(".tear-ring"), "transform")
}

pub fn newest_window(tab: BrowserTab) -> Text? {
  tab.attribute(css("#torn-face g:last-of-type"), "transform")
}

// What `ring` and `newest_window` give for this square. It's worked out apart from the page's own
// geometry, so that it checks that too.
pub fn place_of(name: Str) -> Text {
  "translate({100 * at(name).column + 50}.0 {100 * at(name).row + 50}.0)"
}

pub fn is_in_hand(tab: BrowserTab, tool: Str) -> Bool {
  tab.attribute(tool, "aria-pressed") == "true"
}

// Clicks wherever the mouse is, without moving it.
pub fn click_in_place(tab: BrowserTab) {
  tab.pointer_down()
  tab.pointer_up()
}

pub fn tallies(tab: BrowserTab) -> List<Text> { tab.texts(css(".tally b")) }

pub fn mark_at(tab: BrowserTab, name: Str) -> Text {
  (tab.attribute(name, "aria-description") else "").cut(';').0
}

pub fn verdict(tab: BrowserTab) -> List<Text> { tab.texts(css(".verdict")) }

// The names of the outlined squares, which have to be the ones that a screen reader says are in
// doubt.
pub fn outlined(tab: BrowserTab, size: Int = 6) -> Text {
  names = all_squares(size)
    .map(square => square.name())
    .filter(name => tab.count(css(".doubt[transform=\"{place_of(name)}\"]")) == 1)
  spoken = `[aria-description*="; in doubt"]`
  expect tab.count(css(".doubt")) == names.size and tab.count(css(spoken)) == names.size
  for name in names { expect tab.count(css("#square-{name}{spoken}")) == 1 }
  names.join(" ")
}

// Saves a game with these crosses and tears, however many, and brings it out as another tab would.
pub fn store_game(tab: BrowserTab, sampler: Sampler, torn: [Square], charted: Picture = Picture()) {
  var game = Game(), album = Album()
  for square in torn { game.tear(sampler, square, verdict: :too_tangled) }
  game.set_chart(chart_of(charted))
  album.open(sampler)
  album.save(sampler, Game(), game)
  tab.store(:local, "samplers", json.encode(album))
}

// Opens the page on such a game.
pub fn open_game(sampler: Sampler, torn: Str, charted: Picture) -> BrowserTab {
  tab = open_blank_tab()
  store_game(tab, sampler, squares_at(torn), charted: charted)
  tab.visit("/")
  tab
}

// Charts the crosses that the duckling's old tear pins.
pub fn chart_the_tags(tab: BrowserTab) {
  click_all(tab, "D1 E1 D2 E2 A3 D3 E3 A4")
  tab.click("Pencil for orange")
  click_all(tab, "F2 C6")
  tab.click("Pencil for gold")
}

// Charts the duckling as it looks from behind. With its last foot on E6, it's the lame duckling.
pub fn chart_the_duckling(tab: BrowserTab, foot: Str = "D6") {
  tab.click("Pencil for gold")
  click_all(tab, "D1 E1 D2 E2 A3 D3 E3 A4 B4 C4 D4 E4 B5 C5 D5 E5")
  tab.click("Pencil for orange")
  click_all(tab, "F2 C6 {foot}")
}

pub fn turn_and_skip(tab: BrowserTab) {
  tab.click("Turn the frame")
  tab.click("Skip to the end")
}

// The same, for a chart that isn't known to be the only one.
pub fn turn_anyway_and_skip(tab: BrowserTab) {
  for label in ["Turn the frame", "Turn it anyway", "Skip to the end"] { tab.click(label) }
}
