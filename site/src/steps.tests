// Steps and questions that the page tests share.
import json
import test_tabs { BrowserTab, css, open_blank_tab, wait }
import ./album { Album }
import ./cloth { Picture, all_squares }
import ./game { Game, Mark }
import ./helpers { at, squares_at }
import ./samplers { Sampler }
import ./shapes { middle_of }

pub fn click_all(tab: BrowserTab, names: Str) {
  for name in names.words() { tab.click(name) }
}

pub fn tear_at(tab: BrowserTab, name: Str) {
  tab.click("Tear a window")
  tab.click(name)
  wait(1s)
}

pub fn windows(tab: BrowserTab) -> Int { tab.count(css("#torn-face .tear")) }

pub fn ring(tab: BrowserTab) -> Text? {
  if tab.count(css(".tear-ring")) == 0 { return none }
  tab.attribute(css(".tear-ring"), "transform")
}

pub fn newest_window(tab: BrowserTab) -> Text? {
  tab.attribute(css("#torn-face g:last-of-type"), "transform")
}

// What `ring` and `newest_window` give for this square.
pub fn place_of(name: Str) -> Text { "translate({middle_of(at(name)).text()})" }

// Clicks wherever the mouse is, without moving it.
pub fn click_in_place(tab: BrowserTab) {
  tab.pointer_down()
  tab.pointer_up()
}

pub fn tallies(tab: BrowserTab) -> List<Text> { tab.texts(css(".tally b")) }

pub fn mark_at(tab: BrowserTab, name: Str) -> Text {
  (tab.attribute(name, "aria-description") else "").cut(';').0
}

pub fn verdict(tab: BrowserTab) -> List<Text> { tab.texts(css(".verdict")) }

// The names of the outlined squares, which have to be the ones that a screen reader says are in
// doubt.
pub fn outlined(tab: BrowserTab, size: Int = 6) -> Text {
  names = all_squares(size)
    .filter(
      square => tab.count(css(".doubt[transform=\"translate({middle_of(square).text()})\"]")) == 1
    )
    .map(square => square.name())
  spoken = `[aria-description*="; in doubt"]`
  expect tab.count(css(".doubt")) == names.size and tab.count(css(spoken)) == names.size
  for name in names { expect tab.count(css("#square-{name}{spoken}")) == 1 }
  names.join(" ")
}

// Opens the page on a saved game with these crosses and tears, however many.
pub fn open_game(sampler: Sampler, torn: Str, charted: Picture) -> BrowserTab {
  var game = Game(), album = Album()
  for square in squares_at(torn) { game.tear(sampler, square, verdict: :too_tangled) }
  game.set_chart(Map.of(charted.map((square, floss) => (square, Mark.cross(floss))), it => it))
  album.open(sampler)
  album.save(sampler, Game(), game)
  tab = open_blank_tab()
  tab.store(:local, "samplers", json.encode(album))
  tab.visit("/")
  tab
}

// Charts the duckling as it looks from behind. With its last foot on E6, it's the lame duckling.
pub fn chart_the_duckling(tab: BrowserTab, foot: Str = "D6") {
  tab.click("Pencil for gold")
  click_all(tab, "D1 E1 D2 E2 A3 D3 E3 A4 B4 C4 D4 E4 B5 C5 D5 E5")
  tab.click("Pencil for orange")
  click_all(tab, "F2 C6 {foot}")
}

pub fn turn_and_skip(tab: BrowserTab) {
  tab.click("Turn the frame")
  tab.click("Skip to the end")
}

// The same, for a chart that isn't known to be the only one.
pub fn turn_anyway_and_skip(tab: BrowserTab) {
  for label in ["Turn the frame", "Turn it anyway", "Skip to the end"] { tab.click(label) }
}
