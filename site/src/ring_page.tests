// A tear is made only on the square whose ring the player was shown.
import random
import test_tabs { BrowserTab, css, open_tab, wait }
import ./cloth { all_squares }
import ./helpers { duckling }
import ./steps { click_in_place, newest_window, open_game, place_of, ring, windows }

with test_tabs

test "the ring follows a scroll, and a click tears where it is" {
  tab = open_tab("/")
  tab.click("Tear a window")
  tab.hover("C3")
  tab.scroll_by("C3", 0, 100)
  wait(2s)
  aimed = ring(tab)
  click_in_place(tab)
  expect windows(tab) == 2 and newest_window(tab) == aimed
  expect aimed == place_of("C4")
  for target in ["Tear a window", "B4"] { tab.click(target) }
  expect windows(tab) == 3 and newest_window(tab) == place_of("B4")
}

test "with the mouse off the paper, the first key shows the ring and the second tears" {
  tab = open_game(duckling, "B4 D6", duckling.picture())
  key = each("enter", "space")
  for _ in 0..2 { tab.click("A1") }
  tab.hover(css("h1"))
  for pressed in ["t", key] { tab.press(pressed) }
  expect windows(tab) == 3 and ring(tab) == place_of("A1")
  tab.press(key)
  expect windows(tab) == 4 and newest_window(tab) == place_of("A1")
}

test "a square that was reached by the keys has the ring, and one Enter tears it" {
  tab = open_tab("/")
  tab.focus("A1")
  for key in ["down", "down", "down", "t"] { tab.press(key) }
  expect ring(tab) == place_of("A4")
  tab.press("enter")
  expect windows(tab) == 2 and newest_window(tab) == place_of("A4")
}

// What can part the ring from the mouse, or bring the two together.
type Disturbance = point | leave | scroll | resize | arrow | refocus

fn disturb(tab: BrowserTab, disturbance: Disturbance, edit rng: random.Rng) {
  name = ["B3", "C3", "E3", "B4", "C4", "E4"][rng.below(6)]
  match disturbance {
    :point => tab.hover(name)
    :leave => tab.hover(css("h1"))
    :scroll => tab.scroll_by(name, 0, [-100.0, 100.0][rng.below(2)])
    :resize => tab.resize([1100, 1280][rng.below(2)], [700, 800][rng.below(2)])
    :arrow => tab.press(["left", "right", "up", "down"][rng.below(4)])
    :refocus => tab.focus(name)
  }
}

test "whatever came before, a click tears just where the ring was, or nowhere" {
  set_time_limit(120s)
  tab = open_tab("/")
  var rng = random.new(each(1, 2))
  for _ in 0..15 {
    tab.store(:local, "samplers", none)
    for key in ["escape", "t"] { tab.press_in("C3", key) }
    tab.hover("C3")
    var is_led_by_mouse = true
    for _ in 0..=rng.below(3) {
      disturbance = Disturbance.all[rng.below(Disturbance.all.size)]
      disturb(tab, disturbance, edit rng)
      if disturbance is :point | :arrow | :refocus { is_led_by_mouse = disturbance == :point }
    }

    // Without a pause, the click may come before the ring has caught up with the paper.
    has_paused = rng.below(2) == 0
    if has_paused { wait(100ms) }
    aimed = ring(tab)
    click_in_place(tab)
    if is_led_by_mouse and has_paused and aimed is not none { expect windows(tab) == 2 }
    if windows(tab) > 1 { expect windows(tab) == 2 and newest_window(tab) == aimed }
  }
}

// The ring, if the middle of its square is in a window of this height.
fn ring_in_sight(tab: BrowserTab, height: F64) -> Text? {
  aimed = try ring(tab)
  square = try all_squares(6).first_where(square => place_of(square.name()) == aimed)
  box = tab.bounding_box(square.name())
  if 0.0 <= box.y + box.height / 2.0 <= height { aimed } else { none }
}

test "whatever came before, a key tears only where a ring is in sight, and at most takes two" {
  set_time_limit(120s)
  tab = open_tab("/")
  key = each("enter", "space")
  var rng = random.new(key.size)
  for _ in 0..15 {
    tab.store(:local, "samplers", none)
    for pressed in ["escape", "t"] { tab.press_in(["B1", "B6"][rng.below(2)], pressed) }
    for _ in 0..=rng.below(3) {
      disturb(tab, Disturbance.all[rng.below(Disturbance.all.size)], edit rng)
    }

    // A low window may leave the focus out of sight.
    height = [300, 800][rng.below(2)]
    tab.resize(1280, height)
    tab.scroll_by(css(".room"), 0, [-400.0, 0.0, 400.0][rng.below(3)])
    for _ in 0..2 {
      wait(100ms)
      aimed = ring_in_sight(tab, F64(height))
      tab.press(key)
      if windows(tab) == 1 { continue }
      expect newest_window(tab) == aimed
      break
    }

    expect windows(tab) == 2 or tab.is_focused("D2")
  }
}
