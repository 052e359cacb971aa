// What the page says of each color.
import test_tabs { BrowserTab, css }
import ./app
import ./cloth { Picture }
import ./helpers { at }
import ./samplers { samplers }
import ./steps { open_game, outlined }

with test_tabs

const duckling = samplers[0]

// The duckling with the foot that belongs on D6 in this square.
fn with_foot_on(name: Str) -> Picture {
  var charted = duckling.picture()
  _ = charted.swap_remove(at("D6"))
  charted[at(name)] = :rust
  charted
}

fn blames(tab: BrowserTab, colors: Str) -> Bool {
  tab.texts(css(".note p")) == [
    "Your chart has crosses enough, but it doesn't fit the thread in {colors}. Check the counts between the numbers.",
  ]
}

test "the advice names each color that doesn't fit, and points to no square" {
  tab = open_game(duckling, "B4 C4 E4", with_foot_on("B6"))
  expect blames(tab, "orange") and outlined(tab) == "" and tab.count(css("[data-hinted]")) == 0
  tab.reload()
  expect blames(tab, "orange") and outlined(tab) == ""
  tab.press_in("A1", "enter")
  expect blames(tab, "gold and orange")
}

// This foot is wrong, but the thread doesn't show it.
test "the advice doesn't name a color that fits, right or wrong" {
  tab = open_game(duckling, "B4 C4 E4", with_foot_on(each("D6", "E6")))
  tab.press_in("A1", "enter")
  expect blames(tab, "gold")
}
