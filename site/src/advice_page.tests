// What the advice says of a chart that has crosses enough and doesn't fit.
import test_tabs { BrowserTab, css }
import ./app
import ./cloth { Picture }
import ./helpers { at }
import ./samplers { samplers }
import ./steps { open_game, verdict }

with test_tabs

fn note(tab: BrowserTab) -> List<Text> { tab.texts(css(".note p")) }

// The duckling with one gold cross moved.
fn moved(from: Str, to: Str) -> Picture {
  var charted = samplers[0].picture()
  _ = charted.swap_remove(at(from))
  charted[at(to)] = :weld
  charted
}

test "a misplaced cross that has a tag gets its color named, until that color is short" {
  tab = open_game(samplers[0], "B4 D6", moved("A3", "B3"))
  expect note(tab) == [
    "Your chart has crosses enough, but it doesn't fit the thread in gold. 1 tagged cross is left to chart in the right color.",
  ]
  tab.press_in("B3", "enter")
  expect note(tab)
    == ["Every tag is on a corner of a cross, and the stitcher's card says which. 1 left to chart."]
}

test "both of the fox's swapped colors are named" {
  var charted = samplers[11].picture()
  charted[at("I7")] = :soot
  charted[at("H6")] = :slate
  tab = open_game(samplers[11], "I6 G9 B2 D7 B5", charted)
  expect note(tab) == [
    "Your chart has crosses enough, but it doesn't fit the thread in gray and black. 2 tagged crosses are left to chart in the right color.",
  ]
}

// The counts are all right here. Gold 12d to 13a would just touch the window's rim.
test "with every tagged cross charted, the advice gives both reasons" {
  tab = open_game(samplers[0], "C3", moved("E5", "A5"))
  expect verdict(tab).is_empty()
  expect note(tab) == [
    "Your chart has crosses enough, but it doesn't fit the thread in gold. Check the counts between the numbers. If they're right, your chart may send a strand by a window where none shows.",
  ]
}
