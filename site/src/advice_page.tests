// What the advice says of a chart that has crosses enough and doesn't fit.
import test_tabs { BrowserTab, css }
import ./helpers { duckling, fox, moved_duckling, swapped_fox }
import ./steps { open_game, verdict }

with test_tabs

fn note(tab: BrowserTab) -> List<Text> { tab.texts(css(".note p")) }

test "a misplaced cross that has a tag gets its color named, until that color is short" {
  tab = open_game(duckling, "B4 D6", moved_duckling("A3", "B3"))
  expect note(tab) == [
    "Your chart has crosses enough, but it doesn't fit the thread in gold. 1 tagged cross is left to chart in the right color.",
  ]
  tab.press_in("B3", "enter")
  expect note(tab)
    == ["Every tag is on a corner of a cross, and the stitcher's card says which. 1 left to chart."]
}

test "both of the fox's swapped colors are named" {
  tab = open_game(fox, "I6 G9 B2 D7 B5", swapped_fox())
  expect note(tab) == [
    "Your chart has crosses enough, but it doesn't fit the thread in gray and black. 2 tagged crosses are left to chart in the right color.",
  ]
}

// The counts are all right here. Gold 12d to 13a would just touch the window's rim.
test "with every tagged cross charted, the advice gives both reasons" {
  tab = open_game(duckling, "C3", moved_duckling("E5", "A5"))
  expect verdict(tab).is_empty()
  expect note(tab) == [
    "Your chart has crosses enough, but it doesn't fit the thread in gold. Check the counts between the numbers. If they're right, your chart may send a strand by a window where none shows.",
  ]
}
