// What the advice says of a chart that doesn't fit. One that does is in verdict_page.tests.
import test_tabs { BrowserTab, css, open_tab }
import ./helpers { duckling, fox, moved_duckling, swapped_fox }
import ./steps { chart_the_duckling, chart_the_tags, click_all, open_game, outlined, verdict }

with test_tabs

fn note(tab: BrowserTab) -> List<Text> { tab.texts(css(".note p")) }

fn blames(tab: BrowserTab, colors: Str) -> Bool {
  note(tab) == [
    "Your chart has crosses enough, but it doesn't fit the thread in {colors}. Check the counts between the numbers. If they're right, your chart may send a strand by a window where none shows.",
  ]
}

test "the note starts the player off, and follows their progress" {
  tab = open_tab("/")
  expect tab.has_text(
    css(".note"),
    "The gold tag 1a is on hole a of cross 1, which is that cross's bottom left corner. So chart D1 in gold",
  )
  expect tab.count(css(`.example[data-hinted="D1"]`)) == 1
  tab.click("D1")
  expect tab.has_text(css(".note"), " 9 left to chart.") and tab.count(css(".example")) == 0
  tab.click("D1")
  chart_the_tags(tab)
  expect tab.has_text(css(".note"), "or tear another window.")
}

test "a chart with crosses enough, in the wrong places, isn't said to fit" {
  tab = open_tab("/")
  chart_the_duckling(tab)
  click_all(tab, "D6 A1")
  expect tab.has_text(css(".note"), "it doesn't fit the thread")
}

test "the advice names each color that doesn't fit, and points to no square" {
  tab = open_game(duckling, "B4 C4 E4", moved_duckling("D6", "B6"))
  expect blames(tab, "orange") and outlined(tab) == "" and tab.count(css("[data-hinted]")) == 0
  tab.reload()
  expect blames(tab, "orange") and outlined(tab) == ""
  tab.press_in("A1", "enter")
  expect blames(tab, "gold and orange")
}

// This foot is wrong, but the thread doesn't show it.
test "the advice doesn't name a color that fits, right or wrong" {
  tab = open_game(duckling, "B4 C4 E4", moved_duckling("D6", each("D6", "E6")))
  tab.press_in("A1", "enter")
  expect blames(tab, "gold")
}

test "a misplaced cross that has a tag gets its color named, until that color is short" {
  tab = open_game(duckling, "B4 D6", moved_duckling("A3", "B3"))
  expect note(tab) == [
    "Your chart has crosses enough, but it doesn't fit the thread in gold. 1 tagged cross is left to chart in the right color.",
  ]
  tab.press_in("B3", "enter")
  expect note(tab)
    == ["Every tag is on a corner of a cross, and the stitcher's card says which. 1 left to chart."]
}

test "both of the fox's swapped colors are named" {
  tab = open_game(fox, "I6 G9 B2 D7 B5", swapped_fox())
  expect note(tab) == [
    "Your chart has crosses enough, but it doesn't fit the thread in gray and black. 2 tagged crosses are left to chart in the right color.",
  ]
}

// The counts are all right here. Gold 12d to 13a would just touch the window's rim.
test "with every tagged cross charted, the advice gives both reasons" {
  tab = open_game(duckling, "C3", moved_duckling("E5", "A5"))
  expect verdict(tab).is_empty() and blames(tab, "gold")
}
