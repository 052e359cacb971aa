// Turning the frame, the sewing and the result.
import test_tabs { BrowserTab, becomes_true, css, open_tab, wait }
import ./steps { chart_the_duckling, click_all, tallies, turn_anyway_and_skip }

with test_tabs

fn legs(tab: BrowserTab) -> Int { tab.count(css(".leg")) }

fn earned(tab: BrowserTab) -> List<Text> { tab.texts(css(".earned")) }

test "a true chart is sewn from beginning to end, and earns its stars" {
  tab = open_tab("/")
  tab.set_frame_rate(10)
  chart_the_duckling(tab)
  expect tab.has_text(css(".note"), "Your chart fits all the thread")
  tab.click("Turn the frame")
  tab.click("Turn it anyway")
  expect legs(tab) == 0 and earned(tab).is_empty()
  wait(5s)
  expect 0 < legs(tab) < 38
  expect becomes_true(20s, () => tab.is_visible("Ada Finch’s duckling"))
  expect legs(tab) == 38 and tab.count(css(".bare-back .strand")) == 36
  expect tab.texts(css(".stitch"))
    == ["2 threads, 19 crosses and 74 stitches, front and back by turns."]
  expect earned(tab) == ["Every square right", "Right with no hints", "Right with a tear to spare"]
  expect tab.count(css(".wrong")) == 0
}

test "the needle can be paused, moved to any stitch, and sent round again" {
  tab = open_tab("/")
  chart_the_duckling(tab)
  tab.click("Turn the frame")
  tab.click("Turn it anyway")
  wait(2s)
  tab.click("Pause")
  paused = tab.value("Stitches made")
  wait(1s)
  expect tab.value("Stitches made") == paused
  tab.type("Stitches made", "3")
  expect tab.texts(css(".stitch")) == ["The gold thread goes from 1d to 2a, on the back."]
  expect legs(tab) == 2
  expect tab.attribute(css(".leg:last-of-type"), "transform")
    == "translate(400.0 100.0) rotate(-135) scale(1 1)"
  tab.click("Skip to the end")
  expect legs(tab) == 38
  tab.click("Sew again")
  expect legs(tab) == 0 and tab.is_visible("Pause")
}

test "an unfinished chart asks first, and its slips are ringed" {
  tab = open_tab("/")
  chart_the_duckling(tab)
  click_all(tab, "A1 D1 F2")
  expect tab.has_text(css(".note"), "2 left to chart")
  tab.click("Turn the frame")
  tab.click("Keep charting")
  expect tallies(tab) == ["15/16", "4/3"]
  tab.click("Turn the frame")
  tab.click("Turn it anyway")
  tab.click("Skip to the end")
  expect tab.is_visible("Your chart differs in 3 squares, ringed in red.")
  expect ["A1", "D1", "F2"].all(name => tab.count(css(`.wrong[data-square="` + name + `"]`)) == 1)
  expect earned(tab).is_empty()
}

test "a hint costs its star" {
  tab = open_tab("/")
  tab.click("What's likely?")
  chart_the_duckling(tab)
  turn_anyway_and_skip(tab)
  expect earned(tab) == ["Every square right", "Right with a tear to spare"]
}

test "the front and its preview are both the mirror of the back" {
  tab = open_tab("/")
  tab.click("A3")
  expect tab.attribute(css(".preview .miniature path"), "d")
    == "M550.0 250.0m-31 -31l62 62m0 -62l-62 62"
  tab.click("Turn the frame")
  tab.click("Turn it anyway")
  wait(1500ms)
  tab.click("Skip to the end")
  (beak, tail) = (
    tab.bounding_box(css(`.wrong[data-square="F2"]`)),
    tab.bounding_box(css(`.wrong[data-square="A4"]`)),
  )
  expect beak.x < tail.x
}

test "a chart that's one cross short gets a warning, one red ring and no star" {
  tab = open_tab("/")
  chart_the_duckling(tab)
  for target in ["D6", "Turn the frame"] { tab.click(target) }
  expect tab.is_visible(
    "Your chart isn't finished, or doesn't fit the thread. You can't change it once you've seen the front."
  )
  for target in ["Turn it anyway", "Skip to the end"] { tab.click(target) }
  expect tab.is_visible("Your chart differs in 1 square, ringed in red.")
  expect tab.attribute(css(".wrong"), "data-square") == "D6" and earned(tab).is_empty()
}
