// What the page says of each color.
import test_tabs { BrowserTab, css, open_tab, wait }
import ./helpers { duckling, fox, moved_duckling, one_color_of, swapped_fox }
import ./steps { chart_the_duckling, open_game, outlined, tear_at, turn_and_skip, verdict }

with test_tabs

// A pencil's tally and its sign, such as "3/3 ✓", which a screen reader has to agree with.
fn pencil(tab: BrowserTab, color: Str) -> Text {
  button = `[aria-label="Pencil for ` + color + `"]`
  tally = tab.texts(css("{button} .tally b"))[0]
  (sign, ending) = match (tab.count(css("{button} .tick")), tab.texts(css("{button} .question"))) {
    (1, []) => (" ✓", ", done")
    (0, ["?"]) => (" ?", ", not done")
    (0, []) => ("", "")
    else => panic("the pencil for {color} has two signs")
  }

  expect tab.attribute(css(button), "aria-description")
    == "{tally.replace("/", " of ")} charted{ending}"
  "{tally}{sign}"
}

fn pencils(tab: BrowserTab, colors: Str = "gold orange") -> Text {
  colors.words().list().map(color => pencil(tab, color)).join(", ")
}

test "the only chart that fits has every pencil ticked, which costs no star" {
  set_time_limit(120s)
  tab = open_tab("/")
  for name in ["B4", "D6"] { tear_at(tab, name) }
  chart_the_duckling(tab)
  expect verdict(tab) == ["Only your chart fits."] and pencils(tab) == "16/16 ✓, 3/3 ✓"
  expect tab.attribute("Pencil for gold", "aria-description") == "16 of 16 charted, done"
  expect tab.attribute("Pencil for orange", "aria-description") == "3 of 3 charted, done"
  turn_and_skip(tab)
  expect tab.count(css(".earned")) == 3
}

test "the signs follow each stroke, Undo and Redo" {
  tab = open_game(duckling, "B4 D6", duckling.picture())
  tab.press_in("A3", "enter")
  expect pencils(tab) == "15/16, 3/3 ✓"
  tab.press_in("B3", "enter")
  expect pencils(tab) == "16/16 ?, 3/3 ✓"
  expect tab.attribute("Pencil for gold", "aria-description") == "16 of 16 charted, not done"
  for _ in 0..2 { tab.click("Undo") }
  expect pencils(tab) == "16/16 ✓, 3/3 ✓"
  for _ in 0..2 { tab.click("Redo") }
  expect pencils(tab) == "16/16 ?, 3/3 ✓"
}

test "a color is ticked before another is begun, and dots make no difference" {
  tab = open_game(duckling, "B4 C4 E4", one_color_of(duckling.picture(), :weld))
  expect pencils(tab) == "16/16 ✓, 0/3"
  tab.click("Dot for a bare square")
  for name in ["A1", "F2"] { tab.press_in(name, "enter") }
  expect pencils(tab) == "16/16 ✓, 0/3" and tab.is_visible("A hint costs a star")
}

test "a color is ticked while another is wrong, until it has a cross too many" {
  tab = open_game(duckling, "B4 C4 E4", moved_duckling("D6", "B6"))
  expect pencils(tab) == "16/16 ✓, 3/3 ?"
  tab.reload()
  expect pencils(tab) == "16/16 ✓, 3/3 ?"
  tab.press_in("A1", "enter")
  expect pencils(tab) == "17/16, 3/3 ?"
}

test "the signs don't tell which foot is the true one, until a tear does" {
  (foot, sign) = each(("D6", "✓"), ("E6", "?"), ("F6", "?"))
  tab = open_game(duckling, "B4 C4 E4", moved_duckling("D6", foot))
  wait(1s)
  expect pencils(tab) == "16/16 ✓, 3/3 ?" and outlined(tab) == "D6 E6 F6"
  for key in ["t", "enter"] { tab.press_in("D6", key) }
  expect pencils(tab) == "16/16 ✓, 3/3 {sign}"
}

test "a sign is never left over from other windows, even before the worker answers" {
  tab = open_game(duckling, "B4", one_color_of(duckling.picture(), :weld))
  wait(1s)
  expect pencils(tab) == "16/16 ?, 0/3"
  for key in ["t", "enter"] { tab.press_in("E4", key) }
  expect pencils(tab) == "16/16 ✓, 0/3"
  wait(1s)
  expect pencils(tab) == "16/16 ✓, 0/3"
  for label in ["Start over", "Paper it over"] { tab.click(label) }
  chart_the_duckling(tab)
  expect pencils(tab) == "16/16 ?, 3/3 ?"
}

test "the fox's signs show which colors were swapped, on a desk and on a phone" {
  set_time_limit(120s)
  colors = "orange gray black"
  tab = open_game(fox, "I6 G9 B2 D7 B5", swapped_fox())
  tab.resize(each(1280, 390), 800)
  for color in colors.words() {
    tab.click("Pencil for {color}")
    expect pencils(tab, colors: colors) == "50/50 ✓, 5/5 ?, 5/5 ?"
    swatch = `.pencils [aria-pressed="true"] .swatch`
    (box, sign) = (tab.bounding_box(css(swatch)), tab.bounding_box(css("{swatch} > *")))
    expect box.x <= sign.x and sign.x + sign.width <= box.x + box.width
    expect 14.0 <= sign.height <= box.height and not tab.overflows_horizontally(css(".pencils"))
  }

  for (color, name) in [("gray", "I7"), ("black", "H6")] {
    tab.click("Pencil for {color}")
    tab.click(name)
  }

  expect pencils(tab, colors: colors) == "50/50 ✓, 5/5 ✓, 5/5 ✓"
}
