// Where the focus goes when a control's work takes the player somewhere else.
import test_tabs { BrowserTab, css, open_blank_tab, open_tab, wait }
import ./steps { chart_the_duckling, mark_at, turn_anyway_and_skip }

with test_tabs

// Holds a key until it has repeated. It does so an odd number of times, or a mark that each repeat
// toggled would be gone by the end.
fn hold(tab: BrowserTab, key: Str) {
  tab.key_down(key)
  for _ in 0..3 {
    wait(300ms)
    tab.key_repeat(key)
  }

  tab.key_up(key)
}

fn marks(tab: BrowserTab) -> Int { tab.count(css(".chip, .dot")) }

test "Enter on the wall takes the keyboard to A1, and marks nothing even if it's held" {
  tab = open_tab("/")
  tab.focus("Sampler 12")
  hold(tab, "enter")
  expect tab.is_focused("A1") and marks(tab) == 0
  for key in ["right", "enter"] { tab.press(key) }
  expect mark_at(tab, "B1") == "orange cross" and marks(tab) == 1
}

test "the next sampler gets the focus at A1, and a turned one at the button that plays it" {
  tab = open_tab("/")
  chart_the_duckling(tab)
  turn_anyway_and_skip(tab)
  tab.press_in("Take down the next sampler", "enter")
  expect tab.is_visible("Ada Finch, 1839") and tab.is_focused("A1")
  tab.press_in("Sampler 1", "enter")
  expect tab.is_focused("Sew again") and tab.count(css(".leg")) == 38
}

test "a hint that's charted by key leaves the focus on its square" {
  tab = open_tab("/")
  tab.click("Sampler 2")
  tab.click("What's forced?")
  expect tab.texts(css(".note strong")) == ["Forced: D3 is gold."]
  tab.press_in("Chart it", "enter")
  expect mark_at(tab, "D3") == "gold cross" and tab.is_focused("D3")
}

type Errand =
  | other_sampler
  | same_sampler
  | turned_sampler
  | turned_from_turned
  | next_sampler
  | paper_over
  | paper_over_turned
  | chart_forced
  | chart_likely
  | rub_out

// Opens a page that's ready for an errand. This returns it, the control that does the errand, and
// where a key should leave the focus.
fn prepare(errand: Errand) -> (BrowserTab, Text, Text) {
  tab = open_blank_tab()
  turned = `{"is_turned":true}`
  saved = `{"games":{"rabbit":` + turned + `,"goldfish":` + turned + `}}`
  tab.store(:local, "samplers", saved)
  tab.visit("/")
  (keys, control, goal) = match errand {
    :other_sampler => ("C3", "Sampler 2", "A1")
    :same_sampler => ("C3,Tear a window", "Sampler 1", "A1")
    :turned_sampler => ("C3", "Sampler 3", "Sew again")
    :turned_from_turned => ("Sampler 4", "Sampler 3", "Sew again")
    :next_sampler => ("Sampler 3", "Take down the next sampler", "A1")
    :paper_over => ("C3,Start over", "Paper it over", "A1")
    :paper_over_turned => ("Sampler 3,Start over", "Paper it over", "A1")
    :chart_forced => ("What's forced?", "Chart it", "F2")
    :chart_likely => ("What's likely?", "Chart it", "E4")
    :rub_out => ("C2,What's forced?", "Rub it out", "C2")
  }

  for target in keys.split(',') { tab.press_in(target, "enter") }
  (tab, control, goal)
}

test "every errand that's run by key moves the focus, and changes just what a click would" {
  set_time_limit(120s)
  errand = each(Errand.all)
  (clicked, control, goal) = prepare(errand)
  clicked.click(control)
  (saved, legs) = (clicked.stored(:local, "samplers"), clicked.count(css(".leg")))

  // A click leaves the paper without the focus.
  expect clicked.count(css(".squares button:focus")) == 0
  clicked.close()

  for key in ["enter", "space"] {
    for is_held in [false, true] {
      (tab, _, _) = prepare(errand)
      tab.focus(control)
      if is_held { hold(tab, key) } else { tab.press(key) }
      expect tab.is_focused(goal)
      expect tab.stored(:local, "samplers") == saved and tab.count(css(".leg")) == legs
      tab.close()
    }
  }
}

test "it's the answer to \"Start over\" that counts as by key or not, and declining moves nothing" {
  tab = open_tab("/")
  tab.click("C3")
  tab.click("Start over")
  tab.press_in("Cancel", "enter")
  expect tab.is_focused("Start over")
  tab.click("Start over")
  tab.press_in("Paper it over", "enter")
  expect tab.is_focused("A1")
  tab.click("C3")
  tab.press_in("Start over", "enter")
  tab.click("Paper it over")
  expect marks(tab) == 0 and not tab.is_focused("A1")
}

test "in a small window, the focus that a key moves is in sight" {
  set_time_limit(120s)
  (tab, control, goal) =
    prepare(each(Errand.other_sampler, :turned_sampler, :turned_from_turned, :chart_forced))
  tab.resize(700, 400)
  tab.press_in(control, "enter")
  wait(2s)
  box = tab.bounding_box(goal)
  expect tab.is_focused(goal) and 0.0 <= box.y and box.y + box.height <= 400.0
}
