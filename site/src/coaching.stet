// What to do next, in words that give away nothing that isn't in plain view.
import ./cloth { Picture }
import ./doubt { Verdict }
import ./evidence { Evidence, Pin }
import ./wording

// While the chart is empty, one tag is read for the player, to show how this stitcher's are read.
pub fn worked_example(evidence: Evidence, charted: Picture) -> Pin? {
  if not charted.is_empty() { return none }
  evidence.tags().first_where(tag => tag.floss == evidence.skeins[0].floss)
}

// What to do with a tear that's in hand.
pub fn aiming(verdict: Verdict?, tears_left: Int) -> Text {
  if tears_left == 0 and verdict is some(:in_doubt(_)) {
    return "An earned tear can go only on a square in doubt, so choose one that's outlined. Paper can't be mended."
  }

  "Choose a square to tear open. You'll see its four holes, and any strand that passes by. Paper can't be mended."
}

// What to do with a chart that fits.
pub fn last_step(verdict: Verdict, tears_left: Int) -> Text {
  step = match verdict {
    :only_chart => "Turn the frame when you're ready."
    :in_doubt(_) if tears_left == 0 => "That earns you a tear, on any outlined square."
    :too_tangled if tears_left == 0 => "That earns you a tear, on any square that has no window."
    :in_doubt(_) => "The squares in doubt are outlined, and a window on one will tell you more."
    :too_tangled => "Another window may make it plain."
  }

  "Your chart fits all the thread that you can see. {step}"
}

// What to do with one that doesn't.
pub fn next_step(evidence: Evidence, charted: Picture, tears_left: Int) -> Text {
  if worked_example(evidence, charted) is some(tag) {
    return "{wording.reading(tag, evidence.stitcher)} So chart {tag.square.name()} in {tag.floss.label} to begin."
  }

  waiting = evidence.tags().count(tag => charted.get(tag.square) != tag.floss)
  if evidence.skeins.all(
    skein => charted.count((_, floss) => floss == skein.floss) >= skein.crosses
  ) {
    misfits = evidence.skeins.filter(skein => not evidence.fits_color(charted, skein))
    colors = wording.colors(misfits.map(skein => skein.floss))
    return "Your chart has crosses enough, but it doesn't fit the thread in {colors}. {what_to_check(waiting)}"
  }

  if waiting > 0 {
    return "Every tag is on a corner of a cross, and the stitcher's card says which. {waiting} left to chart."
  }

  counting =
    "Crosses are numbered along the route. Point between two numbers to count what's missing"
  if tears_left > 0 { return "{counting}, or tear another window." }
  "{counting}. {wording.how_to_earn}"
}

// `waiting` is how many tagged crosses aren't charted in their color.
fn what_to_check(waiting: Int) -> Text {
  if waiting == 0 {
    return "Check the counts between the numbers. If they're right, your chart may send a strand by a window where none shows."
  }

  "{waiting.with_noun("tagged cross is", "tagged crosses are")} left to chart in the right color."
}
