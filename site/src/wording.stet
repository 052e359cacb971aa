// The sentences that the page builds: for the advice, the hints, the verdict and the squares. What
// there is to say has been worked out by then, so this only chooses the words.
import ./advice { Advice }
import ./cloth { Corner, Floss, Picture, Square }
import ./clues { Clue, Stretch }
import ./doubt { Verdict }
import ./evidence { Pin }
import ./game { Chart }
import ./habits { Stitcher, corner_of }
import ./hints { Certainty, Guess, Hint }

const chart_fits = "Your chart fits all the thread that you can see."

const how_to_count =
  "Crosses are numbered along the route. Point between two numbers to count what's missing"

const how_to_earn = "Finish any chart that fits, which earns a tear if another fits too."
const another_window = "Another window may make it plain."

fn crosses(count: Int, floss: Floss) -> Text {
  if count == 0 { return "no {floss.label} crosses" }
  count.with_noun("{floss.label} cross", "{floss.label} crosses")
}

// A list such as "gold, gray and black".
fn colors(flosses: [Floss]) -> Text {
  labels = flosses.map(floss => floss.label)
  if labels.size <= 2 { return labels.join(" and ") }
  "{labels[..labels.size - 1].join(", ")} and {labels[labels.size - 1]}"
}

fn span(stretch: Stretch) -> Text {
  match (stretch.after, stretch.before) {
    (some(after), some(before)) => "Between crosses {after} and {before}"
    (some(after), none) => "After cross {after}"
    (none, some(before)) => "Before cross {before}"
    (none, none) => "In the whole sampler"
  }
}

// How many crosses a stretch has, and how many of them have been charted.
pub fn count(clue: Clue, charted: Picture) -> Text {
  :counted(stretch) = clue.source else panic("only a stretch is counted")
  found = clue.squares.count(square => charted.get(square) == clue.floss)
  ending = if clue.count == 0 and found == 0 { "" } else { ", {found} charted" }
  "{span(stretch)}: {crosses(clue.count, clue.floss)}{ending}"
}

// What a screen reader says of a square: its mark, any doubt, and the tags at its corners.
pub fn square(place: Square, chart: Chart, tags: [Pin], doubtful: [Square]) -> Text {
  mark = match chart.get(place) {
    some(:cross(floss)) => "{floss.label} cross"
    some(:dot) => "dot"
    none => "blank"
  }

  at_corners = Corner.all.flat_map(
    corner => tags
      .filter(tag => tag.pass.hole == place.hole(corner))
      .map(tag => "; {tag.floss.label} {tag.pass.name()} at {corner.label}")
  )
  doubt = if doubtful.has(place) { "; in doubt" } else { "" }
  mark + doubt + at_corners.join("")
}

pub fn verdict(found: Verdict) -> Text {
  match found {
    :only_chart => "Only your chart fits."
    :in_doubt(squares) => "Another chart fits too, and {squares.size} squares are in doubt."
    :too_tangled => "This is too tangled to tell whether another chart fits."
  }
}

// Why a chart that isn't known to be the only one may be wrong.
pub fn risk(found: Verdict?) -> Text {
  given = found else return "Your chart isn't finished, or doesn't fit the thread."
  "{verdict(given)} So your chart may be wrong."
}

pub fn guidance(given: Advice, stitcher: Stitcher) -> Text {
  match given {
    :read_tag(tag) =>
      "{reading(tag, stitcher)} So chart {tag.square.name()} in {tag.floss.label} to begin."
    :mend_colors(misfits, tags_left) => "Your chart has crosses enough, but it doesn't fit the thread in {colors(misfits)}. {what_to_check(tags_left)}"
    :chart_tags(tags_left) => "Every tag is on a corner of a cross, and the stitcher's card says which. {tags_left} left to chart."
    :count_or_tear => "{how_to_count}, or tear another window."
    :count_and_finish => "{how_to_count}. {how_to_earn}"
    :turn_frame => "{chart_fits} Turn the frame when you're ready."
    :spend_tear(:in_doubt) =>
      "{chart_fits} The squares in doubt are outlined, and a window on one will tell you more."
    :spend_tear(:anywhere) => "{chart_fits} {another_window}"
    :use_earned_tear(:in_doubt) => "{chart_fits} That earns you a tear, on any outlined square."
    :use_earned_tear(:anywhere) =>
      "{chart_fits} That earns you a tear, on any square that has no window."
    :aim_tear(:in_doubt) => "An earned tear can go only on a square in doubt, so choose one that's outlined. Paper can't be mended."
    :aim_tear(:anywhere) => "Choose a square to tear open. You'll see its four holes, and any strand that passes by. Paper can't be mended."
  }
}

fn what_to_check(tags_left: Int) -> Text {
  if tags_left == 0 {
    return "Check the counts between the numbers. If they're right, your chart may send a strand by a window where none shows."
  }

  "{tags_left.with_noun("tagged cross is", "tagged crosses are")} left to chart in the right color."
}

pub fn headline(hint: Hint) -> Text {
  match hint {
    :forced(cross) => "Forced: {cross.square.name()} is {cross.floss.label}."
    :mistaken(cross) => "Ruled out: {cross.square.name()} isn't {cross.floss.label}."
    :likely(guess) => "Only likely: {guess.square.name()} may be {guess.floss.label}."
    :chart_fits | :none_forced => "No other forced cross was found."
    :none_likely => "No guess stands out."
    :too_tangled => "This is too tangled to tell."
  }
}

pub fn reason(hint: Hint, stitcher: Stitcher, tears_left: Int) -> Text {
  match hint {
    :forced(cross) => why_forced(cross, stitcher)
    :mistaken(cross) => why_mistaken(cross)
    :likely(guess) => why_likely(guess)
    :chart_fits => chart_fits
    :none_forced if tears_left == 0 => how_to_earn
    :none_forced => "To go further, tear a window or finish any chart that fits."
    :none_likely =>
      "Apart from what's forced, no uncharted cross is in more than half of the trial charts."
    :too_tangled => "Some cross may still be forced. {another_window}"
  }
}

fn reading(pin: Pin, stitcher: Stitcher) -> Text {
  corner = corner_of(stitcher, pin.pass.step)
  "The {pin.floss.label} tag {pin.pass.name()} is on hole {pin.pass.step.name} of cross {pin.pass.cross}, which is that cross's {corner.label} corner."
}

fn tally(stretch: Stretch, clue: Clue) -> Text {
  "{span(stretch)} there {if clue.count == 1 { "is" } else { "are" }} {crosses(clue.count, clue.floss)}"
}

fn why_forced(cross: Certainty, stitcher: Stitcher) -> Text {
  clue = cross.clue
    else return "Without it, the thread would have to show where it doesn't, or the crosses wouldn't all fit."
  match clue.source {
    :pinned(pin) => reading(pin, stitcher)
    :counted(stretch) => "{tally(stretch, clue)}, and room for just that many in the lit squares."
    :unused_hole(_) => panic("an unused hole forces no cross")
  }
}

fn why_mistaken(cross: Certainty) -> Text {
  clue = cross.clue
    else return "With it, the thread would have to show where it doesn't, or the crosses wouldn't all fit."
  match clue.source {
    :unused_hole(_) =>
      "Such a cross would have left a strand of its own at the ringed hole, and it hasn't."
    :counted(stretch) if clue.count == 0 => "{tally(stretch, clue)}."
    :counted(stretch) => "{tally(stretch, clue)}, which other squares are forced to have."
    :pinned(_) => panic("a pin rules out no cross of its own color")
  }
}

fn why_likely(guess: Guess) -> Text {
  "It's in {guess.votes} of {guess.out_of} trial charts that fit the thread. But this one fits too, without it."
}
