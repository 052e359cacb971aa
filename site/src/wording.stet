// The sentences that the page builds from what it knows.
import ./cloth { Corner, Floss, Picture, Square }
import ./clues { Clue, Stretch }
import ./evidence { Pin }
import ./game { Chart }

fn crosses(count: Int, floss: Floss) -> Text {
  if count == 0 { return "no {floss.label} crosses" }
  count.with_noun("{floss.label} cross", "{floss.label} crosses")
}

fn span(stretch: Stretch) -> Text {
  match (stretch.after, stretch.before) {
    (some(after), some(before)) => "Between crosses {after} and {before}"
    (some(after), none) => "After cross {after}"
    (none, some(before)) => "Before cross {before}"
    (none, none) => "In the whole sampler"
  }
}

// How many crosses a stretch has, and how many of them have been charted.
pub fn count(clue: Clue, charted: Picture) -> Text {
  :counted(stretch) = clue.source else panic("only a stretch is counted")
  found = clue.squares.count(square => charted.get(square) == clue.floss)
  ending = if clue.count == 0 and found == 0 { "" } else { ", {found} charted" }
  "{span(stretch)}: {crosses(clue.count, clue.floss)}{ending}"
}

// What a screen reader says of a square: its mark, and the tags at its corners.
pub fn square(place: Square, chart: Chart, tags: [Pin]) -> Text {
  mark = match chart.get(place) {
    some(:cross(floss)) => "{floss.label} cross"
    some(:dot) => "dot"
    none => "blank"
  }

  at_corners = Corner.all.flat_map(
    corner => tags
      .filter(tag => tag.pass.hole == place.hole(corner))
      .map(tag => "; {tag.floss.label} {tag.pass.name()} at {corner.label}")
  )
  mark + at_corners.join("")
}
