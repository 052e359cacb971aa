// What the visible thread says. Every clue has one form: of these squares, this many have a cross
// of this color.
import ./cloth { Corner, Floss, Hole, Picture, Square, all_squares }
import ./evidence { Evidence, Pin, Skein }

// The part of a thread between two numbered crosses. Either end is none where it runs to the
// thread's own end.
pub data Stretch { after: Int?, before: Int? }

pub type Source = pinned(Pin) | unused_hole(Hole) | counted(Stretch)

pub data Clue { floss: Floss, squares: List<Square>, count: Int, source: Source }

pub fn Clue.holds(self, picture: Picture) -> Bool {
  @squares.count(square => picture.get(square) == @floss) == @count
}

// The clues, with the plainest first.
pub fn clues_of(evidence: Evidence) -> List<Clue> {
  pin_clues(evidence)
    + evidence.skeins.flat_map(skein => hole_clues(evidence, skein.floss))
    + evidence.skeins.flat_map(
      skein => stretch_clues(evidence, skein, evidence.numbers(skein.floss))
    )
}

fn pin_clues(evidence: Evidence) -> List<Clue> {
  evidence.tags()
    .map(pin => Clue { floss: pin.floss, squares: [pin.square], count: 1, source: :pinned(pin) })
}

// A cross uses all four of its holes, so one that's beside a bared hole would have been pinned.
fn hole_clues(evidence: Evidence, floss: Floss) -> List<Clue> {
  numbers = evidence.numbers(floss)
  all_squares(evidence.size).filter(square => not numbers.has(square)).filter_map(square => {
    holes = Corner.all.map(corner => square.hole(corner))
    hole = try holes.first_where(hole => evidence.is_bared(hole))
    some(Clue { floss, squares: [square], count: 0, source: :unused_hole(hole) })
  })
}

// The stretch that a square is in, going only by the numbered crosses that have been charted.
pub fn stretch_around(evidence: Evidence, charted: Picture, floss: Floss, square: Square) -> Clue? {
  skein = try evidence.skeins.first_where(skein => skein.floss == floss)
  var numbers = evidence.numbers(floss)
  numbers.retain((pinned, _) => charted.get(pinned) == floss)
  if numbers.is_empty() { return none }
  stretch_clues(evidence, skein, numbers).first_where(clue => clue.squares.has(square))
}

// Crosses are numbered along the route, so the numbers of two say how many lie between them.
fn stretch_clues(evidence: Evidence, skein: Skein, numbers: Map<Square, Int>) -> List<Clue> {
  var clues = List<Clue>(), squares = List<Square>()
  var after: Int? = none
  for square in evidence.stitcher.route.squares(evidence.size) {
    if numbers.get(square) is some(number) {
      clues.push(stretch_clue(skein, replace(edit squares, []), Stretch { after, before: number }))
      after = number
    } else {
      squares.push(square)
    }
  }

  clues.push(stretch_clue(skein, squares, Stretch { after, before: none }))
  clues.filter(clue => not clue.squares.is_empty())
}

fn stretch_clue(skein: Skein, take squares: List<Square>, stretch: Stretch) -> Clue {
  count = (stretch.before else (skein.crosses + 1)) - (stretch.after else 0) - 1
  Clue { floss: skein.floss, squares, count, source: :counted(stretch) }
}
