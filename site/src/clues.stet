// What the visible thread says. Every clue has one form: of these squares, this many have a cross
// of this color.
import ./backs { are_numbers_of, has_bared_hole, is_pinned }
import ./cloth { Corner, Floss, Hole, Picture, Square, all_squares }
import ./evidence { Evidence, Pin, Skein }
import ./numbering { counted_along, sewn_in }

// The part of a thread between two numbered crosses. Either end is none where it runs to the
// thread's own end.
pub data Stretch { after: Int?, before: Int? }

pub type Source = pinned(Pin) | unused_hole(Hole) | counted(Stretch)

pub data Clue { floss: Floss, squares: List<Square>, count: Int, source: Source }

pub fn Clue.holds(self, picture: Picture) -> Bool {
  @squares.count(square => picture.get(square) == @floss) == @count
}

// Whether a clue is true of every picture that the evidence could have come from.
pub spec fn Clue.follows_from(self, evidence: Evidence) -> Bool {
  every picture: Picture {
    if evidence.agrees_with(picture) { @holds(picture) }
  }
}

// The clues, with the plainest first.
pub fn clues_of(evidence: Evidence) -> List<Clue> {
  claim every clue in result { clue.follows_from(evidence) }

  pin_clues(evidence)
    + evidence.skeins.flat_map(skein => hole_clues(evidence, skein.floss))
    + evidence.skeins.flat_map(
      skein => stretch_clues(evidence, skein, evidence.numbers(skein.floss))
    )
}

fn pin_clues(evidence: Evidence) -> List<Clue> {
  claim every clue in result { clue.follows_from(evidence) }

  evidence.tags()
    .map(pin => Clue { floss: pin.floss, squares: [pin.square], count: 1, source: :pinned(pin) })
}

// A cross uses all four of its holes, so one that's beside a bared hole would have been pinned.
fn hole_clues(evidence: Evidence, floss: Floss) -> List<Clue> {
  claim every clue in result { clue.follows_from(evidence) }

  numbers = evidence.numbers(floss)
  all_squares(evidence.size)
    .filter(square => not numbers.has(square))
    .filter_map(square => hole_clue(evidence, floss, square))
}

fn hole_clue(evidence: Evidence, floss: Floss, square: Square) -> Clue? {
  claim if result is some(clue)
      and not is_pinned(square, floss, evidence.strands, evidence.stitcher) {
    clue.follows_from(evidence)
  }

  corner = try Corner.all.first_where(corner => evidence.is_bared(square.hole(corner)))
  hole = square.hole(corner)
  prove square.has_hole(corner, hole) and has_bared_hole(square, evidence.windows)
  Clue { floss, squares: [square], count: 0, source: :unused_hole(hole) }
}

// The stretch that a square is in, going only by the numbered crosses that have been charted.
pub fn stretch_around(evidence: Evidence, charted: Picture, floss: Floss, square: Square) -> Clue? {
  // The count that the page shows is true, whatever has been charted.
  claim if result is some(clue) {
    clue.follows_from(evidence) and clue.floss == floss and clue.squares.has(square)
  }

  skein = try evidence.skeins.first_where(skein => skein.floss == floss)
  var numbers = evidence.numbers(floss)
  numbers.retain((pinned, _) => charted.get(pinned) == floss)
  if numbers.is_empty() { return none }
  stretch_clues(evidence, skein, numbers).first_where(clue => clue.squares.has(square))
}

// Crosses are numbered along the route, so the numbers of two say how many lie between them.
fn stretch_clues(evidence: Evidence, skein: Skein, numbers: Map<Square, Int>) -> List<Clue> {
  proved require evidence.skeins.has(skein)
  proved require every picture: Picture {
    if evidence.agrees_with(picture) {
      are_numbers_of(numbers, picture, skein.floss, evidence.stitcher.route)
    }
  }

  claim every clue in result { clue.floss == skein.floss and clue.follows_from(evidence) }

  route = evidence.stitcher.route.squares(evidence.size)
  prove every picture: Picture {
    if evidence.agrees_with(picture) {
      sewn_in(route, picture, skein.floss) == skein.crosses and every i in 0..route.size {
        if numbers.get(route[i]) is some(number) {
          picture.get(route[i]) == skein.floss
            and sewn_in(route[..i], picture, skein.floss) == number - 1
        }
      }
    }
  } by {
    counted_along(route, picture, skein.floss, evidence.stitcher.route)
  }

  var clues = List<Clue>(), squares = List<Square>()
  var after: Int? = none
  for at, square in route {
    invariant every clue in clues { clue.floss == skein.floss and clue.follows_from(evidence) }
    invariant every picture: Picture {
      if evidence.agrees_with(picture) {
        sewn_in(route[..at], picture, skein.floss)
          == (after else 0) + sewn_in(squares, picture, skein.floss)
      }
    }

    if numbers.get(square) is some(number) {
      clues.push(stretch_clue(skein, replace(edit squares, []), Stretch { after, before: number }))
      after = number
    } else {
      squares.push(square)
    }
  }

  clues.push(stretch_clue(skein, squares, Stretch { after, before: none }))
  clues.filter(clue => not clue.squares.is_empty())
}

fn stretch_clue(skein: Skein, take squares: List<Square>, stretch: Stretch) -> Clue {
  count = (stretch.before else (skein.crosses + 1)) - (stretch.after else 0) - 1
  Clue { floss: skein.floss, squares, count, source: :counted(stretch) }
}
