// Whether the player is done with a color. Like a verdict, that's worked out from the evidence
// alone. If it went by the picture, a player could try out squares until the tick came.
import ./cloth { Floss, Picture, Square }
import ./doubt { Verdict }
import ./evidence { Evidence, Skein, could_be }
import ./numbering { none_to_spare }
import ./solver { Solver }

// A color is settled if every picture that fits has it in the same squares, and otherwise it's
// open. It's too tangled if the search gave up.
pub type Placing = settled(List<Square>) | open | too_tangled

pub type Placings = Map<Floss, Placing>

// This is quicker than a verdict, since one rival is enough to leave a whole color open.
pub fn place_colors(evidence: Evidence) -> Placings {
  claim every skein in evidence.skeins { result.has(skein.floss) }
  claim every floss, placing in result { is_placing_of(placing, floss, evidence) }

  var solver = Solver(evidence), placings = Placings()
  first = solver.find()
  for done, skein in evidence.skeins {
    invariant every earlier in evidence.skeins[..done] { placings.has(earlier.floss) }

    placings[skein.floss] = if first is some(picture) {
      place(skein.floss, picture, edit solver)
    } else {
      :too_tangled
    }
  }

  placings
}

// Whether any of this picture's crosses of one color could be somewhere else.
fn place(floss: Floss, picture: Picture, edit solver: Solver) -> Placing {
  proved require could_be(picture, solver.search.evidence)
  proved require any skein in solver.search.evidence.skeins { skein.floss == floss }
  claim is_placing_of(result, floss, solver.search.evidence)

  squares = picture.keys().filter(square => picture.get(square) == floss)
  for done, square in squares {
    invariant every other: Picture {
      every kept in squares[..done] {
        if solver.search.evidence.agrees_with(other) { other.get(kept) == floss }
      }
    }

    match solver.find_rival(picture, square) {
      :found(_) => return :open
      :impossible => continue
      :gave_up => return :too_tangled
    }
  }

  // A picture that has all of these crosses has none of that color left for another square.
  prove every other: Picture {
    if solver.search.evidence.agrees_with(other) { are_alike_in(floss, picture, other) }
  } by {
    none_to_spare(picture, other, floss)
  }

  :settled(squares)
}

// `verdict` is the one on this chart, and is none unless that fits. It comes from other searches
// than the placings do, and may have an answer where they gave up.
pub fn is_done(floss: Floss, charted: Picture, placings: Placings, verdict: Verdict?) -> Bool {
  claim result
    == (verdict == :only_chart
      or (placings.get(floss) is some(:settled(settled))
        and every square: Square { (charted.get(square) == floss) == settled.has(square) }))

  if verdict == :only_chart { return true }
  some(:settled(squares)) = placings.get(floss) else return false
  squares.all(square => charted.get(square) == floss)
    and charted.all((square, color) => color != floss or squares.has(square))
}

// The rest of this file is only for claims.

// Whether two pictures have one color in just the same squares.
pub spec fn are_alike_in(floss: Floss, one: Picture, other: Picture) -> Bool {
  every square: Square { (one.get(square) == floss) == (other.get(square) == floss) }
}

spec fn is_placing_of(placing: Placing, floss: Floss, evidence: Evidence) -> Bool {
  match placing {
    :settled(squares) => (any picture: Picture { could_be(picture, evidence) })
      and every picture: Picture {
        every square: Square {
          if could_be(picture, evidence) { (picture.get(square) == floss) == squares.has(square) }
        }
      }
    :open => any one: Picture {
      any other: Picture {
        could_be(one, evidence)
          and could_be(other, evidence)
          and not are_alike_in(floss, one, other)
      }
    }
    :too_tangled => true
  }
}

// Unless the search gave up, a color is done just when every picture that fits has it as charted.
pub proof fn ticks_are_exact(
  evidence: Evidence,
  skein: Skein,
  charted: Picture,
  verdict: Verdict?,
) {
  require evidence.skeins.has(skein), verdict != :only_chart
  claim if place_colors(evidence) returns placings {
    if placings.get(skein.floss) != :too_tangled {
      is_done(skein.floss, charted, placings, verdict) == every picture: Picture {
        if could_be(picture, evidence) { are_alike_in(skein.floss, charted, picture) }
      }
    }
  }
}

// If only the player's chart fits, every color has its full number and is done.
pub proof fn the_only_chart_is_ticked(evidence: Evidence, charted: Picture, placings: Placings) {
  claim if evidence.fits(charted) returns fits {
    every skein in evidence.skeins {
      if fits {
        charted.count((_, floss) => floss == skein.floss) == skein.crosses
          and is_done(skein.floss, charted, placings, :only_chart)
      }
    }
  }
}
