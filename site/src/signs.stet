// Whether the player is done with a color. Like a verdict, that's worked out from the evidence
// alone. If it went by the picture, a player could try out squares until the tick came.
import random
import ./cloth { Floss, Picture, Square }
import ./clues { clues_of }
import ./deduction { Deduction, deduce }
import ./doubt { Verdict, find_rival }
import ./evidence { Evidence }
import ./search { Search }

// A color is settled if every picture that fits has it in the same squares, and otherwise it's
// open. It's too tangled if the search gave up.
pub type Placing = settled(List<Square>) | open | too_tangled

pub type Placings = Map<Floss, Placing>

// This is quicker than a verdict, since one rival is enough to leave a whole color open.
pub fn place_colors(evidence: Evidence) -> Placings {
  deduction = deduce(clues_of(evidence))
  search = Search(evidence, deduction)
  var rng = random.new(1), placings = Placings()
  outcome = search.find(edit rng)
  for skein in evidence.skeins {
    placings[skein.floss] = match outcome {
      :found(picture) => place(skein.floss, picture, search, deduction, edit rng)
      :impossible => panic("the sampler's own picture fits")
      :gave_up => :too_tangled
    }
  }

  placings
}

// Whether any of this picture's crosses of one color could be somewhere else.
fn place(
  floss: Floss,
  picture: Picture,
  search: Search,
  deduction: Deduction,
  edit rng: random.Rng,
) -> Placing {
  squares = picture.keys().filter(square => picture.get(square) == floss)
  for square in squares {
    match find_rival(picture, square, search, deduction, edit rng) {
      :found(_) => return :open
      :impossible => continue
      :gave_up => return :too_tangled
    }
  }

  :settled(squares)
}

// `verdict` is the one on this chart, and is none unless that fits. It comes from other searches
// than the placings do, and may have an answer where they gave up.
pub fn is_done(floss: Floss, charted: Picture, placings: Placings, verdict: Verdict?) -> Bool {
  if verdict == :only_chart { return true }
  some(:settled(squares)) = placings.get(floss) else return false
  squares.all(square => charted.get(square) == floss)
    and charted.all((square, color) => color != floss or squares.has(square))
}
