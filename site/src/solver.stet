// The deduction and the search for one body of evidence, set up together. The hints, the verdict
// and the signs all ask their questions of this.
import random { Rng }
import ./cloth { Picture, Square }
import ./clues { clues_of }
import ./deduction { Deduction, deduce, is_true_of }
import ./evidence { Evidence, could_be }
import ./search { Outcome, Search, Supposition }

pub type Solver { pub readonly deduction: Deduction, pub readonly search: Search, rng: Rng }
  // Neither of them leaves out a picture that fits.
  claim every picture: Picture {
    if @search.evidence.agrees_with(picture) {
      is_true_of(@deduction, picture) and @search.admits(picture)
    }
  }
  // A question changes nothing but the random numbers.
  claim every method {
    identical(@deduction, old @deduction) and identical(@search, old @search)
  }

// The seed is fixed, so the same evidence always gets the same answers.
pub fn Solver.new(evidence: Evidence, seed: Int = 1) -> Solver {
  claim result.search.evidence == evidence

  Solver.from_deduction(evidence, deduce(clues_of(evidence)), seed: seed)
}

// The search is the slow part to set up, so a caller may try the deduction by itself first.
pub fn Solver.from_deduction(
  evidence: Evidence,
  take deduction: Deduction,
  seed: Int = 1,
) -> Solver {
  proved require every picture: Picture {
    if evidence.agrees_with(picture) { is_true_of(deduction, picture) }
  }

  claim result.search.evidence == evidence

  search = Search(evidence, deduction)
  Solver { deduction, search, rng: random.new(seed) }
}

// Some picture that fits. It's none if the search gave up.
pub fn Solver.find(edit self) -> Picture? {
  claim if result is some(picture) { could_be(picture, @search.evidence) }

  match @search.find(edit @rng) {
    :found(picture) => picture
    :impossible => panic("the sampler's own picture fits")
    :gave_up => none
  }
}

pub fn Solver.find_supposing(edit self, supposition: Supposition) -> Outcome {
  @search.find_supposing(supposition, edit @rng)
}

// The pictures that this many attempts come to, which may repeat.
pub fn Solver.sample(edit self, attempts: Int) -> List<Picture> {
  claim every picture in result { could_be(picture, @search.evidence) }

  var pictures = List<Picture>()
  for _ in 0..attempts {
    if @search.attempt(edit @rng) is :found(picture) { pictures.push(picture) }
  }

  pictures
}

// Looks for a picture that fits, and differs from this one in that square.
pub fn Solver.find_rival(edit self, picture: Picture, square: Square) -> Outcome {
  proved require @search.evidence.agrees_with(picture)

  claim if result is :found(rival) {
    could_be(rival, @search.evidence) and rival.get(square) != picture.get(square)
  }

  claim if result == :impossible {
    every other: Picture {
      if @search.evidence.agrees_with(other) { other.get(square) == picture.get(square) }
    }
  }

  if @deduction.crosses.has(square) { return :impossible }
  if picture.get(square) is some(floss) {
    return @find_supposing(Supposition { square, floss, is_cross: false })
  }

  for done, skein in @search.evidence.skeins {
    invariant every other: Picture {
      every tried in @search.evidence.skeins[..done] {
        if @search.evidence.agrees_with(other) { other.get(square) != tried.floss }
      }
    }

    if not @deduction.allows(square, skein.floss) { continue }
    supposition = Supposition { square, floss: skein.floss, is_cross: true }
    outcome = @search.find_supposing(supposition, edit @rng)
    if outcome != :impossible { return outcome }
  }

  :impossible
}
