// The two kinds of hint. A cross is forced if every picture that fits the visible thread has it.
// It's only likely if most of some sampled pictures have it, and at least one that fits doesn't.
import ./cloth { Floss, Picture, Square }
import ./clues { Clue, clues_of }
import ./deduction { Deduction, deduce }
import ./evidence { Evidence, could_be }
import ./search { Supposition }
import ./solver { Solver }

const sample_size = 40

// A hint with no clue was settled by the search, which found no other way to sew the sampler.
// `excluded` has those of the clue's squares that can't take its color.
pub data Certainty { square: Square, floss: Floss, clue: Clue? = none, excluded: List<Square> = [] }

// `rival` fits the visible thread just as well, and doesn't have this cross.
pub data Guess { square: Square, floss: Floss, votes: Int, out_of: Int, rival: Picture }

// When nothing more is forced, the hint is chart_fits if the chart fits the visible thread, and
// none_forced if it doesn't. A hint is too_tangled if the search gave up.
pub type Hint =
  | forced(Certainty)
  | mistaken(Certainty)
  | likely(Guess)
  | chart_fits
  | none_forced
  | none_likely
  | too_tangled

// Points out a charted cross that can't be there, or else one that must be and isn't charted.
pub fn forced_hint(evidence: Evidence, charted: Picture) -> Hint {
  // A hint that gives a clue as its reason is right about every picture that the clues are true of.
  claim every picture: Picture {
    if clues_of(evidence).all(clue => clue.holds(picture)) {
      match result {
        :forced(cross) if cross.clue is not none => picture.get(cross.square) == cross.floss
        :mistaken(cross) if cross.clue is not none => picture.get(cross.square) != cross.floss
        else => true
      }
    }
  }

  // With a reason or without, it's right about every picture that agrees with the visible thread,
  // as all that fit do.
  claim every picture: Picture {
    if evidence.agrees_with(picture) { is_right_about(result, picture) }
  }

  // The player is never left to guess at a cross that's forced, or to keep one that's ruled out.
  claim if result is :chart_fits | :none_forced { could_be_right(charted, evidence) }

  // A chart is said to fit just when it does, so its player is never sent to tear or to guess.
  claim (result == :chart_fits) == evidence.fits(charted)

  claim result is :forced(_) | :mistaken(_) | :chart_fits | :none_forced | :too_tangled
  claim is_news(result, charted)

  // A chart that fits has every forced cross and none that's ruled out, so it needs no search.
  if evidence.fits(charted) { return :chart_fits }
  deduction = deduce(clues_of(evidence))
  if plain_hint(deduction, charted) is some(hint) { return hint }
  var solver = Solver.from_deduction(evidence, deduction)
  searched_hint(edit solver, charted)
}

spec fn is_right_about(hint: Hint, picture: Picture) -> Bool {
  match hint {
    :forced(cross) => picture.get(cross.square) == cross.floss
    :mistaken(cross) => picture.get(cross.square) != cross.floss
    else => true
  }
}

// Whether each cross, taken alone, could be as the chart has it: there if it's charted, and
// otherwise not.
spec fn could_be_right(charted: Picture, evidence: Evidence) -> Bool {
  every square: Square {
    every floss: Floss {
      any picture: Picture {
        could_be(picture, evidence)
          and (picture.get(square) == floss) == (charted.get(square) == floss)
      }
    }
  }
}

// Following a hint toggles its cross, so it would do harm if the chart had things the other way.
spec fn is_news(hint: Hint, charted: Picture) -> Bool {
  match hint {
    :forced(cross) => charted.get(cross.square) != cross.floss
    :mistaken(cross) => charted.get(cross.square) == cross.floss
    :likely(guess) => charted.get(guess.square) != guess.floss
    :chart_fits | :none_forced | :none_likely | :too_tangled => true
  }
}

fn plain_hint(deduction: Deduction, charted: Picture) -> Hint? {
  for square, floss in charted {
    // A square that should have another color is left for the next loop, which says which color.
    if deduction.crosses.has(square) { continue }
    if deduction.ruled_out.get((square, floss)) is some(clue) {
      return :mistaken(Certainty { square, floss, clue })
    }
  }

  for square, clue in deduction.crosses {
    if charted.get(square) != clue.floss {
      excluded = clue.squares.filter(other => not deduction.allows(other, clue.floss))
      return :forced(Certainty { square, floss: clue.floss, clue, excluded })
    }
  }

  none
}

fn searched_hint(edit solver: Solver, charted: Picture) -> Hint {
  claim every picture: Picture {
    if solver.search.admits(picture) { is_right_about(result, picture) }
  }

  claim if result == :none_forced { could_be_right(charted, solver.search.evidence) }
  claim is_news(result, charted)
  claim match result {
    :forced(cross) | :mistaken(cross) => cross.clue is none
    else => result is :none_forced | :too_tangled
  }

  first = solver.find() else return :too_tangled
  var pictures: List<Picture> = [first]
  for square, floss in charted {
    invariant pictures.has(first) and all_fit(pictures, solver.search.evidence)
    invariant every done, color in charted {
      _rest.has(done) or any picture in pictures { picture.get(done) == color }
    }

    if pictures.any(picture => picture.get(square) == floss) { continue }
    match solver.find_supposing(Supposition { square, floss, is_cross: true }) {
      :found(picture) => pictures.push(picture)
      :impossible => return :mistaken(Certainty { square, floss })
      :gave_up => return :too_tangled
    }
  }

  // A forced cross is in every picture that fits, so it's in the first.
  for square, floss in first {
    invariant pictures.has(first) and all_fit(pictures, solver.search.evidence)
    invariant every done, color in charted {
      any picture in pictures { picture.get(done) == color }
    }

    invariant every done, color in first {
      _rest.has(done)
        or charted.get(done) == color
        or any picture in pictures { picture.get(done) != color }
    }

    if charted.get(square) == floss { continue }
    if pictures.any(picture => picture.get(square) != floss) { continue }
    match solver.find_supposing(Supposition { square, floss, is_cross: false }) {
      :found(picture) => pictures.push(picture)
      :impossible => return :forced(Certainty { square, floss })
      :gave_up => return :too_tangled
    }
  }

  prove every square: Square {
    every floss: Floss {
      any picture in pictures {
        (picture.get(square) == floss) == (charted.get(square) == floss)
      }
    }
  }

  :none_forced
}

spec fn all_fit(pictures: [Picture], evidence: Evidence) -> Bool {
  every picture in pictures { could_be(picture, evidence) }
}

// Points out the likeliest cross that isn't charted and isn't forced.
pub fn likely_hint(evidence: Evidence, charted: Picture) -> Hint {
  // A forced cross is never passed off as a guess, nor a guess as anything more.
  claim result is :likely(_) | :none_likely | :too_tangled
  claim if result is :likely(guess) {
    evidence.fits(guess.rival) and guess.rival.get(guess.square) != guess.floss
  }

  // Nor is a cross that can't be there ever called likely.
  claim if result is :likely(guess) {
    guess.votes * 2 > guess.out_of and any picture: Picture {
      could_be(picture, evidence) and picture.get(guess.square) == guess.floss
    }
  }

  claim is_news(result, charted)

  // A player whose chart fits is never shown another, since their own will do as the rival.
  claim if result is :likely(guess) and evidence.fits(charted) { guess.rival == charted }

  var solver = Solver(evidence)
  pictures = solver.sample(sample_size)
  if pictures.is_empty() { return :too_tangled }
  for (square, floss) in uncharted_by_votes(pictures, charted) {
    votes = pictures.count(picture => picture.get(square) == floss)
    if votes * 2 <= pictures.size { break }
    prove any picture in pictures { picture.get(square) == floss }
    if solver.deduction.is_sure(square, floss) { continue }
    match solver.find_supposing(Supposition { square, floss, is_cross: false }) {
      :found(other) => {
        rival = if evidence.fits(charted) { charted } else { other }
        return :likely(Guess { square, floss, votes, out_of: pictures.size, rival })
      }
      :impossible => continue
      :gave_up => return :too_tangled
    }
  }

  :none_likely
}

// The crosses that these pictures have and the chart doesn't, with the commonest first.
fn uncharted_by_votes(pictures: [Picture], charted: Picture) -> List<(Square, Floss)> {
  claim every cross in result { charted.get(cross.0) != cross.1 }

  var votes = Map<(Square, Floss), Int>()
  for picture in pictures {
    invariant every cross, _ in votes { charted.get(cross.0) != cross.1 }

    for square, floss in picture {
      if charted.get(square) != floss { votes.get_or_insert((square, floss), 0) += 1 }
    }
  }

  votes.map((cross, count) => (cross, count)).sorted_by(entry => -entry.1).map(entry => entry.0)
}
