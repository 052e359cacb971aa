import ./cloth { all_squares }
import ./evidence { observe }
import ./helpers {
  SmallTrial, all_that_fit, at, busy_evidence, crowded_evidence, frog, is_worth_listing, scattered,
  squares_at,
}
import ./patterns { read_pattern }
import ./samplers { samplers }

// Charts each forced cross that the hints give, until they have no more.
fn follow_forced(evidence: Evidence) -> Picture {
  var charted = Picture()
  while forced_hint(evidence, charted) is :forced(cross) { charted[cross.square] = cross.floss }
  charted
}

fn shared_by(pictures: [Picture]) -> Picture {
  var shared = copy pictures[0]
  shared.retain((square, floss) => pictures.all(picture => picture.get(square) == floss))
  shared
}

test "the forced hints give just the crosses that all the pictures that fit have" (
  trial: SmallTrial,
) {
  set_time_limit(120s)
  expect follow_forced(trial.evidence()) == shared_by(all_that_fit(trial.evidence()))
}

test "a cross is called a mistake just when no picture that fits has it" (trial: SmallTrial) {
  set_time_limit(120s)
  evidence = trial.evidence()
  pictures = all_that_fit(evidence)
  forced = follow_forced(evidence)
  floss = evidence.skeins[0].floss
  for square in all_squares(4).filter(square => not forced.has(square)) {
    var charted = copy forced
    charted[square] = floss
    is_called = forced_hint(evidence, charted) is :mistaken(cross) and cross.square == square
    expect is_called == pictures.all(picture => picture.get(square) != floss)
  }
}

test "a likely cross is in some of the pictures that fit, but not all" (trial: SmallTrial) {
  set_time_limit(120s)
  if likely_hint(trial.evidence(), Picture()) is :likely(guess) {
    pictures = all_that_fit(trial.evidence())
    expect 0 < pictures.count(picture => picture.get(guess.square) == guess.floss) < pictures.size
    expect guess.votes * 2 > guess.out_of
  }
}

test "a cross can be forced by a strand that isn't there" {
  // The last cross might be at A5, E4 or E5, but the way from B4 to column E leads past a window.
  evidence = observe(read_pattern("..... r.... ..... .r... r...."), 5, :ada, squares_at("E1 C4"))
  expect forced_hint(evidence, read_pattern("..... ..... ..... .r... ....."))
    == :forced(Certainty { square: at("A5"), floss: :madder })
}

test "with every cross forced, none is called likely" {
  evidence = observe(read_pattern("rr. .r. ..."), 3, :ada, [at("B2")])
  expect likely_hint(evidence, Picture()) == :none_likely
}

test "on the real samplers, forced hints are always right, and likely ones mostly are" {
  set_time_limit(120s)
  var right = 0, asked = 0
  for sampler in samplers {
    (evidence, picture) = (sampler.evidence([]), sampler.picture())
    var charted = follow_forced(evidence)
    expect charted.all((square, floss) => picture.get(square) == floss)
    for _ in 0..5 {
      :likely(guess) = likely_hint(evidence, charted) else break
      charted[guess.square] = guess.floss
      asked += 1
      if picture.get(guess.square) == guess.floss { right += 1 }
    }
  }

  expect asked >= 50 and right * 3 >= asked * 2
}

test "a count's hint says which of its squares are taken" {
  evidence = observe(read_pattern("rbrr. ..... ..... ..... .rb.."), 5, :ada, [at("C3")])
  hint = forced_hint(evidence, read_pattern(".b.r. ..... ..... ..... .rb.."))
  expect hint is :forced(cross) and cross.square == at("A1") and cross.excluded == [at("B1")]
}

test "with three colors and many windows, the hints still agree with brute force" {
  set_time_limit(120s)
  var searched_crosses = 0, searched_mistakes = 0
  for seed in List.filled_by(120, i => i).filter(seed => is_worth_listing(busy_evidence(seed))) {
    evidence = busy_evidence(seed)
    (pictures, forced) = (all_that_fit(evidence), follow_forced(evidence))
    expect forced == shared_by(pictures)
    searched_crosses += forced.size - deduce(clues_of(evidence)).crosses.size

    floss = evidence.skeins[seed % 3].floss
    for square in all_squares(6).filter(square => not forced.has(square)) {
      var charted = copy forced
      charted[square] = floss
      hint = forced_hint(evidence, charted)
      is_called = hint is :mistaken(cross) and cross.square == square
      expect is_called == pictures.all(picture => picture.get(square) != floss)
      if hint is :mistaken(cross) and cross.clue is none { searched_mistakes += 1 }
    }

    if likely_hint(evidence, forced) is :likely(guess) {
      expect pictures.has(guess.rival)
      expect pictures.any(picture => picture.get(guess.square) == guess.floss)
    }
  }

  // The clues alone would have got most of that right, so make sure that the search was needed.
  expect searched_crosses > 0 and searched_mistakes > 0
}

// Whether each cross that the hints don't give has a picture that fits without it. A real sampler
// is too large for brute force, so the search proposes those, and they're checked by sewing them.
fn leaves_out_nothing(evidence: Evidence, picture: Picture, forced: Picture) -> Bool {
  var solver = Solver(evidence, seed: 2)
  var rivals = solver.sample(sample_size)
  for square, floss in picture {
    if forced.has(square) or rivals.any(rival => rival.get(square) != floss) { continue }
    supposition = Supposition { square, floss, is_cross: false }
    if solver.find_supposing(supposition) is :found(rival) { rivals.push(rival) }
  }

  expect rivals.all(rival => evidence.fits(rival))
  picture.all(
    (square, floss) => forced.has(square) or rivals.any(rival => rival.get(square) != floss)
  )
}

test "in real games with any number of tears, the hints miss no forced cross" {
  set_time_limit(120s)
  var games = 0
  for sampler in samplers {
    for tears in 1..=sampler.tears {
      for _ in 0..3 {
        games += 1
        evidence = sampler.evidence(scattered(sampler.size(), tears, games))
        (picture, forced) = (sampler.picture(), follow_forced(evidence))
        expect forced.all((square, floss) => picture.get(square) == floss)
        expect leaves_out_nothing(evidence, picture, forced)
      }
    }
  }

  expect games >= 150
}

test "careful tears can leave some of the frog unforced, and a likely cross is offered" {
  evidence = frog.evidence(squares_at("F7 C5 B2 H8 B8 H5"))
  forced = follow_forced(evidence)
  expect forced.size < frog.picture().size and leaves_out_nothing(evidence, frog.picture(), forced)
  expect likely_hint(evidence, forced) is :likely(_)
}

// In these, the colors crowd each other late on the route, so a search from its start is slow to
// see that there's no other way.
test "a cross is called forced even where that takes a long search" {
  (number, tears, name) = each((9, "F6", "C9"), (7, "D9 G7 A6", "E6"), (12, "I8 E8 E7", "G10"))
  evidence = samplers[number - 1].evidence(squares_at(tears))
  expect follow_forced(evidence).has(at(name))
}

test "where the search gives up, the hint says so, and doesn't say that nothing is forced" {
  set_time_limit(120s)
  expect forced_hint(crowded_evidence(), Picture()) == :too_tangled
}
