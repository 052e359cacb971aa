import ./cloth { all_squares }
import ./evidence { observe }
import ./helpers { SmallTrial, all_that_fit, at }
import ./patterns { read_pattern }
import ./samplers { samplers }

// Charts each forced cross that the hints give, until they have no more.
fn follow_forced(evidence: Evidence) -> Picture {
  var charted = Picture()
  while forced_hint(evidence, charted) is :forced(cross) { charted[cross.square] = cross.floss }
  charted
}

test "the forced hints give just the crosses that all the pictures that fit have" (
  trial: SmallTrial,
) {
  set_time_limit(120s)
  pictures = all_that_fit(trial.evidence())
  var shared = copy pictures[0]
  shared.retain((square, floss) => pictures.all(picture => picture.get(square) == floss))
  expect follow_forced(trial.evidence()) == shared
}

test "a cross is called a mistake just when no picture that fits has it" (trial: SmallTrial) {
  set_time_limit(120s)
  evidence = trial.evidence()
  pictures = all_that_fit(evidence)
  forced = follow_forced(evidence)
  floss = evidence.skeins[0].floss
  for square in all_squares(4).filter(square => not forced.has(square)) {
    var charted = copy forced
    charted[square] = floss
    is_called = forced_hint(evidence, charted) is :mistaken(cross) and cross.square == square
    expect is_called == pictures.all(picture => picture.get(square) != floss)
  }
}

test "a likely cross is in some of the pictures that fit, but not all" (trial: SmallTrial) {
  set_time_limit(120s)
  if likely_hint(trial.evidence(), Picture()) is :likely(guess) {
    pictures = all_that_fit(trial.evidence())
    expect 0 < pictures.count(picture => picture.get(guess.square) == guess.floss) < pictures.size
    expect guess.votes * 2 > guess.out_of
  }
}

test "a cross can be forced by a strand that isn't there" {
  // The last cross might be at A5, E4 or E5, but the way from B4 to column E leads past a window.
  evidence = observe(read_pattern("..... r.... ..... .r... r...."), 5, :ada, [at("E1"), at("C4")])
  expect forced_hint(evidence, read_pattern("..... ..... ..... .r... ....."))
    == :forced(Certainty { square: at("A5"), floss: :madder })
}

test "with every cross forced, none is called likely" {
  evidence = observe(read_pattern("rr. .r. ..."), 3, :ada, [at("B2")])
  expect likely_hint(evidence, Picture()) == :none_likely
}

test "on the real samplers, forced hints are always right, and likely ones mostly are" {
  set_time_limit(120s)
  var right = 0, asked = 0
  for sampler in samplers {
    (evidence, picture) = (sampler.evidence([]), sampler.picture())
    var charted = follow_forced(evidence)
    expect charted.all((square, floss) => picture.get(square) == floss)
    for _ in 0..5 {
      :likely(guess) = likely_hint(evidence, charted) else break
      charted[guess.square] = guess.floss
      asked += 1
      if picture.get(guess.square) == guess.floss { right += 1 }
    }
  }

  expect asked >= 50 and right * 3 >= asked * 2
}

test "a count's hint says which of its squares are taken" {
  evidence = observe(read_pattern("rbrr. ..... ..... ..... .rb.."), 5, :ada, [at("C3")])
  hint = forced_hint(evidence, read_pattern(".b.r. ..... ..... ..... .rb.."))
  expect hint is :forced(cross) and cross.square == at("A1") and cross.excluded == [at("B1")]
}
