import ./cloth { all_squares }
import ./helpers { SmallTrial, Trial, all_that_fit, at }
import ./hints { forced_hint }

test "a guess gives its odds" {
  guess = Guess { square: at("B3"), floss: :woad, votes: 27, out_of: 40, rival: Picture() }
  expect headline(:likely(guess)) == "Only likely: B3 may be blue."
  expect reason(:likely(guess), :ada, 0).starts_with("It's in 27 of 40 trial charts")
}

test "colors are listed as in a sentence" {
  expect colors([:rust]) == "orange" and colors([:weld, :rust]) == "gold and orange"
  expect colors([:rust, :weld, :woad, :soot]) == "orange, gold, blue and black"
}

test "a search that gave up doesn't tell the player to guess" {
  expect headline(:too_tangled) == "This is too tangled to tell."
  expect reason(:too_tangled, :ada, 0).starts_with("Some cross may still be forced.")
}

test "a verdict that's too tangled says so, and is a reason not to turn the frame" {
  expect verdict(:too_tangled) == "This is too tangled to tell whether another chart fits."
  expect risk(:too_tangled) == "{verdict(:too_tangled)} So your chart may be wrong."
}

// Most of the pictures that fit aren't the real one, so the hint mustn't call them right.
test "any chart that fits is said to, and no chart that's a cross short" (trial: SmallTrial) {
  set_time_limit(120s)
  evidence = trial.evidence()
  pictures = all_that_fit(evidence)
  for picture in pictures[..min(pictures.size, 5)] {
    hint = forced_hint(evidence, picture)
    expect headline(hint) == "No other forced cross was found."
    expect reason(hint, trial.stitcher, 0) == "Your chart fits all the thread that you can see."
    var short = copy picture
    _ = short.swap_remove(picture.keys()[0])
    expect not reason(forced_hint(evidence, short), trial.stitcher, 0).contains("chart fits")
  }
}

test "from a chart that's all one color, the hints can put each step into words" (trial: Trial) {
  set_time_limit(120s)
  evidence = trial.evidence()
  [skein, ..] = evidence.skeins else return
  var charted = Map.of(all_squares(6), square => (square, skein.floss))
  loop {
    hint = forced_hint(evidence, charted)
    expect reason(hint, trial.stitcher, 0).ends_with(".")
    match hint {
      :forced(cross) => charted[cross.square] = cross.floss
      :mistaken(cross) => _ = charted.swap_remove(cross.square)
      else => break
    }

    // No hint takes the chart further from the truth.
    if hint is :forced(cross) { expect trial.picture().get(cross.square) == cross.floss }
    if hint is :mistaken(cross) { expect trial.picture().get(cross.square) != cross.floss }
  }
}
