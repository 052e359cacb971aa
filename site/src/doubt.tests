import random
import ./evidence { observe }
import ./game { Game, wrong_squares }
import ./helpers {
  SmallTrial, all_that_fit, busy_evidence, chart_of, crowded_evidence, duckling, fox,
  is_worth_listing, scattered, squares_at,
}
import ./patterns { read_pattern }
import ./samplers { samplers }

// The verdict as the rules give it, from a list of every picture that fits.
fn slow_verdict(evidence: Evidence) -> Verdict {
  pictures = all_that_fit(evidence)
  if pictures.size == 1 { return :only_chart }
  :in_doubt(
    all_squares(evidence.size)
      .filter(square => Set.of(pictures.map(picture => picture.get(square))).size > 1)
  )
}

test "the verdict agrees with brute force" (trial: SmallTrial) {
  set_time_limit(120s)
  expect judge(trial.evidence()) == slow_verdict(trial.evidence())
}

test "with three colors and many windows, the verdict still agrees with brute force" {
  set_time_limit(120s)
  var only_charts = 0, doubts = 0
  for evidence in List.filled_by(120, seed => busy_evidence(seed)).filter(is_worth_listing) {
    verdict = judge(evidence)
    expect verdict == slow_verdict(evidence)
    if verdict == :only_chart { only_charts += 1 } else { doubts += 1 }
  }

  expect only_charts > 0 and doubts > 0
}

test "real games have just these squares in doubt" {
  (number, torn, doubtful) = each(
    (1, "B4", "E5 F5 A6 B6 D6 E6 F6"),
    (1, "B4 C4 E4", "D6 E6 F6"),
    (1, "B2 C2 E2", "B4 C4 D4 E4 F4 A5 B5 C5 D5 E5 F5 A6 B6 D6 E6 F6"),
    (1, "B2 C2 E2 B5", "E5 F5 E6 F6"),

    // The owl's last five have a cross in every picture that fits, and only its color is in doubt.
    (9, "H2 E6 D5 G7 C7", "A1 C1 D1 E1 F1 A2 A3 B3 E9 F9 G9 H9 I9"),
    (12, "B5 H5 E8 H8", "J1 I2 B8 A9 J9 H10 I10 J10"),
  )
  expect judge(samplers[number - 1].evidence(squares_at(torn))) == :in_doubt(squares_at(doubtful))
}

test "enough windows leave only one duckling" {
  torn = each("B4 D6", "B4 D6 A1", "B4 C4 E4 F6", "B2 C2 E2 B5 E5")
  expect judge(duckling.evidence(squares_at(torn))) == :only_chart
}

test "the fox's old tear leaves most of it in doubt" {
  expect judge(fox.evidence([])) is :in_doubt(squares) and squares.size == 82
}

test "a cloth that's all windows has only one chart" {
  expect judge(observe(read_pattern("r. .b"), 2, :ada, all_squares(2))) == :only_chart
}

test "in real games with scattered tears, the search never gives up" {
  set_time_limit(120s)
  sampler = each(samplers)
  for tears in 0..=sampler.tears {
    torn = scattered(sampler.size(), tears, sampler.year + tears)
    expect judge(sampler.evidence(torn)) != :too_tangled
  }
}

// This player charts whichever picture that fits is found first, and tears where they're allowed.
test "however the tears are scattered, earned ones lead to the true chart" {
  set_time_limit(120s)
  (sampler, seed) = (each(samplers), each(0..4))
  var game = Game(), rng = random.new(seed)
  for square in scattered(sampler.size(), sampler.tears + 1, seed) { game.tear(sampler, square) }
  loop {
    evidence = sampler.evidence(game.torn)
    verdict = judge(evidence)
    :found(charted) = Solver(evidence).search.find(edit rng) else panic("no chart was found")
    game.set_chart(chart_of(charted))
    if verdict == :only_chart { break }

    // Wherever the chart is wrong, the player has been warned.
    allowed = all_squares(evidence.size).filter(it => game.can_tear(sampler, it, verdict: verdict))
    expect wrong_squares(charted, sampler.picture(), evidence.size).all(it => allowed.has(it))
    game.tear(sampler, allowed[rng.below(allowed.size)], verdict: verdict)
  }

  game.turn()
  expect game.stars(sampler) == [:true_chart, :unaided]
}

test "where the search gives up, no square is called settled or in doubt" {
  set_time_limit(120s)
  expect judge(crowded_evidence()) == :too_tangled
}
