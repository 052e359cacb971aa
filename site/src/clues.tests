import ./evidence { observe }
import ./helpers { Trial, at }
import ./patterns { read_pattern }

test "every clue is true of the sampler that it was read from" (trial: Trial) {
  picture = trial.picture()
  for clue in clues_of(trial.evidence()) { expect clue.holds(picture) }
}

test "a long strand parts the route into three stretches" {
  evidence = observe(read_pattern("r..r. ..... ..... ..... .r.rr"), 5, :ada, [at("C3")])
  stretches = clues_of(evidence).filter(clue => clue.source is :counted(_))
  expect stretches.map(clue => (clue.squares[0].name(), clue.squares.size, clue.count))
    == [("A1", 3, 1), ("E1", 17, 0), ("C5", 3, 2)]
}
