import ./clues { clues_of }
import ./evidence { observe }
import ./helpers { Trial, at }
import ./patterns { read_pattern }

fn deduced(pattern: Str, window: Str) -> Deduction {
  deduce(clues_of(observe(read_pattern(pattern), 5, :ada, [at(window)])))
}

fn names(deduction: Deduction) -> Text {
  deduction.crosses.keys().map(square => square.name()).sorted().join(" ")
}

test "a stretch with no room to spare is full" {
  expect names(deduced("rrrr. ..... ..... ..... .r.rr", "C3")) == "A1 B1 B5 C1 D1"
}

test "nothing lies between two crosses that a strand joins" {
  deduction = deduced("rrrr. ..... ..... ..... .r.rr", "C3")
  expect not deduction.allows(at("A3"), :madder)
  expect deduction.allows(at("C5"), :madder) and not deduction.is_sure(at("C5"), :madder)
}

test "one color's crosses can leave just enough room for another's" {
  expect names(deduced("rbrr. ..... ..... ..... .rb..", "C3")) == "A1 B1 B5 C1 C5 D1"
}

test "what's deduced is so" (trial: Trial) {
  picture = trial.picture()
  deduction = deduce(clues_of(trial.evidence()))
  for square, clue in deduction.crosses { expect picture.get(square) == clue.floss }
  for square, floss in picture { expect deduction.allows(square, floss) }
}
