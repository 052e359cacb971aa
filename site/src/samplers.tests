import ./cloth { all_squares }
import ./clues { clues_of }
import ./deduction { deduce }
import ./windows { touches }

// A careful player, who can't see the picture, tears wherever the most squares are still in doubt.
// This returns how many tears it takes before every cross is forced.
fn tears_needed(sampler: Sampler) -> Int {
  var torn = List<Square>()
  loop {
    evidence = sampler.evidence(torn)
    deduction = deduce(clues_of(evidence))
    if deduction.crosses.size == sampler.picture().size { return torn.size }
    squares = all_squares(evidence.size)
    doubtful = squares.filter(
      square => not deduction.crosses.has(square)
        and evidence.skeins.any(skein => deduction.allows(square, skein.floss))
    )
    best = squares.max_by(window => doubtful.count(square => touches(window, square)))
    torn.push(best else panic("the cloth has squares"))
  }
}

test "every pattern is square, and has only letters that stand for colors" {
  for sampler in samplers {
    expect sampler.pattern.lines().all(line => line.size == sampler.size())
    expect sampler.picture().size == sampler.pattern.bytes.count(letter => letter is 'a'..='z')
    expect sampler.old_tear.is_within(sampler.size())
  }
}

test "no sampler needs a guess, if its tears are spent with care" {
  for sampler in samplers { expect tears_needed(sampler) <= sampler.tears }
}

test "a sampler's picture is its pattern turned left to right" {
  beak = Square { column: 5, row: 1 }
  expect samplers[0].picture().get(beak) == :rust
}
