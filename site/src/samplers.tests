import ./cloth { all_squares }
import ./clues { clues_of }
import ./deduction { deduce }
import ./game { Game, marked }
import ./helpers { at, duckling, squares_at, touches }

// A careful player, who can't see the picture, tears wherever the most squares are still in doubt.
// This returns how many tears it takes before every cross is forced. It breaks ties in just one
// way, and another way may take more.
fn tears_needed(sampler: Sampler) -> Int {
  var torn = List<Square>()
  loop {
    evidence = sampler.evidence(torn)
    deduction = deduce(clues_of(evidence))
    if deduction.crosses.size == sampler.picture().size { return torn.size }
    squares = all_squares(evidence.size)
    doubtful = squares.filter(
      square => not deduction.crosses.has(square)
        and evidence.skeins.any(skein => deduction.allows(square, skein.floss))
    )
    best = squares.max_by(window => doubtful.count(square => touches(window, square)))
    torn.push(best else panic("the cloth has squares"))
  }
}

test "every pattern is square, and has only letters that stand for colors" {
  for sampler in samplers {
    expect sampler.pattern.lines().all(line => line.size == sampler.size())
    expect sampler.picture().size == sampler.pattern.bytes.count(letter => letter is 'a'..='z')
    expect sampler.old_tear.is_within(sampler.size())
  }
}

test "no two samplers share a saved game, or a place on the wall" {
  expect Set.of(samplers.map(sampler => sampler.saved_name())).size == samplers.size
  expect Set.of(samplers.map(sampler => sampler.year)).size == samplers.size
}

test "one careful player's tears force every cross of every sampler, within its allowance" {
  for sampler in samplers { expect tears_needed(sampler) <= sampler.tears }
}

// These were found by a search that could see the pictures.
table best_tears(animal: Str) -> Str {
  "duckling" => "B4 D6"
  "cat"      => "D6 B5"
  "rabbit"   => "F2 G3 B7 A5"
  "goldfish" => "H1 B4 F2"
  "snail"    => "B4 F9 B8 H4"
  "whale"    => "H5 B4 G5 D3"
  "hen"      => "I1 G4 G6 D8"
  "frog"     => "B5 A7 H9 F5 C1"
  "owl"      => "G9 C3 C8 H2 D7"
  "crab"     => "G5 H7 C2"
  "squirrel" => "I9 D6 F8 B2 C3"
  "fox"      => "I6 G9 B2 D7 B5"
  else       => ""
}

test "every sampler's three stars can be earned by charting only what's forced" {
  sampler = each(samplers)
  var game = Game()
  for square in squares_at(best_tears(sampler.animal)) { game.tear(sampler, square) }
  for square, clue in deduce(clues_of(sampler.evidence(game.torn))).crosses {
    game.set_chart(marked(game.chart, [square], :cross(clue.floss)))
  }

  game.turn()
  expect game.stars(sampler) == [:true_chart, :unaided, :sparing]
}

test "a sampler's picture is its pattern turned left to right" {
  beak = at("F2")
  expect duckling.picture().get(beak) == :rust
}
