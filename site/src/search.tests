import ./cloth { all_squares }
import ./helpers { SmallTrial, Trial, all_that_fit }
import ./solver { Solver }

test "a supposition is impossible just when no picture that fits has it" (
  trial: SmallTrial,
  is_cross: Bool,
) {
  set_time_limit(120s)
  evidence = trial.evidence()
  (search, pictures) = (Solver(evidence).search, all_that_fit(evidence))
  var rng = random.new(1)
  for skein in evidence.skeins {
    floss = skein.floss
    for square in all_squares(4) {
      match search.find_supposing(Supposition { square, floss, is_cross }, edit rng) {
        :found(picture) =>
          expect pictures.has(picture) and (picture.get(square) == floss) == is_cross
        :impossible => expect pictures.all(picture => (picture.get(square) == floss) != is_cross)
        :gave_up => panic("gave up on a small sampler")
      }
    }
  }
}

test "what's true of the sampler is never called impossible" (trial: Trial) {
  set_time_limit(120s)
  search = Solver(trial.evidence()).search
  var rng = random.new(1)
  for square, floss in trial.picture() {
    if (square.row + square.column) % 5 != 0 { continue }
    expect search.find_supposing(Supposition { square, floss, is_cross: true }, edit rng)
      != :impossible
  }
}
