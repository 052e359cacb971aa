import random
import ./cloth { all_squares }
import ./evidence { observe }
import ./helpers { one_color_of, scattered, squares_at }
import ./samplers { samplers }
import ./wording { guidance }

// All that can be seen of one color of a picture, if it were sewn by itself.
fn seen_alone(picture: Picture, floss: Floss, evidence: Evidence) -> Evidence {
  observe(one_color_of(picture, floss), evidence.size, evidence.stitcher, evidence.windows)
}

// A picture with a few pairs of squares swapped, and perhaps a cross added, so no color is short.
fn jumbled(take picture: Picture, size: Int, edit rng: random.Rng) -> Picture {
  squares = all_squares(size)
  for _ in 0..=rng.below(2) {
    (one, other) = (picture.keys()[rng.below(picture.size)], squares[rng.below(squares.size)])
    floss = picture.swap_remove(one) else panic("that square has a cross")
    if picture.get(other) is some(displaced) { picture[one] = displaced }
    picture[other] = floss
  }

  spare = squares[rng.below(squares.size)]
  if rng.below(3) == 0 and not picture.has(spare) {
    picture[spare] = picture.values()[rng.below(picture.size)]
  }

  picture
}

test "with crosses enough, the advice names just the colors that don't fit, and counts the tags" {
  set_time_limit(120s)
  sampler = each(samplers)
  (truth, size) = (sampler.picture(), sampler.size())
  var rng = random.new(sampler.year)
  for seed in 0..25 {
    evidence = sampler.evidence(scattered(size, seed % 5, seed))
    charted = jumbled(truth, size, edit rng)
    if evidence.fits(charted) { continue }
    words = guidance(next_step(evidence, charted, seed % 2), evidence.stitcher)
    expect words.contains("doesn't fit")
    named = words.replace(",", " ").replace(".", " ")
    misfits = Floss.all.filter(
      floss => seen_alone(charted, floss, evidence) != seen_alone(truth, floss, evidence)
    )
    expect Floss.all.filter(floss => named.contains(" {floss.label} ")) == misfits
    expect not misfits.is_empty()

    tagged = Set.of(evidence.pins().map(pin => pin.square))
    waiting = truth.count((square, floss) => tagged.has(square) and charted.get(square) != floss)
    expect words.contains("left to chart") == (waiting > 0)
    if waiting > 0 { expect words.contains(" {waiting} tagged cross") }
  }
}

test "where the page can't tell and tears are left, the advice is to try any square" {
  expect guidance(last_step(:too_tangled, 1), :ada)
    == "Your chart fits all the thread that you can see. Another window may make it plain."
}

test "a tear in hand is kept to the squares in doubt only if it was earned by them" {
  in_doubt = Verdict.in_doubt(squares_at("D6 E6"))
  expect aiming(in_doubt, 0) == :aim_tear(:in_doubt)
  expect [aiming(in_doubt, 1), aiming(:too_tangled, 0), aiming(none, 1)].all(
    given => given == :aim_tear(:anywhere)
  )
}
