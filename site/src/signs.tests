import ./clues { clues_of }
import ./deduction { deduce }
import ./doubt { judge }
import ./helpers {
  SmallTrial, all_that_fit, busy_evidence, crowded, crowded_evidence, duckling, is_worth_listing,
  lame_duckling, scattered, squares_at,
}
import ./samplers { samplers }
import ./thread { crosses_of }

fn done_colors(evidence: Evidence, charted: Picture, placings: Placings) -> List<Floss> {
  evidence.skeins.map(skein => skein.floss).filter(floss => is_done(floss, charted, placings, none))
}

fn done_labels(evidence: Evidence, charted: Picture) -> Text {
  done_colors(evidence, charted, place_colors(evidence)).map(floss => floss.label).join(" ")
}

// The ticks as the rules give them, from a list of every picture that fits.
fn slow_done_colors(evidence: Evidence, charted: Picture, pictures: [Picture]) -> List<Floss> {
  evidence.skeins
    .map(skein => skein.floss)
    .filter(
      floss => pictures.all(
        picture => crosses_of(picture, floss, :rows) == crosses_of(charted, floss, :rows)
      )
    )
}

// Tries some charts that fit, each as it is and with a stray mark.
fn compare_with_brute_force(evidence: Evidence) {
  (pictures, placings) = (all_that_fit(evidence), place_colors(evidence))
  for i, picture in pictures[..min(pictures.size, 4)] {
    var stray = copy picture
    stray[scattered(evidence.size, 1, i)[0]] = evidence.skeins[i % evidence.skeins.size].floss
    for charted in [picture, stray] {
      expect done_colors(evidence, charted, placings)
        == slow_done_colors(evidence, charted, pictures)
    }
  }
}

test "the ticks agree with brute force" (trial: SmallTrial) {
  set_time_limit(120s)
  compare_with_brute_force(trial.evidence())
}

test "with three colors and many windows, the ticks still agree with brute force" {
  set_time_limit(120s)
  var placings = List<Placing>()
  for evidence in List.filled_by(120, seed => busy_evidence(seed)).filter(is_worth_listing) {
    compare_with_brute_force(evidence)
    placings.append(place_colors(evidence).values())
  }

  expect placings.has(:open) and placings.any(placing => placing is :settled(_))
}

test "the true duckling and the lame one get the same ticks, until a window tells them apart" {
  (torn, if_true, if_lame) =
    each(("B4", "", ""), ("B4 C4 E4", "gold", "gold"), ("B4 D6", "gold orange", "gold"))
  evidence = duckling.evidence(squares_at(torn))
  expect done_labels(evidence, duckling.picture()) == if_true
  expect done_labels(evidence, lame_duckling) == if_lame
}

test "a color is done even where it takes a search to settle it" {
  evidence = duckling.evidence(squares_at("C2 E5 C3 F6"))
  expect deduce(clues_of(evidence)).crosses.size < 19
  expect done_labels(evidence, duckling.picture()) == "gold orange"
}

test "in real games, a true color is done just when none of its crosses is in doubt" {
  set_time_limit(120s)
  sampler = each(samplers)
  for tears in [2, sampler.tears, sampler.tears + 3] {
    evidence = sampler.evidence(scattered(sampler.size(), tears, sampler.year + tears))
    (picture, placings, verdict) = (sampler.picture(), place_colors(evidence), judge(evidence))
    expect verdict != :too_tangled and not placings.values().has(:too_tangled)
    doubtful: List<Square> = if verdict is :in_doubt(squares) { squares } else { [] }
    for skein in evidence.skeins {
      expect is_done(skein.floss, picture, placings, none)
        == doubtful.all(square => picture.get(square) != skein.floss)
    }
  }
}

test "where the search gives up, no color is done unless the verdict says so" {
  set_time_limit(120s)
  placings = place_colors(crowded_evidence())
  expect placings.get(:madder) == :too_tangled
  expect not is_done(:madder, crowded, placings, :too_tangled)
  expect is_done(:madder, crowded, placings, :only_chart)
}
