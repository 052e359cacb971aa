// Why a picture that fits is always one of a thread's ways.
part of ways

spec fn Ways.has_way(self, picture: Picture) -> Bool {
  is_way(picture, @floss, @squares, @total, @places, @steps)
}

// Whether the picture's own endings have some weight, once this many crosses are sewn.
spec fn Ways.is_counted(self, picture: Picture, least: Int) -> Bool {
  every progress: Progress {
    if progress.sewn >= least and progress.is_of(picture, @floss, @squares, progress.next) {
      entry(@endings, progress.sewn, progress.next) > 0.0
    }
  }
}

spec fn entry(rows: [List<Weight>], row: Int, column: Int) -> F64 {
  if 0 <= row < rows.size and 0 <= column < rows[row].size { rows[row][column] } else { 0.0 }
}

spec fn can_step(steps: [List<F64>], from: Int, to: Int) -> Bool {
  0 <= from < steps.size and 0 <= to < steps[from].size and steps[from][to] >= 1.0
}

spec fn is_way(
  picture: Picture,
  floss: Floss,
  squares: [Square],
  total: Int,
  places: [Place],
  steps: [List<F64>],
) -> Bool {
  places.size == squares.size
    and total == sewn_in(squares, picture, floss)
    and (every i, place in places {
      if has_cross(picture, floss, squares, i) {
        place.is_allowed
          and (place.number is none or place.number == sewn_in(squares[..i], picture, floss) + 1)
      } else {
        not place.is_required
      }
    })
    and (every to in 0..squares.size {
      every progress: Progress {
        if has_cross(picture, floss, squares, to)
            and progress.next > 0
            and progress.is_of(picture, floss, squares, to) {
          can_step(steps, progress.next - 1, to)
        }
      }
    })
}

spec fn are_places_of(
  places: [Place],
  picture: Picture,
  evidence: Evidence,
  floss: Floss,
  squares: [Square],
) -> Bool {
  places.size == squares.size and every i, place in places {
    (if has_cross(picture, floss, squares, i) { place.is_allowed } else { not place.is_required })
      and (place.number is not none)
        == backs.is_pinned(squares[i], floss, evidence.strands, evidence.stitcher)
      and (place.number is none
        or place.number == number_at(picture, floss, evidence.stitcher.route, squares[i]))
  }
}

spec fn are_steps_of(
  steps: [List<F64>],
  evidence: Evidence,
  squares: [Square],
  places: [Place],
) -> Bool {
  every to in 0..min(squares.size, places.size) {
    every from in 0..to {
      is_tagged = places[from].number is not none and places[to].number is not none
      is_hidden = not is_join_seen(squares[from], squares[to], evidence.stitcher, evidence.windows)
      if places[from].is_allowed and places[to].is_allowed and (is_tagged or is_hidden) {
        can_step(steps, from, to)
      }
    }
  }
}

proof fn what_fits_is_a_way(
  picture: Picture,
  evidence: Evidence,
  skein: Skein,
  squares: [Square],
  places: [Place],
  steps: [List<F64>],
) {
  require evidence.skeins.has(skein), evidence.stitcher.route.is_followed_by(squares)
  require every square: Square { squares.has(square) == square.is_within(evidence.size) }
  require evidence.agrees_with(picture)
  require are_places_of(places, picture, evidence, skein.floss, squares),
    are_steps_of(steps, evidence, squares, places)
  claim is_way(picture, skein.floss, squares, skein.crosses, places, steps)

  (floss, route) = (skein.floss, evidence.stitcher.route)
  counted_along(squares, picture, floss, route)
  prove every to in 0..squares.size {
    every progress: Progress {
      if has_cross(picture, floss, squares, to)
          and progress.next > 0
          and progress.is_of(picture, floss, squares, to) {
        can_step(steps, progress.next - 1, to)
      }
    }
  } by {
    prove sewn_in(squares[progress.next..to], picture, floss) == 0

    // So if their join could be seen, both would be pinned.
    prove are_consecutive(squares[progress.next - 1], squares[to], picture, floss, route)
  }
}
