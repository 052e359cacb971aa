// The ways in which one thread could have been sewn, if the other colors are left out of account.
// A position here is a square's index along the stitcher's route.
import ./backs { is_carry_seen, is_join_seen }
import ./cloth { Floss, Picture, Square }
import ./deduction { Deduction, is_true_of }
import ./evidence { Evidence, Skein }
import ./habits { Step, corner_of }
import ./numbering { are_consecutive, counted_along, number_at, sewn_in }
import ./windows { shows }

part proofs/ways

// How far a thread has got. `next` is the position just after its latest cross.
pub data Progress { sewn: Int = 0, next: Int = 0 }

pub fn Progress.with_cross(self, position: Int) -> Progress {
  Progress { sewn: @sewn + 1, next: position + 1 }
}

// What's known of one color in one square.
data Place { is_allowed: Bool, is_required: Bool, number: Int? }

// An animal's crosses mostly touch, so a step to a neighboring square counts this many times over.
const neighbor_weight = 3.0

pub type Weight = F64 where it >= 0.0

pub type Ways {
  pub readonly floss: Floss,
  pub readonly squares: ProofOnly<List<Square>>,
  total: Int,
  places: List<Place>,

  // The weight of a step from one position to a later one, which is 0 where it can't be taken.
  steps: List<List<F64>>,

  // The total weight of the ways to finish, by a Progress's `sewn` and then its `next`.
  endings: List<List<Weight>> = [],
}

pub fn Ways.new(evidence: Evidence, deduction: Deduction, skein: Skein, squares: [Square]) -> Ways {
  proved require evidence.skeins.has(skein), evidence.stitcher.route.is_followed_by(squares)
  proved require every square: Square { squares.has(square) == square.is_within(evidence.size) }
  claim result.floss == skein.floss and result.squares == squares

  // No picture that fits is left out.
  claim every picture: Picture {
    if evidence.agrees_with(picture) and is_true_of(deduction, picture) { result.admits(picture) }
  }

  places = places_of(evidence, deduction, skein.floss, squares)
  steps = steps_between(evidence, squares, places)
  prove every picture: Picture {
    if evidence.agrees_with(picture) and is_true_of(deduction, picture) {
      is_way(picture, skein.floss, squares, skein.crosses, places, steps)
    }
  } by {
    what_fits_is_a_way(picture, evidence, skein, squares, places, steps)
  }

  var ways = Ways {
    floss: skein.floss,
    squares: proof_only(squares),
    total: skein.crosses,
    places,
    steps,
  }

  ways.count_endings()
  ways
}

fn places_of(
  evidence: Evidence,
  deduction: Deduction,
  floss: Floss,
  squares: [Square],
) -> List<Place> {
  claim every picture: Picture {
    if evidence.agrees_with(picture) and is_true_of(deduction, picture) {
      are_places_of(result, picture, evidence, floss, squares)
    }
  }

  numbers = evidence.numbers(floss)
  squares.map(square => Place {
    is_allowed: deduction.allows(square, floss),
    is_required: deduction.is_sure(square, floss),
    number: numbers.get(square),
  })
}

fn steps_between(evidence: Evidence, squares: [Square], places: [Place]) -> List<List<F64>> {
  claim are_steps_of(result, evidence, squares, places)

  List.filled_by(squares.size, from => List.filled_by(squares.size, to => {
    if to <= from or not places[from].is_allowed or not places[to].is_allowed { return 0.0 }
    is_pinned = places[from].number is not none and places[to].number is not none
    step_weight(evidence, squares[from], squares[to], is_pinned)
  }))
}

// A strand that showed would have pinned both of its crosses, so any other has to stay hidden.
fn step_weight(evidence: Evidence, from: Square, to: Square, is_pinned: Bool) -> F64 {
  claim if is_pinned or not is_join_seen(from, to, evidence.stitcher, evidence.windows) {
    result >= 1.0
  }

  if not is_pinned and shows_join(evidence, from, to) { return 0.0 }
  if (from.column - to.column).abs() + (from.row - to.row).abs() == 1 {
    neighbor_weight
  } else {
    1.0
  }
}

// Whether a window would show the thread being carried between a cross and the next one.
fn shows_join(evidence: Evidence, first: Square, second: Square) -> Bool {
  claim result == is_join_seen(first, second, evidence.stitcher, evidence.windows)

  match evidence.stitcher.method {
    :one_by_one => shows_carry(evidence, first, :d, second, :a)
    :out_and_home =>
      shows_carry(evidence, first, :b, second, :a) or shows_carry(evidence, second, :d, first, :c)
  }
}

fn shows_carry(
  evidence: Evidence,
  from: Square,
  from_step: Step,
  to: Square,
  to_step: Step,
) -> Bool {
  claim result == is_carry_seen(from, from_step, to, to_step, evidence.stitcher, evidence.windows)

  start = from.hole(corner_of(evidence.stitcher, from_step))
  end = to.hole(corner_of(evidence.stitcher, to_step))
  evidence.windows.any(window => shows(window, start, end))
}

// Keeps only the ways that have a cross at this position, or only those that don't.
pub fn Ways.insist(edit self, position: Int, is_cross: Bool) {
  claim @floss == old @floss and @squares == old @squares
  claim every picture: Picture {
    if (old self).admits(picture) and has_cross(picture, @floss, @squares, position) == is_cross {
      @admits(picture)
    }
  }

  if is_cross { @places[position].is_required = true } else { @places[position].is_allowed = false }
  @count_endings()
}

fn Ways.count_endings(edit self) {
  claim identical(self, Ways { ..old self, endings: @endings })
  claim every picture: Picture {
    if @has_way(picture) { @is_counted(picture, 0) }
  }

  @endings = List.filled(@total + 1, List.filled(@places.size + 1, Weight(0.0)))
  for sewn in reverse 0..@total + 1 {
    invariant every picture: Picture {
      if @has_way(picture) { @is_counted(picture, sewn) }
    }

    for next in 0..@places.size + 1 {
      invariant every picture: Picture {
        every done in 0..next {
          if @has_way(picture)
              and Progress { sewn, next: done }.is_of(picture, @floss, @squares, done) {
            entry(@endings, sewn, done) > 0.0
          }
        }
      }

      if next > 0 and not @places[next - 1].is_allowed { continue }
      @endings[sewn][next] = @weight_from(Progress { sewn, next }, next)
    }
  }
}

// The weight of the ways to finish that put the next cross at this position.
pub fn Ways.weight_at(self, progress: Progress, position: Int) -> Weight {
  claim every picture: Picture {
    if @leads_on(picture, progress, position) and has_cross(picture, @floss, @squares, position) {
      result > 0.0
    }
  }

  place = @places[position]
  prove every picture: Picture {
    if progress.is_of(picture, @floss, @squares, position)
        and has_cross(picture, @floss, @squares, position) {
      progress.sewn < sewn_in(@squares, picture, @floss)
    }
  }

  if progress.sewn == @total or not place.is_allowed { return 0.0 }
  if place.number is some(number) and number != progress.sewn + 1 { return 0.0 }
  step = if progress.next == 0 { 1.0 } else { @steps[progress.next - 1][position] }
  after = progress.with_cross(position)
  step * @endings[after.sewn][after.next]
}

// The weight of the ways to finish that put no cross at this position.
pub fn Ways.weight_past(self, progress: Progress, position: Int) -> Weight {
  claim every picture: Picture {
    if @leads_on(picture, progress, position)
        and not has_cross(picture, @floss, @squares, position) {
      result > 0.0
    }
  }

  if @places[position].is_required { 0.0 } else { @weight_from(progress, position + 1) }
}

fn Ways.weight_from(self, progress: Progress, first: Int) -> Weight {
  claim every picture: Picture {
    if @leads_on(picture, progress, first) { result > 0.0 }
  }

  var weight: Weight = 0.0
  for position in first..@places.size {
    invariant every picture: Picture {
      if @leads_on(picture, progress, first) {
        weight > 0.0 or progress.is_of(picture, @floss, @squares, position)
      }
    }

    weight += @weight_at(progress, position)
    if @places[position].is_required { return weight }
  }

  if progress.sewn == @total { 1.0 } else { weight }
}

// The rest of this file is only for claims.

// Whether this color's part of a picture is one of the ways, and has some weight all along it.
pub spec fn Ways.admits(self, picture: Picture) -> Bool {
  @has_way(picture) and @is_counted(picture, 0)
}

// Whether a picture is one of the ways to go on from here.
pub spec fn Ways.leads_on(self, picture: Picture, progress: Progress, position: Int) -> Bool {
  @has_way(picture)
    and @is_counted(picture, progress.sewn + 1)
    and progress.is_of(picture, @floss, @squares, position)
}

pub spec fn has_cross(picture: Picture, floss: Floss, squares: [Square], position: Int) -> Bool {
  0 <= position < squares.size and picture.get(squares[position]) == floss
}

// Whether this is how far a picture's thread has got when the route comes to that position.
pub spec fn Progress.is_of(
  self,
  picture: Picture,
  floss: Floss,
  squares: [Square],
  position: Int,
) -> Bool {
  0 <= @next <= position <= squares.size
    and @sewn == sewn_in(squares[..position], picture, floss)
    and (@next == 0 or has_cross(picture, floss, squares, @next - 1))
    and every i in @next..position { not has_cross(picture, floss, squares, i) }
}
