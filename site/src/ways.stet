// The ways in which one thread could have been sewn, if the other colors are left out of account.
// A position here is a square's index along the stitcher's route.
import ./cloth { Floss, Square }
import ./deduction { Deduction }
import ./evidence { Evidence, Skein }
import ./habits { Step, corner_of }
import ./windows { shows }

// How far a thread has got. `next` is the position just after its latest cross.
pub data Progress { sewn: Int = 0, next: Int = 0 }

// What's known of one color in one square.
data Place { is_allowed: Bool, is_required: Bool, number: Int? }

// An animal's crosses mostly touch, so a step to a neighboring square counts this many times over.
const neighbor_weight = 3.0

pub type Ways {
  pub readonly floss: Floss,
  total: Int,
  places: List<Place>,

  // The weight of a step from one position to a later one, which is 0 where it can't be taken.
  steps: List<List<F64>>,

  // The total weight of the ways to finish, by a Progress's `sewn` and then its `next`.
  endings: List<List<F64>> = [],
}

pub fn Ways.new(evidence: Evidence, deduction: Deduction, skein: Skein, squares: [Square]) -> Ways {
  numbers = evidence.numbers(skein.floss)
  places = squares.map(square => Place {
    is_allowed: deduction.allows(square, skein.floss),
    is_required: deduction.is_sure(square, skein.floss),
    number: numbers.get(square),
  })

  steps = List.filled_by(squares.size, from => List.filled_by(squares.size, to => {
    if to <= from or not places[from].is_allowed or not places[to].is_allowed { return 0.0 }
    is_pinned = places[from].number is not none and places[to].number is not none
    step_weight(evidence, squares[from], squares[to], is_pinned)
  }))

  var ways = Ways { floss: skein.floss, total: skein.crosses, places, steps }
  ways.count_endings()
  ways
}

// A strand that showed would have pinned both of its crosses, so any other has to stay hidden.
fn step_weight(evidence: Evidence, from: Square, to: Square, is_pinned: Bool) -> F64 {
  if not is_pinned and would_show(evidence, from, to) { return 0.0 }
  if (from.column - to.column).abs() + (from.row - to.row).abs() == 1 {
    neighbor_weight
  } else {
    1.0
  }
}

// Whether a window would show the thread being carried between a cross and the next one.
fn would_show(evidence: Evidence, first: Square, second: Square) -> Bool {
  stitcher = evidence.stitcher
  joins: List<(Step, Step)> = match stitcher.method {
    :one_by_one => [(:d, :a)]
    :out_and_home => [(:b, :a), (:c, :d)]
  }

  joins.any(((first_step, second_step)) => {
    from = first.hole(corner_of(stitcher, first_step))
    to = second.hole(corner_of(stitcher, second_step))
    evidence.windows.any(window => shows(window, from, to))
  })
}

// Keeps only the ways that have a cross at this position, or only those that don't.
pub fn Ways.insist(edit self, position: Int, is_cross: Bool) {
  if is_cross { @places[position].is_required = true } else { @places[position].is_allowed = false }
  @count_endings()
}

fn Ways.count_endings(edit self) {
  @endings = List.filled(@total + 1, List.filled(@places.size + 1, 0.0))
  for sewn in reverse 0..=@total {
    for next in 0..=@places.size {
      if next > 0 and not @places[next - 1].is_allowed { continue }
      @endings[sewn][next] = @weight_from(Progress { sewn, next }, next)
    }
  }
}

// The weight of the ways to finish that put the next cross at this position.
pub fn Ways.weight_at(self, progress: Progress, position: Int) -> F64 {
  place = @places[position]
  if progress.sewn == @total or not place.is_allowed { return 0.0 }
  if place.number is some(number) and number != progress.sewn + 1 { return 0.0 }
  step = if progress.next == 0 { 1.0 } else { @steps[progress.next - 1][position] }
  step * @endings[progress.sewn + 1][position + 1]
}

// The weight of the ways to finish that put no cross at this position.
pub fn Ways.weight_past(self, progress: Progress, position: Int) -> F64 {
  if @places[position].is_required { 0.0 } else { @weight_from(progress, position + 1) }
}

fn Ways.weight_from(self, progress: Progress, first: Int) -> F64 {
  var weight = 0.0
  for position in first..@places.size {
    weight += @weight_at(progress, position)
    if @places[position].is_required { return weight }
  }

  if progress.sewn == @total { 1.0 } else { weight }
}
