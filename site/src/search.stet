// A search for whole pictures that fit the evidence. It goes along the route a square at a time,
// tries the likelier choices first, and backs up where two colors need the same square. If it gets
// stuck, it begins again with a case for each way to settle the square that stopped it.
import random { Rng }
import ./cloth { Floss, Picture, Square }
import ./deduction { Deduction, is_true_of }
import ./evidence { Evidence }
import ./ways { Progress, Ways, Weight, has_cross }

part proofs/search

// An attempt is stuck after this many dead ends.
const patience = 3000

// A search gives up after this many attempts, so that a hint can't hang the page.
const max_attempts = 100

// Each neighbor that has the same color makes a choice this many times as likely.
const likeness_weight = 2.5

pub type Outcome = found(Picture) | impossible | gave_up

// How one attempt ended. `furthest` is the last position on the route that it came to.
pub type Ending = found(Picture) | impossible | stuck(furthest: Int)

// Something to suppose about a square, to see whether any picture fits with it.
pub data Supposition { square: Square, floss: Floss, is_cross: Bool }

pub fn Supposition.holds(self, picture: Picture) -> Bool {
  (picture.get(@square) == @floss) == @is_cross
}

pub type Search {
  pub readonly evidence: Evidence,
  squares: List<Square>,
  threads: List<Ways>,
  sure: Picture,
}
  // The threads all go along the same squares.
  claim every ways in @threads { ways.squares == @squares }

pub fn Search.new(evidence: Evidence, deduction: Deduction) -> Search {
  claim result.evidence == evidence
  claim every picture: Picture {
    if evidence.agrees_with(picture) and is_true_of(deduction, picture) { result.admits(picture) }
  }

  squares = evidence.stitcher.route.squares(evidence.size)
  threads = evidence.skeins.map(skein => Ways(evidence, deduction, skein, squares))
  sure = Map.of(deduction.crosses.map((square, clue) => (square, clue.floss)), entry => entry)
  Search { evidence, squares, threads, sure }
}

// Looks for a picture that fits, by chance, and favors those whose colors lie in patches.
pub fn Search.attempt(self, edit rng: Rng) -> Ending {
  claim if result is :found(picture) { @evidence.fits(picture) }
  claim if result == :impossible {
    every picture: Picture { not @admits(picture) }
  }

  var attempt = Attempt { picture: @sure, progress: @threads.map(_ => Progress {}) }
  if not attempt.fill_from(0, self, edit rng) {
    return if attempt.dead_ends.size >= patience { :stuck(attempt.furthest) } else { :impossible }
  }

  if not @evidence.fits(attempt.picture) { panic("the search found a picture that doesn't fit") }
  :found(attempt.picture)
}

// The same, with as many attempts as it takes, up to the limit.
pub fn Search.find(self, edit rng: Rng) -> Outcome {
  claim if result is :found(picture) { @evidence.fits(picture) }
  claim if result == :impossible {
    every picture: Picture { not @admits(picture) }
  }

  // The cases take turns, so that a hopeless one can't hold up one that has a picture.
  var cases: List<Search> = [self]
  for _ in 0..max_attempts {
    invariant every case in cases { case.evidence == @evidence }
    invariant every picture: Picture {
      if @admits(picture) {
        any case in cases { case.admits(picture) }
      }
    }

    case = cases.remove(0)
    match case.attempt(edit rng) {
      :found(picture) => return :found(picture)
      :impossible => if cases.is_empty() { return :impossible }
      :stuck(furthest) => cases.append(case.options().map(choice => case.settled(furthest, choice)))
    }
  }

  :gave_up
}

pub fn Search.find_supposing(self, supposition: Supposition, edit rng: Rng) -> Outcome {
  claim if result is :found(picture) { @evidence.fits(picture) and supposition.holds(picture) }

  // Nothing is called impossible if it's so in some picture.
  claim if result == :impossible {
    every picture: Picture { not (@admits(picture) and supposition.holds(picture)) }
  }

  position = @squares.find(supposition.square) else panic("the square is off the cloth")
  thread = @threads.find_where(ways => ways.floss == supposition.floss)
    else panic("no thread has that color")
  var narrowed = copy self
  narrowed.threads[thread].insist(position, supposition.is_cross)
  outcome = narrowed.find(edit rng)
  if outcome is :found(picture) and not supposition.holds(picture) {
    panic("the search didn't keep to what it supposed")
  }

  outcome
}

// The threads that might sew a square, with none for leaving it bare.
fn Search.options(self) -> List<Int?> { [none] + List.filled_by(@threads.size, i => some(i)) }

// The same search, among only the pictures that make this choice at that position.
fn Search.settled(self, position: Int, choice: Int?) -> Search {
  claim result.evidence == @evidence
  claim every picture: Picture {
    if @admits(picture) and @choice_in(picture, position) == choice { result.admits(picture) }
  }

  var narrowed = copy self
  for i, edit ways in narrowed.threads { ways.insist(position, choice == i) }
  narrowed
}

// Whether a picture is among those that the search looks through.
pub spec fn Search.admits(self, picture: Picture) -> Bool {
  opaque

  @threads.all_distinct(ways => ways.floss) and every ways in @threads { ways.admits(picture) }
}

type Attempt {
  picture: Picture,
  progress: List<Progress>,
  dead_ends: Set<(Int, List<Progress>)> = Set(),
  furthest: Int = 0,
}

// Fills the squares from this position on. If it can't, it leaves the picture as it was.
fn Attempt.fill_from(edit self, position: Int, search: Search, edit rng: Rng) -> Bool {
  proved require search.are_dead(@dead_ends)
  claim result or @progress == old @progress
  claim result or @dead_ends.size >= old @dead_ends.size
  claim result or search.are_dead(@dead_ends)
  claim result or @dead_ends.size >= patience or search.is_dead(@progress, position)

  if position == search.squares.size { return true }
  if @dead_ends.size >= patience or @dead_ends.has((position, @progress)) { return false }

  square = search.squares[position]
  choices = @choices(position, search, edit rng)
  for tried, choice in choices {
    invariant @progress == old @progress and @dead_ends.size >= old @dead_ends.size
    invariant @dead_ends.size >= patience or every picture: Picture {
      if search.admits(picture) and search.is_on_track(picture, old @progress, position) {
        not choices[..tried].has(search.choice_in(picture, position))
      }
    }

    if choice is some(thread) {
      before = @progress[thread]
      @progress[thread] = before.with_cross(position)
      proof stays_on_track(search, old @progress, @progress, position, choice)
      @picture[square] = search.threads[thread].floss
      if @fill_from(position + 1, search, edit rng) { return true }
      @progress[thread] = before
      if not search.sure.has(square) { _ = @picture.swap_remove(square) }
    } else {
      proof stays_on_track(search, old @progress, @progress, position, choice)
      if @fill_from(position + 1, search, edit rng) { return true }
    }
  }

  @dead_ends.add((position, @progress))
  @furthest = max(@furthest, position)
  false
}

// The threads that could sew this position, with none for leaving it bare, in the order to try
// them.
fn Attempt.choices(self, position: Int, search: Search, edit rng: Rng) -> List<Int?> {
  claim every picture: Picture {
    if search.admits(picture) and search.is_on_track(picture, @progress, position) {
      result.has(search.choice_in(picture, position))
    }
  }

  threads = search.threads
  passing = List.filled_by(threads.size, i => threads[i].weight_past(@progress[i], position))
  var drawn = List<(F64, Int?)>()
  options = search.options()
  for tried, choice in options {
    invariant every picture: Picture {
      if search.admits(picture)
          and search.is_on_track(picture, @progress, position)
          and options[..tried].has(search.choice_in(picture, position)) {
        any entry in drawn { entry.1 == search.choice_in(picture, position) }
      }
    }

    weight = @weight_of(choice, position, search, passing) else continue

    // Sorting by these waiting times puts each choice first in proportion to its weight.
    drawn.push((-(1.0 - rng.float()).ln() / weight, choice))
  }

  drawn.sort_with((a, b) => a.0 < b.0)
  drawn.map(entry => entry.1)
}

// How strongly to favor a choice. It's none if some thread couldn't be finished after it.
fn Attempt.weight_of(self, choice: Int?, position: Int, search: Search, passing: [Weight]) -> F64? {
  claim every picture: Picture {
    if search.admits(picture)
        and search.is_on_track(picture, @progress, position)
        and choice == search.choice_in(picture, position)
        and (every i in 0..search.threads.size {
          choice == i or (i < passing.size and passing[i] > 0.0)
        }) {
      result is not none
    }
  }

  var weight = 1.0
  for i, ways in search.threads {
    factor = if choice == i { ways.weight_at(@progress[i], position) } else { passing[i] }
    if factor == 0.0 { return none }
    weight *= if choice == i {
      factor * @likeness(search.squares[position], ways.floss)
    } else {
      factor
    }
  }

  weight
}

fn Attempt.likeness(self, square: Square, floss: Floss) -> F64 {
  likeness_weight.pow(F64(square.neighbors().count(neighbor => @picture.get(neighbor) == floss)))
}
