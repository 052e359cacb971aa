// A search for whole pictures that fit the evidence. It goes along the route a square at a time,
// tries the likelier choices first, and backs up where two colors need the same square.
import random { Rng }
import ./cloth { Floss, Picture, Square }
import ./deduction { Deduction }
import ./evidence { Evidence }
import ./ways { Progress, Ways }

// A search gives up after this many dead ends, so that a hint never keeps the player waiting.
const patience = 3000

// Each neighbor that has the same color makes a choice this many times as likely.
const likeness_weight = 2.5

pub type Outcome = found(Picture) | impossible | gave_up

// Something to suppose about a square, to see whether any picture fits with it.
pub data Supposition { square: Square, floss: Floss, is_cross: Bool }

pub type Search {
  pub readonly evidence: Evidence,
  squares: List<Square>,
  threads: List<Ways>,
  sure: Picture,
}

pub fn Search.new(evidence: Evidence, deduction: Deduction) -> Search {
  squares = evidence.stitcher.route.squares(evidence.size)
  threads = evidence.skeins.map(skein => Ways(evidence, deduction, skein, squares))
  sure = Map.of(deduction.crosses.map((square, clue) => (square, clue.floss)), entry => entry)
  Search { evidence, squares, threads, sure }
}

// Looks for a picture that fits, by chance, and favors those whose colors lie in patches.
pub fn Search.find(self, edit rng: Rng) -> Outcome {
  claim if result is :found(picture) { @evidence.fits(picture) }

  var attempt = Attempt { picture: @sure, progress: @threads.map(_ => Progress {}) }
  if not attempt.fill_from(0, self, edit rng) {
    return if attempt.dead_ends.size >= patience { :gave_up } else { :impossible }
  }

  if not @evidence.fits(attempt.picture) { panic("the search found a picture that doesn't fit") }
  :found(attempt.picture)
}

pub fn Search.find_supposing(self, supposition: Supposition, edit rng: Rng) -> Outcome {
  claim if result is :found(picture) { @evidence.fits(picture) }

  position = @squares.find(supposition.square) else panic("the square is off the cloth")
  thread = @threads.find_where(ways => ways.floss == supposition.floss)
    else panic("no thread has that color")
  var narrowed = copy self
  narrowed.threads[thread].insist(position, supposition.is_cross)
  narrowed.find(edit rng)
}

type Attempt {
  picture: Picture,
  progress: List<Progress>,
  dead_ends: Set<(Int, List<Progress>)> = Set(),
}

// Fills the squares from this position on. If it can't, it leaves the picture as it was.
fn Attempt.fill_from(edit self, position: Int, search: Search, edit rng: Rng) -> Bool {
  if position == search.squares.size { return true }
  if @dead_ends.size >= patience or @dead_ends.has((position, @progress)) { return false }

  square = search.squares[position]
  for choice in @choices(position, search, edit rng) {
    if choice is some(thread) {
      before = @progress[thread]
      @progress[thread] = before.with_cross(position)
      @picture[square] = search.threads[thread].floss
      if @fill_from(position + 1, search, edit rng) { return true }
      @progress[thread] = before
      if not search.sure.has(square) { _ = @picture.swap_remove(square) }
    } else if @fill_from(position + 1, search, edit rng) {
      return true
    }
  }

  @dead_ends.add((position, @progress))
  false
}

// The threads that could sew this position, with none for leaving it bare, in the order to try
// them.
fn Attempt.choices(self, position: Int, search: Search, edit rng: Rng) -> List<Int?> {
  threads = search.threads
  passing = List.filled_by(threads.size, i => threads[i].weight_past(@progress[i], position))
  var drawn = List<(F64, Int?)>()
  for choice in [none] + List.filled_by(threads.size, i => some(i)) {
    var weight = 1.0
    for i, ways in threads {
      weight *= if choice == i {
        ways.weight_at(@progress[i], position) * @likeness(search.squares[position], ways.floss)
      } else {
        passing[i]
      }
    }

    // Sorting by these waiting times puts each choice first in proportion to its weight.
    if weight > 0.0 { drawn.push((-(1.0 - rng.float()).ln() / weight, choice)) }
  }

  drawn.sort_with((a, b) => a.0 < b.0)
  drawn.map(entry => entry.1)
}

fn Attempt.likeness(self, square: Square, floss: Floss) -> F64 {
  likeness_weight.pow(F64(square.neighbors().count(neighbor => @picture.get(neighbor) == floss)))
}
