// How a picture is sewn, with one thread for each color.
import ./cloth { Floss, Hole, Picture, Square }
import ./habits { Method, Route, Step, Stitcher, corner_of }
import ./numbering { are_consecutive, counted_along, number_at, total_of }

part proofs/thread

// The needle going through a hole. A thread's crosses are numbered from 1, so 7c is the third hole
// of the seventh cross.
pub data Pass { cross: Int, step: Step, hole: Hole }

pub type Side = front | back

// The thread between one pass and the next.
pub data Stitch { floss: Floss, side: Side, from: Pass, to: Pass }

pub fn Pass.name(self) -> Text { "{@cross}{@step.name}" }

// Whether this is the hole of that square which its letter names.
pub spec fn Pass.is_on(self, square: Square, stitcher: Stitcher) -> Bool {
  square.has_hole(corner_of(stitcher, @step), @hole)
}

// Whether the picture has a cross of this color and this number, just where the letter says.
pub spec fn Pass.is_true_of(self, picture: Picture, floss: Floss, stitcher: Stitcher) -> Bool {
  any square: Square {
    @is_on(square, stitcher)
      and picture.get(square) == floss
      and number_at(picture, floss, stitcher.route, square) == @cross
  }
}

// Whether a stitch begins or ends at that hole of the square's own cross.
pub spec fn Stitch.meets(self, square: Square, step: Step, stitcher: Stitcher) -> Bool {
  (@from.step == step and @from.is_on(square, stitcher))
    or (@to.step == step and @to.is_on(square, stitcher))
}

// Every pass's name is true of the picture, the thread goes through all four holes of every cross,
// and it's carried straight from each cross to the next.
pub spec fn visits_crosses(
  stitches: [Stitch],
  picture: Picture,
  floss: Floss,
  stitcher: Stitcher,
) -> Bool {
  opaque

  (every stitch in stitches {
    stitch.from.is_true_of(picture, floss, stitcher)
      and stitch.to.is_true_of(picture, floss, stitcher)
  })
    and (every square, color in picture {
      every step: Step {
        color != floss or any stitch in stitches { stitch.meets(square, step, stitcher) }
      }
    })
    and (every first: Square {
      every second: Square {
        if are_consecutive(first, second, picture, floss, stitcher.route) {
          joins(stitches, first, second, stitcher)
        }
      }
    })
}

// Whether the thread is carried on the back between these crosses, as the stitcher's method has it.
pub spec fn joins(stitches: [Stitch], first: Square, second: Square, stitcher: Stitcher) -> Bool {
  opaque

  match stitcher.method {
    :one_by_one => carries(stitches, first, :d, second, :a, stitcher)
    :out_and_home => carries(stitches, first, :b, second, :a, stitcher)
      and carries(stitches, second, :d, first, :c, stitcher)
  }
}

spec fn carries(
  stitches: [Stitch],
  from: Square,
  from_step: Step,
  to: Square,
  to_step: Step,
  stitcher: Stitcher,
) -> Bool {
  any stitch in stitches {
    stitch.side == :back
      and stitch.from.step == from_step
      and stitch.from.is_on(from, stitcher)
      and stitch.to.step == to_step
      and stitch.to.is_on(to, stitcher)
  }
}

// The squares that have a cross of this color, in the order that they're sewn.
pub fn crosses_of(picture: Picture, floss: Floss, route: Route) -> List<Square> {
  claim every square: Square { result.has(square) == (picture.get(square) == floss) }
  claim every later in 0..result.size {
    every earlier in 0..later { route.place(result[earlier]) < route.place(result[later]) }
  }

  claim result.size == total_of(picture, floss)
  claim every i in 0..result.size { number_at(picture, floss, route, result[i]) == i + 1 }

  crosses = picture.keys()
    .filter(square => picture.get(square) == floss)
    .sorted_by(square => route.place(square))
  proof counted_along(crosses, picture, floss, route)
  crosses
}

// Which cross, counting from 0, and which of its holes a thread's pass belongs to.
fn turn_of(method: Method, cross_count: Int, index: Int) -> (Int, Step) {
  is_going_to_front = index % 2 == 0
  leg = index / 2
  (cross, is_first_leg) = match method {
    :one_by_one => (leg / 2, leg % 2 == 0)
    :out_and_home if leg < cross_count => (leg, true)
    :out_and_home => (2 * cross_count - 1 - leg, false)
  }

  (cross, step_of(is_first_leg, is_going_to_front))
}

table step_of(is_first_leg: Bool, is_going_to_front: Bool) -> Step {
  true  | true  => :a
  true  | false => :b
  false | true  => :c
  false | false => :d
}

fn pass_at(crosses: [Square], stitcher: Stitcher, index: Int) -> Pass {
  (cross, step) = turn_of(stitcher.method, crosses.size, index)
  Pass { cross: cross + 1, step, hole: crosses[cross].hole(corner_of(stitcher, step)) }
}

fn stitch_at(crosses: [Square], floss: Floss, stitcher: Stitcher, index: Int) -> Stitch {
  Stitch {
    floss,
    side: if index % 2 == 0 { :front } else { :back },
    from: pass_at(crosses, stitcher, index),
    to: pass_at(crosses, stitcher, index + 1),
  }
}

// All the stitches of one color, from the first to the last.
pub fn sew(picture: Picture, floss: Floss, stitcher: Stitcher) -> List<Stitch> {
  claim result.is_empty() == (total_of(picture, floss) == 0)

  // The thread is continuous, and it changes sides at every hole.
  claim every i in 1..result.size { result[i].from == result[i - 1].to }
  claim every i in 1..result.size { result[i].side != result[i - 1].side }
  claim every stitch in result { stitch.floss == floss }

  // Each hole's number names the cross that it's a corner of, and its letter names the corner.
  claim every stitch in result {
    every pass in [stitch.from, stitch.to] {
      crosses_of(picture, floss, stitcher.route)[pass.cross - 1]
          .hole(corner_of(stitcher, pass.step))
        == pass.hole
    }
  }

  claim visits_crosses(result, picture, floss, stitcher)

  // A needle that came straight back through the same hole would undo its own stitch.
  claim every stitch in result { stitch.from.hole != stitch.to.hole }

  // Each cross of this color gets both of its diagonals, and no other square gets either.
  claim every diagonal: Diagonal {
    (picture.get(diagonal.square) == floss) == result.any(stitch => covers(stitch, diagonal))
  }

  // No diagonal is sewn twice, and the front has nothing else on it.
  claim every diagonal: Diagonal {
    every later in 0..result.size {
      every earlier in 0..later {
        not (covers(result[earlier], diagonal) and covers(result[later], diagonal))
      }
    }
  }

  claim every stitch in result {
    stitch.side == :back or is_diagonal(stitch.from.hole, stitch.to.hole)
  }

  crosses = crosses_of(picture, floss, stitcher.route)
  if crosses.is_empty() { return [] }

  // No square is listed twice, so each diagonal is due at just one place in the thread.
  prove every i in 0..crosses.size {
    every j in 0..crosses.size { i == j or crosses[i] != crosses[j] }
  }

  stitches =
    List.filled_by(4 * crosses.size - 1, index => stitch_at(crosses, floss, stitcher, index))
  prove every i in 0..stitches.size {
    every diagonal: Diagonal {
      covers(stitches[i], diagonal) == is_due(crosses, stitcher, i, diagonal)
    }
  } by {
    covers_when_due(crosses, floss, stitcher, i)
  }

  prove every cross in 0..crosses.size {
    every is_falling: Bool {
      covers(stitches[leg_index(stitcher, crosses.size, cross, is_falling)], Diagonal {
        square: crosses[cross],
        is_falling,
      })
    }
  }

  // Every square of this color is one of those crosses.
  prove every diagonal: Diagonal {
    if picture.get(diagonal.square) == floss { stitches.any(stitch => covers(stitch, diagonal)) }
  } by {
    if crosses.find(diagonal.square) is some(cross) {
      prove covers(
        stitches[leg_index(stitcher, crosses.size, cross, diagonal.is_falling)],
        diagonal,
      )
    }
  }

  proof crosses_are_visited(stitches, crosses, picture, floss, stitcher)
  stitches
}

// The rest of this file is only for the claims above.

data Diagonal { square: Square, is_falling: Bool }

spec fn is_diagonal(from: Hole, to: Hole) -> Bool {
  (from.x - to.x).abs() == 1 and (from.y - to.y).abs() == 1
}

// Whether a stitch lies on the front, along that diagonal.
spec fn covers(stitch: Stitch, diagonal: Diagonal) -> Bool {
  (from, to, square) = (stitch.from.hole, stitch.to.hole, diagonal.square)
  stitch.side == :front
    and min(from.x, to.x) == square.column
    and max(from.x, to.x) == square.column + 1
    and min(from.y, to.y) == square.row
    and max(from.y, to.y) == square.row + 1
    and ((from.x < to.x) == (from.y < to.y)) == diagonal.is_falling
}

// Where in a thread one diagonal of a cross comes.
spec fn leg_index(stitcher: Stitcher, cross_count: Int, cross: Int, is_falling: Bool) -> Int {
  is_first_leg = is_falling == (stitcher == :martha)
  match stitcher.method {
    :one_by_one => if is_first_leg { 4 * cross } else { 4 * cross + 2 }
    :out_and_home => if is_first_leg { 2 * cross } else { 4 * cross_count - 2 - 2 * cross }
  }
}

spec fn is_due(crosses: [Square], stitcher: Stitcher, index: Int, diagonal: Diagonal) -> Bool {
  any cross in 0..crosses.size {
    crosses[cross] == diagonal.square
      and index == leg_index(stitcher, crosses.size, cross, diagonal.is_falling)
  }
}

proof fn covers_when_due(crosses: [Square], floss: Floss, stitcher: Stitcher, index: Int) {
  require 0 <= index < 4 * crosses.size - 1
  claim if stitch_at(crosses, floss, stitcher, index) returns stitch {
    every diagonal: Diagonal {
      covers(stitch, diagonal) == is_due(crosses, stitcher, index, diagonal)
    }
  }
}
