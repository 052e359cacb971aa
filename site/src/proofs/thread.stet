// Where in a thread each hole and each join comes.
part of thread

proof fn crosses_are_visited(
  stitches: [Stitch],
  crosses: [Square],
  picture: Picture,
  floss: Floss,
  stitcher: Stitcher,
) {
  require every square: Square { crosses.has(square) == (picture.get(square) == floss) }
  require every i in 0..crosses.size {
    number_at(picture, floss, stitcher.route, crosses[i]) == i + 1
  }

  require stitches.size == 4 * crosses.size - 1
  require every i in 0..stitches.size {
    stitch_at(crosses, floss, stitcher, i) returns _
      and stitches[i] == stitch_at(crosses, floss, stitcher, i)
  }

  claim visits_crosses(stitches, picture, floss, stitcher)

  prove every stitch in stitches {
    every pass in [stitch.from, stitch.to] {
      1 <= pass.cross <= crosses.size and pass.is_on(crosses[pass.cross - 1], stitcher)
    }
  }

  prove every stitch in stitches {
    stitch.from.is_true_of(picture, floss, stitcher)
      and stitch.to.is_true_of(picture, floss, stitcher)
  }

  prove every cross in 0..crosses.size {
    every step: Step {
      stitches[step_index(stitcher.method, crosses.size, cross, step)].meets(
        crosses[cross],
        step,
        stitcher,
      )
    }
  }

  prove every cross in 1..crosses.size {
    joins(stitches, crosses[cross - 1], crosses[cross], stitcher)
  } by {
    joined_in_turn(stitches, crosses, floss, stitcher, cross)
  }
}

// Where in a thread the front stitch comes that has one hole of a cross.
spec fn step_index(method: Method, cross_count: Int, cross: Int, step: Step) -> Int {
  is_first_leg = step is :a | :b
  match method {
    :one_by_one => if is_first_leg { 4 * cross } else { 4 * cross + 2 }
    :out_and_home => if is_first_leg { 2 * cross } else { 4 * cross_count - 2 - 2 * cross }
  }
}

proof fn joined_in_turn(
  stitches: [Stitch],
  crosses: [Square],
  floss: Floss,
  stitcher: Stitcher,
  cross: Int,
) {
  require 1 <= cross < crosses.size, stitches.size == 4 * crosses.size - 1
  require every i in 0..stitches.size {
    stitch_at(crosses, floss, stitcher, i) returns _
      and stitches[i] == stitch_at(crosses, floss, stitcher, i)
  }

  claim joins(stitches, crosses[cross - 1], crosses[cross], stitcher)

  if stitcher.method == :one_by_one {
    prove stitches[4 * cross - 1].meets(crosses[cross], :a, stitcher)
  } else {
    prove stitches[2 * cross - 1].meets(crosses[cross], :a, stitcher)
    prove stitches[4 * crosses.size - 1 - 2 * cross].meets(crosses[cross], :d, stitcher)
  }
}
