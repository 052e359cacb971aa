// Why a window pins every cross that it should.
part of evidence

// The thread changes sides at every hole, so each of its passes is at the end of a strand or a
// knot.
proof fn back_has_every_pass(stitches: [Stitch], i: Int) {
  require 0 <= i < stitches.size, is_one_thread(stitches)
  claim is_end_on_back(stitches[i].from, stitches) and is_end_on_back(stitches[i].to, stitches)

  stitch = stitches[i]
  if stitch.side == :back {
    prove is_on_back(stitch, stitches)
  } else {
    before = if i == 0 {
      Stitch { ..stitch, side: :back, to: stitch.from }
    } else {
      stitches[i - 1]
    }

    after = if i == stitches.size - 1 {
      Stitch { ..stitch, side: :back, from: stitch.to }
    } else {
      stitches[i + 1]
    }

    prove is_on_back(before, stitches) and is_on_back(after, stitches)
  }
}

spec fn is_one_thread(stitches: [Stitch]) -> Bool {
  every i in 1..stitches.size {
    stitches[i].from == stitches[i - 1].to and stitches[i].side != stitches[i - 1].side
  }
}

spec fn is_end_on_back(pass: Pass, stitches: [Stitch]) -> Bool {
  any strand: Stitch {
    is_on_back(strand, stitches) and (strand.from == pass or strand.to == pass)
  }
}

proof fn bared_holes_pin(
  stitches: [Stitch],
  shown: [Stitch],
  picture: Picture,
  floss: Floss,
  stitcher: Stitcher,
  windows: [Square],
) {
  require is_one_thread(stitches), is_seen_on_back(shown, stitches, windows)
  require every stitch in stitches { stitch.floss == floss }
  require visits_crosses(stitches, picture, floss, stitcher)
  claim misses_nothing(shown, picture, floss, stitcher, windows)

  prove every square: Square {
    every corner: Corner {
      every hole: Hole {
        every window in windows {
          if picture.get(square) == floss
              and square.has_hole(corner, hole)
              and is_within_rim(window, hole) {
            is_pinned(square, floss, shown, stitcher)
          }
        }
      }
    }
  } by {
    step = Step.all.first_where(step => corner_of(stitcher, step) == corner) else :a
    prove corner_of(stitcher, step) == corner
    prove any stitch in stitches { stitch.meets(square, step, stitcher) }
    if stitches.find_where(stitch => stitch.meets(square, step, stitcher)) is some(i) {
      back_has_every_pass(stitches, i)
      prove any strand: Stitch {
        is_on_back(strand, stitches) and strand.meets(square, step, stitcher)
      }

      prove every strand: Stitch {
        if is_on_back(strand, stitches) and strand.meets(square, step, stitcher) {
          shown.has(strand) and strand.floss == floss
        }
      } by {
        bared_ends_show(window, strand.from.hole, strand.to.hole)
      }
    }
  }
}

proof fn seen_joins_pin(
  stitches: [Stitch],
  shown: [Stitch],
  floss: Floss,
  stitcher: Stitcher,
  windows: [Square],
) {
  require is_seen_on_back(shown, stitches, windows)
  require every stitch in stitches { stitch.floss == floss }
  claim every first: Square {
    every second: Square {
      if joins(stitches, first, second, stitcher)
          and is_join_seen(first, second, stitcher, windows) {
        is_pinned(first, floss, shown, stitcher) and is_pinned(second, floss, shown, stitcher)
      }
    }
  }
}

proof fn more_strands_miss_less(
  some_strands: [Stitch],
  all_strands: [Stitch],
  picture: Picture,
  floss: Floss,
  stitcher: Stitcher,
  windows: [Square],
) {
  require every strand in some_strands { all_strands.has(strand) }
  require misses_nothing(some_strands, picture, floss, stitcher, windows)
  require misses_no_join(some_strands, picture, floss, stitcher, windows)
  claim misses_nothing(all_strands, picture, floss, stitcher, windows)
  claim misses_no_join(all_strands, picture, floss, stitcher, windows)
}
