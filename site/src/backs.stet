// What the back of a picture has to show through some windows. This file is only for claims.
import ./cloth { Corner, Floss, Hole, Picture, Square }
import ./evidence { Skein }
import ./habits { Route, Step, Stitcher, corner_of }
import ./numbering { are_consecutive, number_at, total_of }
import ./thread { Stitch, sew }
import ./windows { is_within_rim, passes_within_rim }

pub spec fn would_show(
  strand: Stitch,
  picture: Picture,
  floss: Floss,
  stitcher: Stitcher,
  windows: [Square],
) -> Bool {
  opaque

  total_of(picture, floss) > 0
    and is_on_back(strand, sew(picture, floss, stitcher))
    and is_seen(strand.from.hole, strand.to.hole, windows)
}

pub spec fn are_numbers_of(
  numbers: Map<Square, Int>,
  picture: Picture,
  floss: Floss,
  route: Route,
) -> Bool {
  every square, number in numbers {
    picture.get(square) == floss and number_at(picture, floss, route, square) == number
  }
}

pub spec fn is_on_cloth(picture: Picture, size: Int) -> Bool {
  every square, _ in picture { square.is_within(size) }
}

// Each of the picture's colors is listed once, with the right count.
pub spec fn are_skeins_of(skeins: [Skein], picture: Picture) -> Bool {
  skeins.all_distinct(skein => skein.floss)
    and (every skein in skeins { skein.crosses == total_of(picture, skein.floss) })
    and (every _, floss in picture {
      any skein in skeins { skein.floss == floss }
    })
}

pub spec fn is_read_truly(strand: Stitch, picture: Picture, stitcher: Stitcher) -> Bool {
  strand.from.is_true_of(picture, strand.floss, stitcher)
    and strand.to.is_true_of(picture, strand.floss, stitcher)
}

// A cross that has a hole in a window is at the end of one of these strands.
pub spec fn misses_nothing(
  strands: [Stitch],
  picture: Picture,
  floss: Floss,
  stitcher: Stitcher,
  windows: [Square],
) -> Bool {
  every square: Square {
    if picture.get(square) == floss and has_bared_hole(square, windows) {
      is_pinned(square, floss, strands, stitcher)
    }
  }
}

// So are two crosses if the thread between them passes through a window.
pub spec fn misses_no_join(
  strands: [Stitch],
  picture: Picture,
  floss: Floss,
  stitcher: Stitcher,
  windows: [Square],
) -> Bool {
  every first: Square {
    every second: Square {
      if are_consecutive(first, second, picture, floss, stitcher.route)
          and is_join_seen(first, second, stitcher, windows) {
        is_pinned(first, floss, strands, stitcher) and is_pinned(second, floss, strands, stitcher)
      }
    }
  }
}

pub spec fn is_join_seen(
  first: Square,
  second: Square,
  stitcher: Stitcher,
  windows: [Square],
) -> Bool {
  opaque

  match stitcher.method {
    :one_by_one => is_carry_seen(first, :d, second, :a, stitcher, windows)
    :out_and_home => is_carry_seen(first, :b, second, :a, stitcher, windows)
      or is_carry_seen(second, :d, first, :c, stitcher, windows)
  }
}

pub spec fn is_carry_seen(
  from: Square,
  from_step: Step,
  to: Square,
  to_step: Step,
  stitcher: Stitcher,
  windows: [Square],
) -> Bool {
  any start: Hole {
    any end: Hole {
      from.has_hole(corner_of(stitcher, from_step), start)
        and to.has_hole(corner_of(stitcher, to_step), end)
        and is_seen(start, end, windows)
    }
  }
}

pub spec fn has_bared_hole(square: Square, windows: [Square]) -> Bool {
  any corner: Corner {
    any hole: Hole {
      square.has_hole(corner, hole) and any window in windows { is_within_rim(window, hole) }
    }
  }
}

pub spec fn is_pinned(square: Square, floss: Floss, strands: [Stitch], stitcher: Stitcher) -> Bool {
  any strand in strands {
    strand.floss == floss
      and (strand.from.is_on(square, stitcher) or strand.to.is_on(square, stitcher))
  }
}

pub spec fn is_seen(from: Hole, to: Hole, windows: [Square]) -> Bool {
  any window in windows { passes_within_rim(window, from, to) }
}

// A stitch on the back, or the knot at either end of the thread.
pub spec fn is_on_back(strand: Stitch, stitches: [Stitch]) -> Bool {
  if strand.side == :front or stitches.is_empty() { return false }
  (first, last) = (stitches[0], stitches[stitches.size - 1])
  stitches.has(strand)
    or (strand.floss == first.floss and strand.from == first.from and strand.to == first.from)
    or (strand.floss == last.floss and strand.from == last.to and strand.to == last.to)
}

pub spec fn is_seen_on_back(shown: [Stitch], stitches: [Stitch], windows: [Square]) -> Bool {
  every strand: Stitch {
    shown.has(strand)
      == (is_on_back(strand, stitches) and is_seen(strand.from.hole, strand.to.hole, windows))
  }
}
