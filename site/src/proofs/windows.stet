// The algebra behind what a window shows.
part of windows

// A strand is nearest to a window's middle at one of its ends, or where it passes square on.
proof fn nearest_point_decides(window: Square, from: Hole, to: Hole) {
  spec x = 2 * (from.x - window.column) - 1
  spec y = 2 * (from.y - window.row) - 1
  spec dx = 2 * (to.x - from.x)
  spec dy = 2 * (to.y - from.y)
  claim passes_within_rim(window, from, to)
    == (is_within_rim(window, from) or is_within_rim(window, to) or passes_square_on(x, y, dx, dy))

  prove is_within_rim(window, from) == (x * x + y * y <= radius_squared)
  prove every point: Fraction {
    if is_point_within_rim(window, from, to, point) {
      is_within_rim(window, from) or is_within_rim(window, to) or passes_square_on(x, y, dx, dy)
    }
  } by {
    no_point_is_nearer(x, y, dx, dy, point.part, point.whole)
  }

  // Each of the three cases has a point to show for it.
  if is_within_rim(window, from) {
    prove is_point_within_rim(window, from, to, Fraction { part: 0, whole: 1 })
  } else if is_within_rim(window, to) {
    prove is_point_within_rim(window, from, to, Fraction { part: 1, whole: 1 })
  } else if passes_square_on(x, y, dx, dy) {
    square_on_is_within(x, y, dx, dy)
  }
}

spec fn passes_square_on(x: Int, y: Int, dx: Int, dy: Int) -> Bool {
  opaque

  (along, aside, length_squared) = (-(x * dx + y * dy), x * dy - y * dx, dx * dx + dy * dy)
  0 < along < length_squared and aside * aside <= radius_squared * length_squared
}

proof fn square_on_is_within(x: Int, y: Int, dx: Int, dy: Int) {
  require passes_square_on(x, y, dx, dy)

  spec whole = dx * dx + dy * dy
  claim reach(x, y, dx, dy, -(x * dx + y * dy), whole) <= radius_squared * whole * whole
}

proof fn no_point_is_nearer(x: Int, y: Int, dx: Int, dy: Int, part: Int, whole: Int) {
  require 0 <= part <= whole, whole > 0
  require reach(x, y, dx, dy, part, whole) <= radius_squared * whole * whole
  claim x * x + y * y <= radius_squared
    or (x + dx) * (x + dx) + (y + dy) * (y + dy) <= radius_squared
    or passes_square_on(x, y, dx, dy)

  (along, aside, length_squared) = (-(x * dx + y * dy), x * dy - y * dx, dx * dx + dy * dy)

  // The strand heads away from the middle as seen from one end or the other, or else it passes by.
  if along <= 0 {
    heads_away(x, y, dx, dy, part, whole)
  } else if along >= length_squared {
    heads_away(x + dx, y + dy, -dx, -dy, whole - part, whole)
  } else {
    beyond = length_squared * part - along * whole
    prove reach(x, y, dx, dy, part, whole) * length_squared
      == aside * aside * (whole * whole) + beyond * beyond
    squares_are_positive(beyond)
    scales(aside * aside, radius_squared * length_squared, whole * whole)
  }
}

// A strand that heads away from the middle is nearest where it starts.
proof fn heads_away(x: Int, y: Int, dx: Int, dy: Int, part: Int, whole: Int) {
  require part >= 0, whole > 0, x * dx + y * dy >= 0
  require reach(x, y, dx, dy, part, whole) <= radius_squared * whole * whole
  claim x * x + y * y <= radius_squared
}

proof fn squares_are_positive(n: Int) { claim n * n >= 0 }

proof fn scales(a: Int, b: Int, factor: Int) {
  claim if factor > 0 { (a <= b) == (a * factor <= b * factor) }
}
