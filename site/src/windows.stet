// What shows through a tear in the paper. A window is round, and is named by the square at its
// middle. It bares that square's four holes, and any strand that passes within its rim.
import ./cloth { Hole, Square }

part proofs/windows

// The sums here count in half squares from the window's middle, which keeps them whole numbers.
const radius_squared = 5

// How far a window reaches, in squares.
pub const radius = F64(radius_squared).sqrt() / 2.0

fn offset(window: Square, hole: Hole) -> (Int, Int) {
  (2 * (hole.x - window.column) - 1, 2 * (hole.y - window.row) - 1)
}

pub fn bares(window: Square, hole: Hole) -> Bool {
  claim result == is_within_rim(window, hole)

  0 <= hole.x - window.column <= 1 and 0 <= hole.y - window.row <= 1
}

// Whether any part of a straight strand between two holes is in the window.
pub fn shows(window: Square, from: Hole, to: Hole) -> Bool {
  claim result == passes_within_rim(window, from, to)

  proof nearest_point_decides(window, from, to)
  if bares(window, from) or bares(window, to) { return true }
  (x, y) = offset(window, from)
  (dx, dy) = (2 * (to.x - from.x), 2 * (to.y - from.y))
  passes_middle(x, y, dx, dy)
}

// Whether a strand that starts at (x, y) passes the window's middle, and is within the rim there.
fn passes_middle(x: Int, y: Int, dx: Int, dy: Int) -> Bool {
  claim result == passes_square_on(x, y, dx, dy)

  length_squared = dx * dx + dy * dy
  along = -(x * dx + y * dy)
  aside = x * dy - y * dx
  0 < along < length_squared and aside * aside <= radius_squared * length_squared
}

// A strand that ends in a window passes through it.
pub proof fn bared_ends_show(window: Square, from: Hole, to: Hole) {
  claim if is_within_rim(window, from) or is_within_rim(window, to) {
    passes_within_rim(window, from, to)
  }

  nearest_point_decides(window, from, to)
}

// For the claims above, a point on a strand is a fraction of the way along it.
spec data Fraction { part: Int, whole: Int }

pub spec fn is_within_rim(window: Square, hole: Hole) -> Bool {
  opaque

  is_point_within_rim(window, hole, hole, Fraction { part: 0, whole: 1 })
}

pub spec fn passes_within_rim(window: Square, from: Hole, to: Hole) -> Bool {
  opaque

  any point: Fraction { is_point_within_rim(window, from, to, point) }
}

spec fn is_point_within_rim(window: Square, from: Hole, to: Hole, point: Fraction) -> Bool {
  (x, y) = (2 * (from.x - window.column) - 1, 2 * (from.y - window.row) - 1)
  0 <= point.part <= point.whole
    and point.whole > 0
    and reach(x, y, 2 * (to.x - from.x), 2 * (to.y - from.y), point.part, point.whole)
      <= radius_squared * point.whole * point.whole
}

// The square of the distance to a point on a strand, times the square of `whole`.
spec fn reach(x: Int, y: Int, dx: Int, dy: Int, part: Int, whole: Int) -> Int {
  (across, down) = (x * whole + dx * part, y * whole + dy * part)
  across * across + down * down
}

type Coordinate = Int where 0 <= it <= 8

test "a strand shows if a walk along it comes inside the rim" (
  x1: Coordinate,
  y1: Coordinate,
  x2: Coordinate,
  y2: Coordinate,
) {
  nearest = List
      .filled_by(2001, step => {
        part = F64(step) / 2000.0
        x = F64(x1) + F64(x2 - x1) * part - 4.5
        y = F64(y1) + F64(y2 - y1) * part - 3.5
        (x * x + y * y).sqrt()
      })
      .min()
    else panic("the walk has steps")
  is_shown = shows(Square { column: 4, row: 3 }, Hole { x: x1, y: y1 }, Hole { x: x2, y: y2 })
  expect is_shown == (nearest <= radius + 0.00001)
}
