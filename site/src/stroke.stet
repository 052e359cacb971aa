// One drag of a pencil across the chart.
import ./cloth { Square }
import ./game { Chart, Mark, marked }

// How many parts a square's side is measured in.
pub const fineness = 100

// A point of the grid, in those parts from its top left corner.
pub data Position { x: Int, y: Int }

pub fn Position.square(self) -> Square {
  Square { column: @x.floor_div(fineness), row: @y.floor_div(fineness) }
}

// A stroke changes only the squares that have what its first square had. So a sweep along a row
// leaves an eye of another color alone, and a stroke that starts on its own mark rubs those out.
// `tip` is where the pointer was last, unless that was off the grid.
pub type Stroke { before: Mark?, after: Mark?, squares: List<Square>, tip: Position? = none }

pub fn Stroke.new(chart: Chart, square: Square, mark: Mark) -> Stroke {
  before = chart.get(square)
  Stroke { before, after: if before == mark { none } else { mark }, squares: [square] }
}

// `to` is none if the pointer is off the grid.
pub fn Stroke.move(edit self, to: Position?) {
  claim @tip == to

  // A pointer that leaves the grid adds nothing, and one that comes back adds just where it does.
  claim if to is none { @squares == old @squares }
  claim if old @tip is none and to is some(end) { @squares == old @squares + [end.square()] }

  if to is some(end) {
    @squares.extend(if @tip is some(start) { squares_after(start, end) } else { [end.square()] })
  }

  @tip = to
}

// A quick pointer skips squares. This gives those on its way, with one for each row or column.
fn squares_after(start: Position, end: Position) -> List<Square> {
  (first, last) = (start.square(), end.square())
  steps = max((last.column - first.column).abs(), (last.row - first.row).abs())
  List.filled_by(
    steps,
    i => Position {
      x: start.x + ((end.x - start.x) * (i + 1)).floor_div(steps),
      y: start.y + ((end.y - start.y) * (i + 1)).floor_div(steps),
    }.square(),
  )
}

pub fn Stroke.applied_to(self, chart: Chart) -> Chart {
  marked(chart, @squares.filter(square => chart.get(square) == @before), @after)
}
