// One drag of a pencil across the chart.
import ./cloth { Square }
import ./game { Chart, Mark, marked }

// A stroke changes only the squares that have what its first square had. So a sweep along a row
// leaves an eye of another color alone, and a stroke that starts on its own mark rubs those out.
pub type Stroke { before: Mark?, after: Mark?, squares: List<Square> }

pub fn Stroke.new(chart: Chart, square: Square, mark: Mark) -> Stroke {
  before = chart.get(square)
  Stroke { before, after: if before == mark { none } else { mark }, squares: [square] }
}

// A quick pointer skips squares, so this takes in those on the way too.
pub fn Stroke.extend_to(edit self, end: Square) {
  start = @squares[@squares.size - 1]
  (across, down) = (end.column - start.column, end.row - start.row)
  steps = max(across.abs(), down.abs())
  for step in 1..=steps {
    column = start.column + (2 * across * step + steps).floor_div(2 * steps)
    row = start.row + (2 * down * step + steps).floor_div(2 * steps)
    @squares.push(Square { column, row })
  }
}

pub fn Stroke.applied_to(self, chart: Chart) -> Chart {
  marked(chart, @squares.filter(square => chart.get(square) == @before), @after)
}
