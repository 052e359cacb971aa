import ./game { crosses_in }
import ./helpers { at, squares_at }
import ./patterns { read_pattern }

const eye = marked(Chart(), [at("C1")], :cross(:soot))

fn middle(square: Square) -> Position {
  Position { x: 100 * square.column + 50, y: 100 * square.row + 50 }
}

fn swept(chart: Chart, from: Str, to: Str) -> Chart {
  var stroke = Stroke(chart, at(from), :cross(:madder))
  for name in [from, to] { stroke.move(middle(at(name))) }
  stroke.applied_to(chart)
}

expect crosses_in(swept(eye, "A1", "E1")) == read_pattern("rrkrr")
expect crosses_in(swept(eye, "D4", "A1")) == read_pattern("r.k. .r.. ..r. ...r")
expect crosses_in(swept(eye, "C1", "E1")) == read_pattern("..r..")
expect crosses_in(swept(swept(eye, "A1", "E1"), "E1", "B1")) == read_pattern("r.k..")

// This line stays in the top row until it's well into C1, so it never touches B2.
expect squares_after(Position { x: 95, y: 5 }, Position { x: 290, y: 105 }) == squares_at("B1 C2")

type Coordinate = Int where 0 <= it < 1000

test "a move's squares each touch the one before, and end where it does" (
  from: (Coordinate, Coordinate),
  to: (Coordinate, Coordinate),
) {
  (start, end) = (Position { x: from.0, y: from.1 }, Position { x: to.0, y: to.1 })
  way = [start.square()] + squares_after(start, end)
  expect way.last() == end.square()
  for i in 1..way.size {
    expect max((way[i].column - way[i - 1].column).abs(), (way[i].row - way[i - 1].row).abs()) == 1
  }
}
