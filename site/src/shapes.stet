// The geometry of the drawings, in SVG units.
import math { tau }
import random
import ./cloth { Hole, Square }
import ./habits { Route }
import ./thread { Stitch }
import ./windows

// The width of a square, and of the cloth that's left round the edge.
pub const unit = 100
pub const margin = 90

pub data Point { x: F64, y: F64 }

pub fn Point.text(self) -> Text { "{@x.to_fixed(1)} {@y.to_fixed(1)}" }

pub fn Point.toward(self, other: Point, part: F64) -> Point {
  Point { x: @x + (other.x - @x) * part, y: @y + (other.y - @y) * part }
}

pub fn point_of(hole: Hole) -> Point { Point { x: F64(hole.x * unit), y: F64(hole.y * unit) } }

pub fn middle_of(square: Square) -> Point {
  Point { x: (F64(square.column) + 0.5) * F64(unit), y: (F64(square.row) + 0.5) * F64(unit) }
}

pub fn full_width(size: Int) -> Int { size * unit + 2 * margin }

pub fn view_box(size: Int) -> Text { "{-margin} {-margin} {full_width(size)} {full_width(size)}" }

// The lines between the squares.
pub fn grid_path(size: Int) -> Text {
  List.filled_by(size + 1, i => "M0 {i * unit}h{size * unit}M{i * unit} 0v{size * unit}").join("")
}

pub fn squares_path(squares: [Square]) -> Text {
  squares
    .map(square => "M{square.column * unit} {square.row * unit}h{unit}v{unit}h-{unit}z")
    .join("")
}

// An arrow in the margin at the start of each line of a route.
pub fn arrows_path(route: Route, size: Int) -> Text {
  var path = "", line = -1
  for square in route.squares(size) {
    if route.place(square).0 == line { continue }
    line = route.place(square).0
    (dx, dy) = heading(route, square)
    middle = middle_of(square)
    tip = Point { x: middle.x - dx * 60.0, y: middle.y - dy * 60.0 }
    path.add("M{tip.text()}l{-dx * 26.0} {-dy * 26.0}")
    path.add("M{tip.text()}m{dy * 7.0 - dx * 10.0} {-dx * 7.0 - dy * 10.0}L{tip.text()}")
    path.add("l{-dy * 7.0 - dx * 10.0} {dx * 7.0 - dy * 10.0}")
  }

  path
}

fn heading(route: Route, square: Square) -> (F64, F64) {
  match route {
    :furrows if square.row % 2 == 1 => (-1.0, 0.0)
    :rows | :furrows => (1.0, 0.0)
    :columns => (0.0, 1.0)
    :slants => (-0.9, 0.9)
  }
}

// A strand bows a little, so that two which join the same holes can both be seen.
pub fn strand_path(strand: Stitch) -> Text {
  (from, to) = (point_of(strand.from.hole), point_of(strand.to.hole))
  (dx, dy) = (to.x - from.x, to.y - from.y)
  bow = F64(4 + (strand.from.cross * 7) % 9) / max((dx * dx + dy * dy).sqrt(), 1.0)
  middle = from.toward(to, 0.5)
  bend = Point { x: middle.x + dy * bow, y: middle.y - dx * bow }
  "M{from.text()}Q{bend.text()} {to.text()}"
}

// The paper tears in two layers. Linen shows through the hole in its pale core, so that edge stays
// inside the window's true rim, with room for the line of the ring that aims a tear. The brown face
// tears wider. An edge starts `inset` inside the rim, and wanders out by up to 1.25 of `fraying`.
pub table Layer | inset: F64 | fraying: F64 {
  core          | 13.5       | 9.0
  face          | 10.0       | 24.0
}

// The ragged edge of a window in one layer of the paper, around the origin.
pub fn ragged_path(window: Square, layer: Layer) -> Text {
  corners = 44
  var rng = random.new(window.column * 31 + window.row)
  (first_phase, second_phase) = (rng.float() * tau, rng.float() * tau)
  points = List.filled_by(corners, i => {
    angle = tau * F64(i) / F64(corners)
    swell =
      0.4 + 0.22 * (3.0 * angle + first_phase).sin() + 0.18 * (5.0 * angle + second_phase).sin()
    reach = windows.radius * F64(unit) - layer.inset + layer.fraying * (swell + 0.45 * rng.float())
    Point { x: reach * angle.cos(), y: reach * angle.sin() }.text()
  })

  "M{points.join("L")}Z"
}
