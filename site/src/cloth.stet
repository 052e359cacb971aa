// The linen and what can be sewn on it. Every position is given as it's seen from the back, which
// is the side that the player has.

// `ink` is a color that can be read against the floss.
pub table Floss | label: Str | color: Literal | ink: Literal {
  madder        | "red"      | "#b8322f"      | "#fff"
  rust          | "orange"   | "#cf5712"      | "#fff"
  weld          | "gold"     | "#e8b11a"      | "#33281c"
  moss          | "green"    | "#457f39"      | "#fff"
  woad          | "blue"     | "#2f62a8"      | "#fff"
  rose          | "pink"     | "#ec8fab"      | "#33281c"
  walnut        | "brown"    | "#80502c"      | "#fff"
  slate         | "gray"     | "#98a3b0"      | "#1d2025"
  soot          | "black"    | "#29252c"      | "#fff"
}

// A square of the weave, which has room for one cross.
pub data Square { column: Int, row: Int }

// A hole in the weave. The hole at (x, y) is the top left corner of the square at (x, y).
pub data Hole { x: Int, y: Int }

pub table Corner | right: Int | down: Int | label: Str {
  top_left       | 0          | 0         | "top left"
  top_right      | 1          | 0         | "top right"
  bottom_left    | 0          | 1         | "bottom left"
  bottom_right   | 1          | 1         | "bottom right"
}

// The color of each cross. A square that isn't listed is bare.
pub type Picture = Map<Square, Floss>

pub fn count_crosses(picture: Picture, floss: Floss) -> Int {
  picture.count((_, color) => color == floss)
}

pub fn Square.hole(self, corner: Corner) -> Hole {
  Hole { x: @column + corner.right, y: @row + corner.down }
}

// The same for claims, where it can't overflow.
pub spec fn Square.has_hole(self, corner: Corner, hole: Hole) -> Bool {
  hole.x == @column + corner.right and hole.y == @row + corner.down
}

// The square that has this hole at that corner.
pub fn Hole.square(self, corner: Corner) -> Square {
  claim result.hole(corner) == self

  Square { column: @x - corner.right, row: @y - corner.down }
}

pub fn Square.is_within(self, size: Int) -> Bool { 0 <= @column < size and 0 <= @row < size }

pub fn Square.neighbors(self) -> List<Square> {
  [(0, -1), (-1, 0), (1, 0), (0, 1)].map(((right, down)) => Square {
    column: @column + right,
    row: @row + down,
  })
}

pub fn column_name(column: Int) -> Text { "{Char(u8(column + 65))}" }

// A name such as "C4", as on a map.
pub fn Square.name(self) -> Text { "{column_name(@column)}{@row + 1}" }

// Every square of a cloth, in reading order.
pub fn all_squares(size: Int) -> List<Square> {
  claim every square: Square { result.has(square) == square.is_within(size) }
  claim every later in 0..result.size {
    every earlier in 0..later { result[earlier] != result[later] }
  }

  var squares = List<Square>()
  for row in 0..size {
    for column in 0..size {
      invariant every square: Square {
        squares.has(square)
          == (square.is_within(size) and (square.row, square.column) < (row, column))
      }

      squares.push(Square { column, row })
    }
  }

  squares
}

expect Square { column: 2, row: 3 }.name() == "C4"
expect all_squares(2).map(square => square.name()) == ["A1", "B1", "A2", "B2"]
