// The stitchers, and the habits that each of them keeps to in every sampler.
import ./cloth { Corner, Square, all_squares }

// The order in which a stitcher goes through the squares.
pub type Route = rows | columns | furrows | slants

// A cross takes four holes. On the front, the thread runs from a to b, and from c to d.
pub type Step = a | b | c | d

// A stitcher either finishes each cross before the next, or sews half of every cross on the way
// out and the other halves on the way home.
pub type Method = one_by_one | out_and_home

pub table Stitcher | full_name: Str | route: Route | method: Method {
  ada              | "Ada Finch"    | :rows        | :one_by_one
  cora             | "Cora Pike"    | :columns     | :one_by_one
  martha           | "Martha Webb"  | :furrows     | :one_by_one
  inge             | "Inge Dahl"    | :slants      | :out_and_home
}

// Where in its square a stitcher puts each hole of a cross.
pub table corner_of(stitcher: Stitcher, step: Step) -> Corner {
  :ada    | :a => :bottom_left
  :ada    | :b => :top_right
  :ada    | :c => :bottom_right
  :ada    | :d => :top_left
  :cora   | :a => :top_right
  :cora   | :b => :bottom_left
  :cora   | :c => :bottom_right
  :cora   | :d => :top_left
  :martha | :a => :bottom_right
  :martha | :b => :top_left
  :martha | :c => :bottom_left
  :martha | :d => :top_right
  :inge   | :a => :bottom_left
  :inge   | :b => :top_right
  :inge   | :c => :top_left
  :inge   | :d => :bottom_right
}

// Which line of the route a square is on, and how far along that line. Lower places are sewn first.
pub fn Route.place(self, square: Square) -> (Int, Int) {
  Square { column, row } = square
  match self {
    :rows => (row, column)
    :columns => (column, row)
    :furrows => (row, if row % 2 == 0 { column } else { -column })
    :slants => (row + column, row)
  }
}

// Whether the route comes to `first` before `second`, as the stitcher's card describes it.
pub spec fn Route.is_before(self, first: Square, second: Square) -> Bool {
  (is_above, is_left) = (first.row < second.row, first.column < second.column)
  match self {
    :rows => is_above or (first.row == second.row and is_left)
    :columns => is_left or (first.column == second.column and is_above)
    :furrows if first.row != second.row => is_above
    :furrows => if first.row % 2 == 0 { is_left } else { first.column > second.column }
    :slants if first.row + first.column == second.row + second.column => is_above
    :slants => first.row + first.column < second.row + second.column
  }
}

// Whether these squares are listed in the route's order, with none of them twice.
pub spec fn Route.is_followed_by(self, squares: [Square]) -> Bool {
  every later in 0..squares.size {
    every earlier in 0..later { @is_before(squares[earlier], squares[later]) }
  }
}

// Every square of a cloth, in the order that the route comes to them.
pub fn Route.squares(self, size: Int) -> List<Square> {
  claim every square: Square { result.has(square) == square.is_within(size) }
  claim @is_followed_by(result)

  all_squares(size).sorted_by(square => @place(square))
}

test "each route goes through the squares in its own order" {
  orders = Route.all.map(route => route.squares(3).map(square => square.name()).join(" "))
  expect orders == [
    "A1 B1 C1 A2 B2 C2 A3 B3 C3",
    "A1 A2 A3 B1 B2 B3 C1 C2 C3",
    "A1 B1 C1 C2 B2 A2 A3 B3 C3",
    "A1 B1 A2 C1 B2 A3 C2 B3 C3",
  ]
}
