// The stitchers, and the habits that each of them keeps to in every sampler.
import ./cloth { Corner, Square, all_squares }

// The order in which a stitcher goes through the squares.
pub type Route = rows | columns | furrows | slants

// A cross takes four holes. On the front, the thread runs from a to b, and from c to d.
pub type Step = a | b | c | d

// A stitcher either finishes each cross before the next, or sews half of every cross on the way
// out and the other halves on the way home.
pub type Method = one_by_one | out_and_home

pub table Stitcher | full_name: Str | route: Route | method: Method {
  ada              | "Ada Finch"    | :rows        | :one_by_one
  cora             | "Cora Pike"    | :columns     | :one_by_one
  martha           | "Martha Webb"  | :furrows     | :one_by_one
  inge             | "Inge Dahl"    | :slants      | :out_and_home
}

// Where in its square a stitcher puts each hole of a cross.
pub table corner_of(stitcher: Stitcher, step: Step) -> Corner {
  :ada    | :a => :bottom_left
  :ada    | :b => :top_right
  :ada    | :c => :bottom_right
  :ada    | :d => :top_left
  :cora   | :a => :top_right
  :cora   | :b => :bottom_left
  :cora   | :c => :bottom_right
  :cora   | :d => :top_left
  :martha | :a => :bottom_right
  :martha | :b => :top_left
  :martha | :c => :bottom_left
  :martha | :d => :top_right
  :inge   | :a => :bottom_left
  :inge   | :b => :top_right
  :inge   | :c => :top_left
  :inge   | :d => :bottom_right
}

// Which line of the route a square is on, and how far along that line. Lower places are sewn first.
pub fn Route.place(self, square: Square) -> (Int, Int) {
  Square { column, row } = square
  match self {
    :rows => (row, column)
    :columns => (column, row)
    :furrows => (row, if row % 2 == 0 { column } else { -column })
    :slants => (row + column, row)
  }
}

// Every square of a cloth, in the order that the route comes to them.
pub fn Route.squares(self, size: Int) -> List<Square> {
  all_squares(size).sorted_by(square => @place(square))
}

test "each route goes through the squares in its own order" {
  orders = Route.all.map(route => route.squares(3).map(square => square.name()).join(" "))
  expect orders == [
    "A1 B1 C1 A2 B2 C2 A3 B3 C3",
    "A1 A2 A3 B1 B2 B3 C1 C2 C3",
    "A1 B1 C1 C2 B2 A2 A3 B3 C3",
    "A1 B1 A2 C1 B2 A3 C2 B3 C3",
  ]
}
