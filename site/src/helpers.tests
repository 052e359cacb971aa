import ./cloth { Floss, Picture, Square, all_squares }
import ./evidence { Evidence, observe }
import ./habits { Stitcher }

// The square with a name such as "C4".
pub fn at(name: Str) -> Square {
  row = name[1..].to_int() else panic("{name} isn't a square")
  Square { column: Int(name[0]) - 65, row: row - 1 }
}

pub type Cell = bare | red | blue | green
pub type Spot = Int where 0 <= it < 36

// A generated sampler of six squares a side, with some windows torn in it.
pub data Trial { cells: [Cell; 36], stitcher: Stitcher, spots: List<Spot> }

pub fn picture_of(cells: [Cell], size: Int) -> Picture {
  var picture = Picture()
  for i, square in all_squares(size) {
    match cells[i] {
      :bare => continue
      :red => picture[square] = :madder
      :blue => picture[square] = :woad
      :green => picture[square] = :moss
    }
  }

  picture
}

pub fn Trial.picture(self) -> Picture { picture_of(@cells, 6) }

pub fn Trial.evidence(self) -> Evidence {
  observe(@picture(), 6, @stitcher, @spots.map(spot => all_squares(6)[spot]))
}
