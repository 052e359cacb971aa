// Samplers, pictures and slow models that the tests share.
import random
import ./cloth { Floss, Picture, Square, all_squares }
import ./clues { clues_of }
import ./deduction { deduce }
import ./evidence { Evidence, observe, strands_shown }
import ./game { Chart, Mark }
import ./habits { Stitcher }
import ./patterns { read_pattern }
import ./samplers { samplers }

// The square with a name such as "C4".
pub fn at(name: Str) -> Square {
  row = name[1..].to_int() else panic("{name} isn't a square")
  Square { column: Int(name[0]) - 65, row: row - 1 }
}

pub fn squares_at(names: Str) -> List<Square> { names.words().list().map(at) }

// Whether a window bares any of a square's four holes.
pub fn touches(window: Square, square: Square) -> Bool {
  (square.column - window.column).abs() <= 1 and (square.row - window.row).abs() <= 1
}

pub const duckling = samplers[0]
pub const whale = samplers[5]
pub const frog = samplers[7]
pub const owl = samplers[8]
pub const fox = samplers[11]

// The duckling with one of its crosses moved.
pub fn moved_duckling(from: Str, to: Str) -> Picture {
  var picture = duckling.picture()
  floss = picture.swap_remove(at(from)) else panic("{from} has no cross")
  picture[at(to)] = floss
  picture
}

pub const lame_duckling = moved_duckling("D6", "E6")

// The fox with a gray cross and a black one swapped.
pub fn swapped_fox() -> Picture {
  var picture = fox.picture()
  picture[at("I7")] = :soot
  picture[at("H6")] = :slate
  picture
}

// With a cross in every square and no window, a single bare square dooms an attempt, so the search
// gives up.
pub const crowded = read_pattern("rgbrgb gbrgbr brgbrg rgbrgb gbrgbr brgbrg")

pub fn crowded_evidence() -> Evidence { observe(crowded, 6, :ada, []) }

pub fn one_color_of(take picture: Picture, floss: Floss) -> Picture {
  picture.retain((_, color) => color == floss)
  picture
}

pub fn chart_of(picture: Picture) -> Chart {
  Map.of(picture.map((square, floss) => (square, Mark.cross(floss))), entry => entry)
}

pub type Cell = bare | red | blue | green
pub type Spot = Int where 0 <= it < 36

// A generated sampler of six squares a side, with some windows torn in it.
pub data Trial { cells: [Cell; 36], stitcher: Stitcher, spots: List<Spot> }

pub fn picture_of(cells: [Cell], size: Int) -> Picture {
  var picture = Picture()
  for i, square in all_squares(size) {
    match cells[i] {
      :bare => continue
      :red => picture[square] = :madder
      :blue => picture[square] = :woad
      :green => picture[square] = :moss
    }
  }

  picture
}

pub fn Trial.picture(self) -> Picture { picture_of(@cells, 6) }

pub fn Trial.evidence(self) -> Evidence {
  observe(@picture(), 6, @stitcher, @spots.map(spot => all_squares(6)[spot]))
}

pub type SmallSpot = Int where 0 <= it < 16

// A generated sampler of four squares a side, with so few crosses that every rival can be listed.
pub data SmallTrial {
  reds: [SmallSpot; 3],
  blues: [SmallSpot; 2],
  stitcher: Stitcher,
  window: SmallSpot,
}

pub fn SmallTrial.evidence(self) -> Evidence {
  squares = all_squares(4)
  var picture = Picture()
  for spot in @reds { picture[squares[spot]] = :madder }
  for spot in @blues { picture[squares[spot]] = :woad }
  observe(picture, 4, @stitcher, [squares[@window]])
}

// Some different squares of a cloth, which are the same for the same seed.
pub fn scattered(size: Int, count: Int, seed: Int) -> List<Square> {
  var squares = all_squares(size), rng = random.new(seed)
  rng.shuffle(edit squares)
  squares[..count]
}

// A sampler of six squares a side, with three colors and from two to seven windows.
pub fn busy_evidence(seed: Int) -> Evidence {
  flosses: List<Floss> = [:madder, :madder, :madder, :woad, :woad, :moss, :moss]
  var picture = Picture()
  for i, square in scattered(6, flosses.size, seed) { picture[square] = flosses[i] }
  observe(picture, 6, Stitcher.all[seed % 4], scattered(6, 2 + seed / 4 % 6, seed + 1000))
}

// Whether the clues leave something in doubt, but not so much that there are millions of pictures.
pub fn is_worth_listing(evidence: Evidence) -> Bool {
  deduction = deduce(clues_of(evidence))
  doubtful = all_squares(evidence.size).count(
    square => not deduction.crosses.has(square)
      and evidence.skeins.any(skein => deduction.allows(square, skein.floss))
  )
  1 <= doubtful <= 14
}

// Every picture that fits, found the slow way: by sewing each color in every set of squares.
pub fn all_that_fit(evidence: Evidence) -> List<Picture> {
  var pictures = [Picture()].list()
  for skein in evidence.skeins {
    shown = evidence.strands.filter(strand => strand.floss == skein.floss)
    layers = subsets(all_squares(evidence.size), skein.crosses)
      .map(squares => Map.of(squares, square => (square, skein.floss)))
      .filter(
        layer => strands_shown(layer, skein.floss, evidence.stitcher, evidence.windows) == shown
      )
    pictures = pictures.flat_map(picture => layers.filter_map(layer => overlaid(picture, layer)))
  }

  pictures
}

fn subsets(squares: [Square], count: Int) -> List<List<Square>> {
  if count == 0 { return [[]] }
  if squares.size < count { return [] }
  subsets(squares[1..], count - 1).map(rest => [squares[0]] + rest) + subsets(squares[1..], count)
}

fn overlaid(take picture: Picture, layer: Picture) -> Picture? {
  for square, floss in layer {
    if picture.has(square) { return none }
    picture[square] = floss
  }

  picture
}
