// Pictures written as text, with a letter for each cross and a dot for each bare square.
import ./cloth { Floss, Picture, Square }

table floss_for(letter: u8) -> Floss? {
  'r'  => :madder
  'o'  => :rust
  'y'  => :weld
  'g'  => :moss
  'b'  => :woad
  'p'  => :rose
  'w'  => :walnut
  's'  => :slate
  'k'  => :soot
  else => none
}

// Reads a pattern whose rows are parted by spaces or line breaks.
pub fn read_pattern(pattern: Str) -> Picture {
  var picture = Picture()
  for row, letters in pattern.words().list() {
    for column, letter in letters.bytes {
      if floss_for(letter) is some(floss) { picture[Square { column, row }] = floss }
    }
  }

  picture
}

// The same picture, as it's seen from the other side of the cloth.
pub fn mirrored(picture: Picture, size: Int) -> Picture {
  var turned = Picture()
  for square, floss in picture {
    turned[Square { ..square, column: size - 1 - square.column }] = floss
  }

  turned
}

expect read_pattern("r. .b").map((square, floss) => "{square.name()} {floss.label}")
  == ["A1 red", "B2 blue"]

expect mirrored(read_pattern("rr. ..b ..."), 3) == read_pattern(".rr b.. ...")
