// All that the player can know about a sampler without turning it round. The hints are given only
// this, and never the picture.
import ./cloth { Floss, Hole, Picture, Square }
import ./habits { Stitcher, corner_of }
import ./thread { Pass, Stitch, sew }
import ./windows { bares, shows }

// A color, and how many crosses were sewn with it.
pub data Skein { floss: Floss, crosses: Int }

pub data Evidence {
  size: Int,
  stitcher: Stitcher,
  skeins: List<Skein>,
  windows: List<Square>,

  // A strand that shows anywhere can be followed under the paper to both of its holes.
  strands: List<Stitch>,
}

// A cross whose square is given away by one of its holes.
pub data Pin { floss: Floss, square: Square, pass: Pass }

// What lies on the back of one thread. Its two ends are knots, which begin and end at one hole.
pub fn back_of(stitches: [Stitch]) -> List<Stitch> {
  [first, ..] = stitches else return []
  last = stitches[stitches.size - 1]
  [Stitch { ..first, side: :back, to: first.from }]
    + stitches.filter(stitch => stitch.side == :back)
    + [Stitch { ..last, side: :back, from: last.to }]
}

// The colors in a picture, with the commonest first.
pub fn skeins_of(picture: Picture) -> List<Skein> {
  Floss.all
    .map(floss => Skein { floss, crosses: picture.count((_, color) => color == floss) })
    .filter(skein => skein.crosses > 0)
    .sorted_by(skein => -skein.crosses)
}

// The strands of one color that show in any of the windows.
pub fn strands_shown(
  picture: Picture,
  floss: Floss,
  stitcher: Stitcher,
  windows: [Square],
) -> List<Stitch> {
  back_of(sew(picture, floss, stitcher))
    .filter(strand => windows.any(window => shows(window, strand.from.hole, strand.to.hole)))
}

pub fn observe(picture: Picture, size: Int, stitcher: Stitcher, windows: [Square]) -> Evidence {
  skeins = skeins_of(picture)
  strands = skeins.flat_map(skein => strands_shown(picture, skein.floss, stitcher, windows))
  Evidence { size, stitcher, skeins, windows, strands }
}

// Whether this picture would look just the same from behind.
pub fn Evidence.fits(self, picture: Picture) -> Bool {
  picture.all((square, _) => square.is_within(@size))
    and observe(picture, @size, @stitcher, @windows) == self
}

// A pin for each end of each strand, so a cross may have as many as four.
pub fn Evidence.pins(self) -> List<Pin> {
  @strands.flat_map(strand => [@pin(strand.floss, strand.from), @pin(strand.floss, strand.to)])
}

fn Evidence.pin(self, floss: Floss, pass: Pass) -> Pin {
  Pin { floss, square: pass.hole.square(corner_of(@stitcher, pass.step)), pass }
}

// One pin for each pinned cross, which is all that the page needs to label. They're chosen to be in
// the windows if they can, and then to share as few holes as they can.
pub fn Evidence.tags(self) -> List<Pin> {
  var choices = Map<Square, List<Pin>>()
  for pin in @pins() {
    edit pins = choices.get_or_insert(pin.square, [])
    if not pins.has(pin) { pins.push(pin) }
  }

  var tags = List<Pin>()
  for pins in choices.values().sorted_by(pins => pins.count(pin => @is_bared(pin.pass.hole))) {
    best = pins.min_by(
      pin => (not @is_bared(pin.pass.hole), tags.count(tag => tag.pass.hole == pin.pass.hole))
    )
    tags.push(best else panic("a pinned cross has a pin"))
  }

  tags.sorted_by(tag => (Int(tag.floss), tag.pass.cross))
}

// Whether the crosses at both ends of a strand have been charted, so that it has no more to tell.
pub fn Evidence.is_read(self, strand: Stitch, charted: Picture) -> Bool {
  [strand.from, strand.to].all(pass => charted.get(@pin(strand.floss, pass).square) == strand.floss)
}

pub fn Evidence.is_bared(self, hole: Hole) -> Bool { @windows.any(window => bares(window, hole)) }

// The number of each pinned cross in its thread.
pub fn Evidence.numbers(self, floss: Floss) -> Map<Square, Int> {
  Map.of(@pins().filter(pin => pin.floss == floss), pin => (pin.square, pin.pass.cross))
}
