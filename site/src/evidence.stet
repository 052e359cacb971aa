// All that the player can know about a sampler without turning it round. The hints are given only
// this, and never the picture.
import ./backs {
  are_numbers_of, are_skeins_of, is_join_seen, is_on_back, is_on_cloth, is_pinned, is_read_truly,
  is_seen, is_seen_on_back, misses_no_join, misses_nothing, would_show,
}
import ./cloth { Corner, Floss, Hole, Picture, Square, count_crosses }
import ./habits { Step, Stitcher, corner_of }
import ./numbering { total_of }
import ./thread { Pass, Stitch, joins, sew, visits_crosses }
import ./windows { bared_ends_show, bares, is_within_rim, shows }

part proofs/evidence

// A color, and how many crosses were sewn with it.
pub data Skein { floss: Floss, crosses: Int }

pub data Evidence {
  size: Int,
  stitcher: Stitcher,
  skeins: List<Skein>,
  windows: List<Square>,

  // A strand that shows anywhere can be followed under the paper to both of its holes.
  strands: List<Stitch>,
}

// A cross whose square is given away by one of its holes.
pub data Pin { floss: Floss, square: Square, pass: Pass }

// What lies on the back of one thread. Its two ends are knots, which begin and end at one hole.
pub fn back_of(stitches: [Stitch]) -> List<Stitch> {
  claim every strand: Stitch { result.has(strand) == is_on_back(strand, stitches) }

  [first, ..] = stitches else return []
  last = stitches[stitches.size - 1]
  [Stitch { ..first, side: :back, to: first.from }]
    + stitches.filter(stitch => stitch.side == :back)
    + [Stitch { ..last, side: :back, from: last.to }]
}

// The colors in a picture, with the commonest first.
pub fn skeins_of(picture: Picture) -> List<Skein> {
  claim are_skeins_of(result, picture)
  claim every skein in result { skein.crosses > 0 }

  counted = Floss.all.map(floss => Skein { floss, crosses: count_crosses(picture, floss) })
  used = counted.filter(skein => skein.crosses > 0)
  prove every _, floss in picture {
    counted[Int(floss)].floss == floss and used.has(counted[Int(floss)])
  }

  used.sorted_by(skein => -skein.crosses)
}

// The strands of one color that show in any of the windows.
pub fn strands_shown(
  picture: Picture,
  floss: Floss,
  stitcher: Stitcher,
  windows: [Square],
) -> List<Stitch> {
  // Nothing on the back is left out if it passes through a window, and nothing else is given away.
  claim every strand: Stitch {
    result.has(strand) == would_show(strand, picture, floss, stitcher, windows)
  }

  claim every strand in result {
    strand.side == :back and is_seen(strand.from.hole, strand.to.hole, windows)
  }

  claim every strand in result {
    strand.floss == floss and is_read_truly(strand, picture, stitcher)
  }

  claim misses_nothing(result, picture, floss, stitcher, windows)
  claim misses_no_join(result, picture, floss, stitcher, windows)

  stitches = sew(picture, floss, stitcher)
  shown = seen_on_back(stitches, windows)
  proof bared_holes_pin(stitches, shown, picture, floss, stitcher, windows)
  proof seen_joins_pin(stitches, shown, floss, stitcher, windows)
  shown
}

fn seen_on_back(stitches: [Stitch], windows: [Square]) -> List<Stitch> {
  claim is_seen_on_back(result, stitches, windows)

  back_of(stitches)
    .filter(strand => windows.any(window => shows(window, strand.from.hole, strand.to.hole)))
}

pub fn observe(picture: Picture, size: Int, stitcher: Stitcher, windows: [Square]) -> Evidence {
  claim result.size == size and result.stitcher == stitcher and result.windows == windows
  claim if is_on_cloth(picture, size) { result.agrees_with(picture) }
  claim result.is_back_of(picture)
  claim every skein in result.skeins { skein.crosses > 0 }

  // Nothing is given away but strands on the back that pass through a window.
  claim every strand in result.strands {
    strand.side == :back and is_seen(strand.from.hole, strand.to.hole, windows)
  }

  skeins = skeins_of(picture)
  strands = skeins.flat_map(skein => strands_shown(picture, skein.floss, stitcher, windows))
  prove every strand in strands { would_show(strand, picture, strand.floss, stitcher, windows) }
  prove every strand: Stitch {
    if would_show(strand, picture, strand.floss, stitcher, windows) { strands.has(strand) }
  } by {
    prove total_of(picture, strand.floss) > 0
    prove any skein in skeins { skein.floss == strand.floss }
  }

  // What each color's strands pin, all of the strands pin too.
  prove every floss: Floss {
    misses_nothing(strands, picture, floss, stitcher, windows)
      and misses_no_join(strands, picture, floss, stitcher, windows)
  } by {
    if skeins.first_where(skein => skein.floss == floss) is some(skein) {
      own = strands_shown(picture, skein.floss, stitcher, windows)
      prove every strand in own { strands.has(strand) }
      more_strands_miss_less(own, strands, picture, floss, stitcher, windows)
    } else {
      prove every square: Square { picture.get(square) != floss }
    }
  }

  Evidence { size, stitcher, skeins, windows, strands }
}

// Whether this picture would look just the same from behind.
pub fn Evidence.fits(self, picture: Picture) -> Bool {
  claim if result { @agrees_with(picture) }
  claim if result { @is_back_of(picture) }

  picture.all((square, _) => square.is_within(@size))
    and observe(picture, @size, @stitcher, @windows) == self
}

// Whether one of its colors would, whatever the others are like.
pub fn Evidence.fits_color(self, picture: Picture, skein: Skein) -> Bool {
  count_crosses(picture, skein.floss) == skein.crosses
    and strands_shown(picture, skein.floss, @stitcher, @windows)
      == @strands.filter(strand => strand.floss == skein.floss)
}

// The test isn't so strict that it turns away the picture that the evidence came from.
pub proof fn a_picture_fits_itself(
  picture: Picture,
  size: Int,
  stitcher: Stitcher,
  windows: [Square],
) {
  claim if observe(picture, size, stitcher, windows) returns evidence {
    evidence.fits(picture) == is_on_cloth(picture, size)
  }
}

// A pin for each end of each strand, so a cross may have as many as four.
pub fn Evidence.pins(self) -> List<Pin> {
  claim every pin in result { @is_pin(pin) }
  claim every strand in @strands {
    every pass in [strand.from, strand.to] {
      any pin in result { pin.floss == strand.floss and pin.pass == pass }
    }
  }

  @strands.flat_map(strand => [@pin(strand.floss, strand.from), @pin(strand.floss, strand.to)])
}

fn Evidence.pin(self, floss: Floss, pass: Pass) -> Pin {
  Pin { floss, square: pass.hole.square(corner_of(@stitcher, pass.step)), pass }
}

// One pin for each pinned cross, which is all that the page needs to label. They're chosen to be in
// the windows if they can, and then to share as few holes as they can.
pub fn Evidence.tags(self) -> List<Pin> {
  claim every tag in result { @is_pin(tag) }

  var choices = Map<Square, List<Pin>>()
  for pin in @pins() {
    invariant every _, pins in choices {
      every choice in pins { @is_pin(choice) }
    }

    edit pins = choices.get_or_insert(pin.square, [])
    if not pins.has(pin) { pins.push(pin) }
  }

  var tags = List<Pin>()
  for pins in choices.values().sorted_by(pins => pins.count(pin => @is_bared(pin.pass.hole))) {
    invariant every tag in tags { @is_pin(tag) }

    best = pins.min_by(
      pin => (not @is_bared(pin.pass.hole), tags.count(tag => tag.pass.hole == pin.pass.hole))
    )
    tags.push(best else panic("a pinned cross has a pin"))
  }

  tags.sorted_by(tag => (Int(tag.floss), tag.pass.cross))
}

// The tags whose crosses aren't charted in their color.
pub fn uncharted(tags: [Pin], charted: Picture) -> List<Pin> {
  tags.filter(tag => charted.get(tag.square) != tag.floss)
}

// Whether the crosses at both ends of a strand have been charted, so that it has no more to tell.
pub fn Evidence.is_read(self, strand: Stitch, charted: Picture) -> Bool {
  [strand.from, strand.to].all(pass => charted.get(@pin(strand.floss, pass).square) == strand.floss)
}

pub fn Evidence.is_bared(self, hole: Hole) -> Bool {
  claim result == any window in @windows { is_within_rim(window, hole) }

  @windows.any(window => bares(window, hole))
}

// The number of each pinned cross in its thread.
pub fn Evidence.numbers(self, floss: Floss) -> Map<Square, Int> {
  claim every square: Square {
    result.has(square) == is_pinned(square, floss, @strands, @stitcher)
  }

  claim every picture: Picture {
    if @agrees_with(picture) { are_numbers_of(result, picture, floss, @stitcher.route) }
  }

  Map.of(@pins().filter(pin => pin.floss == floss), pin => (pin.square, pin.pass.cross))
}

// The rest of this file is only for claims.

// What Evidence.fits finds: the picture has the right crosses, and would show the same strands.
pub spec fn could_be(picture: Picture, evidence: Evidence) -> Bool {
  evidence.agrees_with(picture) and evidence.is_back_of(picture)
}

// The strands are just those that would show if this picture were sewn.
pub spec fn Evidence.is_back_of(self, picture: Picture) -> Bool {
  every strand: Stitch {
    @strands.has(strand) == would_show(strand, picture, strand.floss, @stitcher, @windows)
  }
}

// All that the hints may take the evidence to say about a picture. It's so of every one that fits.
pub spec fn Evidence.agrees_with(self, picture: Picture) -> Bool {
  is_on_cloth(picture, @size)
    and are_skeins_of(@skeins, picture)
    and (every strand in @strands { is_read_truly(strand, picture, @stitcher) })
    and (every floss: Floss {
      misses_nothing(@strands, picture, floss, @stitcher, @windows)
    })
    and (every floss: Floss {
      misses_no_join(@strands, picture, floss, @stitcher, @windows)
    })
}

pub spec fn Evidence.is_pin(self, pin: Pin) -> Bool {
  pin.pass.is_on(pin.square, @stitcher) and any strand in @strands {
    strand.floss == pin.floss and (strand.from == pin.pass or strand.to == pin.pass)
  }
}
