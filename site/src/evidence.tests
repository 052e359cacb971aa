import ./helpers { Spot, Trial, at, picture_of, touches }
import ./patterns { read_pattern }
import ./thread { crosses_of }

fn names(evidence: Evidence) -> List<Text> {
  evidence.strands.map(strand => "{strand.from.name()}-{strand.to.name()}")
}

const corners = read_pattern("r...r ..... ..... ..... r...r")

test "whole paper shows no thread, but the colors are known" {
  evidence = observe(corners, 5, :ada, [])
  expect evidence.strands.is_empty()
  expect evidence.skeins == [Skein { floss: :madder, crosses: 4 }]
}

test "a window shows the knot and the strands at its holes" {
  expect names(observe(corners, 5, :ada, [at("A1")])) == ["1a-1a", "1b-1c", "1d-2a"]
}

test "a strand that's only carried past a window shows too" {
  evidence = observe(corners, 5, :ada, [at("C3")])
  expect names(evidence) == ["2d-3a"]
  expect evidence.pins().map(pin => pin.square.name()) == ["E1", "A5"]
}

test "another picture fits only if it looks the same through the windows" {
  evidence = observe(corners, 5, :ada, [at("C3")])
  expect evidence.fits(corners)
  expect evidence.fits(read_pattern(".r..r ..... ..... ..... r...r"))
  expect not evidence.fits(read_pattern("r..r. ..... ..... ..... r...r"))
  expect not evidence.fits(read_pattern("r...r ..... ..... ..... r..rr"))
  expect not evidence.fits(read_pattern("r...r ..... ..... ..... r....r"))
}

test "a color fits by its own count and strands, whatever the others are like" {
  evidence = observe(read_pattern("r...r ..b.. ..... ..... r...r"), 5, :ada, [at("C4")])
  (pattern, fitting) = each(
    ("r...r ..b.. ..... ..... r...r", "red blue"),
    ("r...r ..... ..... ..... r...r", "red"),
    ("r...r ..... ..b.. ..... r...r", "red"),
    ("r..r. ..b.. ..... ..... r...r", "blue"),

    // The extra blue cross shows nowhere, so only the count is against it.
    ("rb..r ..b.. ..... ..... r...r", "red"),
  )
  skeins = evidence.skeins.filter(skein => evidence.fits_color(read_pattern(pattern), skein))
  expect skeins.map(skein => skein.floss.label).join(" ") == fitting
}

// So the advice always has a color to name.
test "a chart in the sampler's colors fits just when each color does" (
  trial: Trial,
  one: Spot,
  other: Spot,
) {
  evidence = trial.evidence()
  var cells = trial.cells
  cells.swap(one, other)
  charted = picture_of(cells, 6)
  expect evidence.fits(charted) == evidence.skeins.all(skein => evidence.fits_color(charted, skein))
  for skein in evidence.skeins {
    if crosses_of(charted, skein.floss, :rows) == crosses_of(trial.picture(), skein.floss, :rows) {
      expect evidence.fits_color(charted, skein)
    }
  }
}

test "every pin is on the cross that it names" (trial: Trial) {
  for pin in trial.evidence().pins() {
    crosses = crosses_of(trial.picture(), pin.floss, trial.stitcher.route)
    expect crosses[pin.pass.cross - 1] == pin.square
  }
}

test "every cross that touches a window is pinned" (trial: Trial) {
  evidence = trial.evidence()
  for square, floss in trial.picture() {
    if evidence.windows.any(window => touches(window, square)) {
      expect evidence.numbers(floss).has(square)
    }
  }
}

test "each pinned cross gets exactly one tag, and it's one of its own pins" (trial: Trial) {
  (pins, tags) = (trial.evidence().pins(), trial.evidence().tags())
  expect tags.all(tag => pins.has(tag))
  expect pins.all(pin => tags.count(tag => tag.square == pin.square) == 1)
}
