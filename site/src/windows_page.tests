// These read back the outlines of the windows, to see just where the page shows linen.
import test_tabs { BrowserTab, css, open_tab }
import ./cloth { Hole, Square, all_squares }
import ./helpers { fox, scattered }
import ./samplers { Sampler, samplers }
import ./shapes { Point, middle_of, point_of }
import ./steps { store_game, tear_at, windows }
import ./thread { sew }

with test_tabs

type Outline = List<Point>

fn point_in(text: Str) -> Point {
  [x, y] =
    text.words().list().filter_map(word => word.to_float()) else panic("{text} isn't a point")
  Point { x, y }
}

// The corners of a path of straight lines, moved by the transform of the element that `places` it.
fn outline(tab: BrowserTab, path: Str, places: Str) -> Outline {
  shift = tab.attribute(css(places), "transform") else panic("{places} isn't placed")
  middle = point_in(shift.replace("translate(", "").replace(")", ""))
  steps = tab.attribute(css(path), "d") else panic("{path} isn't a path")
  corners = steps.replace("M", "").replace("Z", "").split('L').list().map(point_in)
  corners.map(corner => Point { x: middle.x + corner.x, y: middle.y + corner.y })
}

// The holes in the lower layer of the paper, with the old tear first.
fn linen(tab: BrowserTab) -> List<Outline> {
  List.filled_by(windows(tab), i => {
    window = "#torn-core g:nth-of-type({i + 1})"
    outline(tab, "{window} path", window)
  })
}

// A point is inside an outline if a line from it to the right crosses the edge an odd number of
// times.
fn is_inside(point: Point, corners: Outline) -> Bool {
  var is_odd = false
  for i, from in corners {
    to = corners[(i + 1) % corners.size]
    if (from.y > point.y) == (to.y > point.y) { continue }
    if from.toward(to, (point.y - from.y) / (to.y - from.y)).x > point.x { is_odd = not is_odd }
  }

  is_odd
}

fn crosses(from: Hole, to: Hole, outlines: [Outline]) -> Bool {
  walk = List.filled_by(201, step => point_of(from).toward(point_of(to), F64(step) / 200.0))
  outlines.any(corners => walk.any(point => is_inside(point, corners)))
}

fn is_drawn(tab: BrowserTab, from: Hole, to: Hole) -> Bool {
  (start, end) = (point_of(from).text(), point_of(to).text())
  tab.count(css(".stage .strand .core[d^=\"M{start}Q\"][d$=\" {end}\"]")) > 0
}

test "the whale's gray 2d to 3a just misses a window at G3, and so crosses no linen" {
  tab = open_tab("/")
  tab.click("Sampler 6")
  tear_at(tab, "G3")
  expect tab.count(css(".tag")) == 23
  (from, to) = (Hole { x: 5, y: 0 }, Hole { x: 6, y: 7 })
  expect not is_drawn(tab, from, to) and not crosses(from, to, linen(tab))

  // Gray 1d to 2a does show, in the old tear.
  (near_from, near_to) = (Hole { x: 4, y: 7 }, Hole { x: 6, y: 0 })
  expect is_drawn(tab, near_from, near_to) and crosses(near_from, near_to, linen(tab))
}

test "the fox's orange 16b to 17a just misses the old tear, and so crosses no linen" {
  tab = open_tab("/")
  tab.click("Sampler 12")
  expect tab.count(css(".tag")) == 13
  (from, to) = (Hole { x: 2, y: 7 }, Hole { x: 9, y: 1 })
  expect not is_drawn(tab, from, to) and not crosses(from, to, linen(tab))
}

fn show_torn(tab: BrowserTab, sampler: Sampler, torn: [Square]) {
  store_game(tab, sampler, torn)
  expect windows(tab) == 1 + torn.count(square => square != sampler.old_tear)
}

test "in real games, every strand that crosses the linen is drawn" {
  set_time_limit(120s)
  tab = open_tab("/")
  var crossings = 0
  for seed, sampler in samplers {
    show_torn(tab, sampler, scattered(sampler.size(), sampler.tears, seed))
    outlines = linen(tab)
    for skein in sampler.skeins() {
      for stitch in sew(sampler.picture(), skein.floss, sampler.stitcher) {
        if stitch.side == :front or not crosses(stitch.from.hole, stitch.to.hole, outlines) {
          continue
        }

        expect is_drawn(tab, stitch.from.hole, stitch.to.hole)
        crossings += 1
      }
    }
  }

  expect crossings > 500
}

// A window's true rim is half the square root of five squares from its middle.
const rim = 111.8

// Whether an outline is ragged, and nearly fills a window's rim. The rim is round, so if the
// corners are within it then so are the sides. A line that's drawn along them needs some `room`.
fn fills_rim(corners: Outline, window: Square, room: F64 = 0.0) -> Bool {
  middle = middle_of(window)
  reaches = corners.map(corner => (corner.x - middle.x).hypot(corner.y - middle.y)).sorted()
  (least, most) = (reaches[0], reaches[reaches.size - 1])
  0.85 * rim < least and least + 4.0 < most and most + room < rim
}

// The fox has every square that any sampler has.
test "a window in any square shows linen only within its rim, in the frame and on the wall" {
  set_time_limit(120s)
  tab = open_tab("/")
  for torn in all_squares(fox.size()).filter(square => square != fox.old_tear).chunks(fox.tears) {
    show_torn(tab, fox, torn)
    outlines = linen(tab)
    for i, window in [fox.old_tear] + torn {
      expect fills_rim(outlines[i], window)
      on_wall = ".hanging[aria-current] .paper path:nth-of-type({i + 1})"
      expect fills_rim(outline(tab, on_wall, on_wall), window)
    }
  }
}

test "the ring on any square is within the rim, and goes round just the linen that's then shown" {
  set_time_limit(120s)
  tab = open_tab("/")
  for torn in all_squares(fox.size()).filter(square => square != fox.old_tear).chunks(fox.tears) {
    show_torn(tab, fox, [])
    tab.press("t")
    var rings = List<Outline>()
    for window in torn {
      tab.focus(window.name())
      ring = outline(tab, ".tear-ring", ".tear-ring")

      // The ring's line is four wide.
      expect fills_rim(ring, window, room: 2.0)
      rings.push(ring)
    }

    show_torn(tab, fox, torn)
    expect linen(tab)[1..] == rings
  }
}
