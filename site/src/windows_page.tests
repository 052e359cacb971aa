// These read back the outlines of the windows, to see just where the page shows linen.
import test_tabs { BrowserTab, css, open_tab }
import ./app
import ./cloth { Hole }
import ./shapes { Point, point_of }
import ./steps { tear_at, windows }

with test_tabs

type Outline = List<Point>

fn point_in(text: Str) -> Point {
  [x, y] =
    text.words().list().filter_map(word => word.to_float()) else panic("{text} isn't a point")
  Point { x, y }
}

// The corners of a path of straight lines, moved by the transform of the element that `places` it.
fn outline(tab: BrowserTab, path: Str, places: Str) -> Outline {
  shift = tab.attribute(css(places), "transform") else panic("{places} isn't placed")
  middle = point_in(shift.replace("translate(", "").replace(")", ""))
  steps = tab.attribute(css(path), "d") else panic("{path} isn't a path")
  corners = steps.replace("M", "").replace("Z", "").split('L').list().map(point_in)
  corners.map(corner => Point { x: middle.x + corner.x, y: middle.y + corner.y })
}

// The holes in the lower layer of the paper, with the old tear first.
fn linen(tab: BrowserTab) -> List<Outline> {
  List.filled_by(windows(tab), i => {
    window = "#torn-core g:nth-of-type({i + 1})"
    outline(tab, "{window} path", window)
  })
}

// A point is inside an outline if a line from it to the right crosses the edge an odd number of
// times.
fn is_inside(point: Point, corners: Outline) -> Bool {
  var is_odd = false
  for i, from in corners {
    to = corners[(i + 1) % corners.size]
    if (from.y > point.y) == (to.y > point.y) { continue }
    if from.toward(to, (point.y - from.y) / (to.y - from.y)).x > point.x { is_odd = not is_odd }
  }

  is_odd
}

fn crosses(from: Hole, to: Hole, outlines: [Outline]) -> Bool {
  walk = List.filled_by(201, step => point_of(from).toward(point_of(to), F64(step) / 200.0))
  outlines.any(corners => walk.any(point => is_inside(point, corners)))
}

fn is_drawn(tab: BrowserTab, from: Hole, to: Hole) -> Bool {
  (start, end) = (point_of(from).text(), point_of(to).text())
  tab.count(css(".stage .strand .core[d^=\"M{start}Q\"][d$=\" {end}\"]")) > 0
}

test "the whale's gray 2d to 3a just misses a window at G3, and so crosses no linen" {
  tab = open_tab("/")
  tab.click("Sampler 6")
  tear_at(tab, "G3")
  expect tab.count(css(".tag")) == 23
  (from, to) = (Hole { x: 5, y: 0 }, Hole { x: 6, y: 7 })
  expect not is_drawn(tab, from, to) and not crosses(from, to, linen(tab))

  // Gray 1d to 2a runs close by, and does show.
  (near_from, near_to) = (Hole { x: 4, y: 7 }, Hole { x: 6, y: 0 })
  expect is_drawn(tab, near_from, near_to) and crosses(near_from, near_to, linen(tab))
}

test "the fox's orange 16b to 17a just misses the old tear, and so crosses no linen" {
  tab = open_tab("/")
  tab.click("Sampler 12")
  expect tab.count(css(".tag")) == 13
  (from, to) = (Hole { x: 2, y: 7 }, Hole { x: 9, y: 1 })
  expect not is_drawn(tab, from, to) and not crosses(from, to, linen(tab))
}
