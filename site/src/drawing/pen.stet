// Turns a few points into the SVG path of a smooth line, or of a brush stroke that swells and
// tapers.

pub data Point { x: F64, y: F64 }

pub fn at(x: F64, y: F64) -> Point { Point { x, y } }

fn Point.written(self) -> Text { "{@x.round_to(1)} {@y.round_to(1)}" }

fn Point.moved(self, by: Point, times: F64) -> Point { at(@x + by.x * times, @y + by.y * times) }

pub fn mirrored(points: [Point]) -> List<Point> { points.map(point => at(-point.x, point.y)) }

// The direction of travel at a point, from its neighbor on one side to its neighbor on the other.
fn heading(points: [Point], index: Int) -> Point {
  points[min(index + 1, points.size - 1)].moved(points[max(index - 1, 0)], -1.0)
}

// How far along a heading a curve's control point goes.
fn pull(ahead: Point, span: Point, is_taut: Bool) -> F64 {
  if not is_taut { return 1.0 / 6.0 }
  min(1.0 / 6.0, 0.7 * span.x.hypot(span.y) / max(ahead.x.hypot(ahead.y), 0.001))
}

// A Catmull-Rom spline from the first point, where the pen already is, through all the others.
// A taut one never swings so wide on a short span that it loops, which would break a brush stroke.
fn curves(points: [Point], is_taut: Bool = false) -> Text {
  var path = ""
  for index in 1..points.size {
    (from, to) = (points[index - 1], points[index])
    (start, end) = (heading(points, index - 1), heading(points, index))
    span = to.moved(from, -1.0)
    leaving = from.moved(start, pull(start, span, is_taut))
    arriving = to.moved(end, -pull(end, span, is_taut))
    path.add("C{leaving.written()} {arriving.written()} {to.written()}")
  }

  path
}

pub fn line(points: [Point]) -> Text { "M{points[0].written()}{curves(points)}" }

// A closed shape, with a corner wherever one edge meets the next.
pub fn shape(edges: [List<Point>], is_taut: Bool = false) -> Text {
  var path = ""
  for index, edge in edges {
    path.add(if index == 0 { "M" } else { "L" })
    path.add("{edge[0].written()}{curves(edge, is_taut: is_taut)}")
  }

  path + "Z"
}

// The outline of a stroke that's `width` across in the middle and comes nearly to a point at each
// end. Every outline winds the same way, so strokes that cross in one path leave no hole.
pub fn brush(points: [Point], width: F64, is_taut: Bool = false) -> Text {
  var left = List<Point>(), right = List<Point>()
  for index, point in points {
    along = F64(index) / F64(points.size - 1)
    swell = 0.2 + 0.8 * (4.0 * along * (1.0 - along)).sqrt()
    ahead = heading(points, index)
    reach = width * swell / 2.0 / max(ahead.x.hypot(ahead.y), 0.001)
    left.push(point.moved(at(ahead.y, -ahead.x), reach))
    right.push(point.moved(at(-ahead.y, ahead.x), reach))
  }

  shape([left, right.reversed()], is_taut: is_taut)
}

pub fn oval(center: Point, across: F64, down: F64) -> Text {
  (left, right) = (at(center.x - across, center.y), at(center.x + across, center.y))
  arc = "A{at(across, down).written()} 0 0 1 "
  "M{left.written()}{arc}{right.written()}{arc}{left.written()}Z"
}

// A measuring line, with a tick across each end.
pub fn caliper(from: Point, to: Point) -> Text {
  ahead = to.moved(from, -1.0)
  tick = 4.0 / max(ahead.x.hypot(ahead.y), 0.001)
  var path = "M{from.written()}L{to.written()}"
  for end in [from, to] {
    across = at(ahead.y, -ahead.x)
    path.add("M{end.moved(across, tick).written()}L{end.moved(across, -tick).written()}")
  }

  path
}

expect line([at(0.0, 0.0), at(6.0, 0.0), at(6.0, 6.0)]) == "M0 0C1 0 5 -1 6 0C7 1 6 5 6 6"
expect oval(at(10.0, 0.0), 2.0, 1.0) == "M8 0A2 1 0 0 1 12 0A2 1 0 0 1 8 0Z"
expect caliper(at(0.0, 0.0), at(10.0, 0.0)) == "M0 0L10 0M0 -4L0 4M10 -4L10 4"
