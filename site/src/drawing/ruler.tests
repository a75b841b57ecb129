// Measures a portrait from its SVG paths alone, as a reader with a ruler might. It mustn't use
// Anatomy, whose mistakes it's there to catch.
import math { pi }
import ../face { Face, Feature }
import ./layer_order { paths_of }
import ./pen { Point, at }

fn commands_in(part: Str) -> List<Text> {
  part.replace("Z", "").replace("L", "C").replace("A", "C").split('C').list().map(it => Text(it))
}

// The points that each part of a path passes through. A command's last two numbers are its end.
pub fn lines_in(path: Str) -> List<List<Point>> {
  var lines = List<List<Point>>()
  for part in path.split('M').list()[1..] {
    lines.push(commands_in(part).map(command => {
      [x, y] = command.words().list().last_items(2).filter_map(word => word.to_float()) else {
        panic("a command doesn't end at a point")
      }

      at(x, y)
    }))
  }

  lines
}

// Points all along each part of a path.
pub fn edges_in(path: Str) -> List<List<Point>> {
  path.split('M').list()[1..].map(part => {
    var points = List<Point>()
    for command in commands_in(part) {
      numbers = command.words().list().filter_map(word => word.to_float())
      if points.last() is some(start) {
        points += List.filled_by(12, step => on_command(start, numbers, F64(step + 1) / 12.0))
      } else {
        points.push(at(numbers[0], numbers[1]))
      }
    }

    points
  })
}

fn on_command(start: Point, numbers: [F64], along: F64) -> Point {
  // An arc is always the upper or lower half of an oval, drawn clockwise.
  if numbers is [across, down, _, _, _, end_x, _] {
    angle = pi * (along + if end_x > start.x { 1.0 } else { 0.0 })
    return at((start.x + end_x) / 2.0 + across * angle.cos(), start.y + down * angle.sin())
  }

  on_curve([start].list() + numbers.chunks(2).map(pair => at(pair[0], pair[1])), along)
}

// De Casteljau's construction of a Bézier curve.
fn on_curve(controls: [Point], along: F64) -> Point {
  if controls.size == 1 { return controls[0] }
  between = List.filled_by(controls.size - 1, i => {
    (a, b) = (controls[i], controls[i + 1])
    at(a.x + (b.x - a.x) * along, a.y + (b.y - a.y) * along)
  })

  on_curve(between, along)
}

// How many times a closed edge goes round a point, which is 0 for a point that's outside it.
pub fn winding(edge: [Point], point: Point) -> Int {
  var turns = 0, a = edge[edge.size - 1]
  for b in edge {
    if (a.y > point.y) != (b.y > point.y)
        and point.x < a.x + (b.x - a.x) * (point.y - a.y) / (b.y - a.y) {
      turns += if b.y > a.y { 1 } else { -1 }
    }

    a = b
  }

  turns
}

// Whether all of the lips' ink is on the paper that fills the head.
pub fn is_mouth_on_head(face: Face) -> Bool {
  paths = paths_of(face)
  [edge] = edges_in(paths[:head_fill]) else panic("the head is one shape")
  [_outline, _short_fringe, _long_fringe, lips, ..] = edges_in(paths[:head_lines]) else {
    panic("the head's lines have changed")
  }

  lips.all(point => winding(edge, point) != 0)
}

pub fn distance(a: Point, b: Point) -> F64 { (a.x - b.x).hypot(a.y - b.y) }

// A brush stroke goes out along one edge and back along the other. `spine` runs between them.
pub data Stroke { spine: List<Point>, weight: F64 }

fn stroke_within(edge: List<Point>) -> Stroke {
  pairs = List.filled_by(edge.size / 2, i => (edge[i], edge[edge.size - 1 - i]))
  Stroke {
    spine: pairs.map(((a, b)) => at((a.x + b.x) / 2.0, (a.y + b.y) / 2.0)),
    weight: greatest(pairs.map(((a, b)) => distance(a, b))),
  }
}

fn strokes_in(path: Str) -> List<Stroke> { lines_in(path).map(stroke_within) }

fn greatest(lengths: [F64]) -> F64 { lengths.max() else panic("there's nothing to measure") }

pub fn Stroke.left(self) -> F64 { -greatest(@spine.map(point => -point.x)) }

pub fn Stroke.right(self) -> F64 { greatest(@spine.map(point => point.x)) }

pub fn Stroke.top(self) -> F64 { -greatest(@spine.map(point => -point.y)) }

pub fn Stroke.bottom(self) -> F64 { greatest(@spine.map(point => point.y)) }

// Leaves off some points at each end.
pub fn Stroke.trimmed(self, count: Int) -> Stroke {
  Stroke { ..self, spine: @spine[count..@spine.size - count].list() }
}

// Of each pair, the one on the right of the picture comes first.
pub data Ink {
  hair: Stroke,
  ears: List<Stroke>,
  outline: Stroke,
  fringes: List<Stroke>,
  lips: Stroke,
  upper_lids: List<Stroke>,
  lower_lids: List<Stroke>,
  brows: List<Stroke>,
  pupil_width: F64,
  nose: Stroke,
}

pub fn Ink.new(face: Face) -> Ink {
  paths = paths_of(face)
  [hair, ..] = strokes_in(paths[:hair_lines]) else panic("the hair has no line")
  [right_ear, left_ear, ..] = strokes_in(paths[:ear_lines]) else panic("an ear has no line")
  [nose] = strokes_in(paths[:nose_line]) else panic("the nose is one line")
  [outline, short_fringe, long_fringe, lips, ..] = strokes_in(paths[:head_lines]) else {
    panic("the head's lines have changed")
  }

  eye_lines = lines_in(paths[:eyes_and_brows])
  [upper_lids, lower_lids, brows, [pupil, _]] = eye_lines.chunks(2).list() else {
    panic("the eyes' pairs of lines have changed")
  }

  Ink {
    hair,
    ears: [right_ear, left_ear],
    outline,
    fringes: [short_fringe, long_fringe],
    lips,
    upper_lids: upper_lids.map(stroke_within),
    lower_lids: lower_lids.map(stroke_within),
    brows: brows.map(stroke_within),
    pupil_width: distance(pupil[0], pupil[1]),
    nose,
  }
}

// In millimeters, with y downward.
pub fn Ink.measure(self, feature: Feature) -> F64 {
  (brow, lid, lips) = (@brows[0].spine, @upper_lids[0], @lips.spine)
  (brow_y, parting_y) = ((brow[1].y + brow[2].y) / 2.0, @fringes[0].top())
  match feature {
    :hair_height => parting_y - @hair.top()
    :hair_length => @hair.trimmed(2).bottom()  // From one tip, over the top, to the other.
    :forehead => brow_y - parting_y
    :brow_height => lid.top() - brow_y
    :brow_slant => brow[3].y - brow[0].y  // How far the inner end is above the outer.
    :brow_weight => @brows[0].weight
    :eye_size => lid.right() - lid.left()
    :eye_gap => lid.left() - @upper_lids[1].right()
    :ear_size => @ears[0].bottom() - @ears[0].top()
    :face_width => @outline.spine[0].x - @outline.spine[8].x
    :nose_length => @nose.bottom() - lid.bottom()
    :nose_width => @nose.spine[2].x - @nose.left()
    :mouth_width => @lips.right() - @lips.left()
    :smile => lips[2].y - lips[0].y  // How far the corners are above the middle.
    :jaw_width => @outline.spine[2].x - @outline.spine[6].x
    :chin_length => @outline.bottom() - @nose.bottom()
  }
}
