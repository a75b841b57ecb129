// Inks a face, as a few paths that are painted from back to front.
import ./anatomy { Anatomy, HairEdge }
import ../face { Face }
import ./pen { Point, at, brush, line, mirrored, oval, shape }

pub table Paint | color: Literal {
  paper         | "#fffdf7"
  wash          | "#d9d2c3"
  ink           | "#211d1a"
}

pub data Layer { paint: Paint, path: Text }

pub fn layers(face: Face) -> List<Layer> {
  parts = Anatomy(face)

  // The eyes go last, so that a nose which reaches them passes behind.
  jacket(parts) + hair(parts) + neck(parts) + ears(parts) + head(parts) + nose(parts) + eyes(parts)
}

// Each part hides what's behind it, and then gets its lines.
fn covered(fill: Text, strokes: [Text], paint: Paint = :paper) -> List<Layer> {
  [Layer { paint, path: fill }, Layer { paint: :ink, path: strokes.join("") }]
}

fn brush_pair(points: [Point], width: F64) -> Text {
  brush(points, width) + brush(mirrored(points), width)
}

fn hair(parts: Anatomy) -> List<Layer> {
  (edge, border) = (parts.hair_edge(), parts.tucked_hair())

  // The outside of the hair above each fringe, from left to right. They meet over the parting.
  over_short_fringe = mirrored([edge.side, edge.dome, edge.slope])
  over_long_fringe = mirrored([edge.slope]) + [edge.crown, edge.slope, edge.dome]

  // Short hair has tight corners, but long hair owes its round tips to a line that swings wide.
  is_taut = parts.hair_end_y < 0.0
  var strokes = [brush(border, 3.6, is_taut: is_taut)].list()
  for depth in [0.32, 0.64] {
    strokes.push(brush(strand(parts.long_fringe(), over_long_fringe, depth), 1.4))
    strokes.push(brush(strand(parts.short_fringe(), over_short_fringe, depth), 1.2))
    strokes.push(brush_pair(lock(edge, depth), 1.1))
  }

  covered(shape([border], is_taut: is_taut), strokes, paint: :wash)
}

// A line down the side of the hair, which curls in toward its tip. It mustn't double back in short
// hair, where the twist would cut a hole in the line round the edge.
fn lock(edge: HairEdge, depth: F64) -> List<Point> {
  HairEdge { tip, corner, side, .. } = edge
  inward = 0.66 + depth * 0.36
  [
    at(tip.x + depth * 10.0, tip.y - 4.0),
    at(corner.x * inward, max(corner.y - 8.0, (corner.y + side.y) / 2.0)),
    at(side.x * inward, side.y),
  ]
}

// A strand follows the hairline on one side and the top of the hair on the other.
fn strand(inner: [Point], outer: [Point], depth: F64) -> List<Point> {
  List.filled_by(inner.size, i => {
    at(
      inner[i].x + (outer[i].x - inner[i].x) * depth,
      inner[i].y + (outer[i].y - inner[i].y) * depth,
    )
  })
}

fn neck_x(parts: Anatomy) -> F64 { 11.0 + parts.jaw_x * 0.26 }

fn jacket_corner(parts: Anatomy) -> Point {
  at(neck_x(parts) + 40.0 + (parts.hem_y() - parts.chin_y) * 0.2, parts.hem_y() - 9.0)
}

fn jacket(parts: Anatomy) -> List<Layer> {
  (x, y, corner) = (neck_x(parts), parts.chin_y, jacket_corner(parts))
  shoulder = [at(x, y - 3.0), at(x + 30.0, y + 8.0), corner].list()
  hem = [corner, at(0.0, parts.hem_y()), at(-corner.x, corner.y)].list()
  [Layer { paint: :ink, path: shape([shoulder, hem, mirrored(shoulder).reversed()]) }]
}

fn neck(parts: Anatomy) -> List<Layer> {
  (x, y) = (neck_x(parts), parts.chin_y)
  side = [at(x, parts.mouth_y), at(x, y - 12.0), at(x + 1.0, y)].list()
  neckline = [at(x + 1.0, y - 3.0), at(x * 0.6, y + 8.0), at(0.0, y + 13.0)]
  collar = [side[2], at(x + 1.0, y + 11.0), at(x * 0.62, y + 24.0)].list()
  covered(
    shape([
      side,
      collar,
      [at(0.0, y + 14.0)],
      mirrored(collar).reversed(),
      mirrored(side).reversed(),
    ]),
    [brush_pair(side, 2.6), brush_pair(neckline, 1.9), brush_pair(collar, 1.4)],
  )
}

fn ears(parts: Anatomy) -> List<Layer> {
  [root, top, side, lobe, _] = parts.ear() else panic("an ear has five points")
  fold = strand(List.filled(3, at(root.x + 2.0, 11.0)), [top, side, lobe], 0.58)
  border = parts.tucked_ear()
  fill = shape([border]) + shape([mirrored(border)])
  covered(fill, [brush_pair(border, 2.8), brush_pair(fold, 1.6)])
}

// The head's lines are taut, since a puffed cheek can come within millimeters of the jaw's corner.
fn head(parts: Anatomy) -> List<Layer> {
  covered(shape([parts.outline(), parts.short_fringe(), parts.long_fringe()], is_taut: true), [
    brush(parts.outline(), 3.8, is_taut: true),
    brush(parts.short_fringe(), 2.6, is_taut: true),
    brush(parts.long_fringe(), 3.0, is_taut: true),
    mouth(parts),
  ])
}

fn mouth(parts: Anatomy) -> Text {
  lips = parts.mouth()
  (corner, middle) = (lips[0], lips[2])
  lean = parts.smile.clamp(-6.0, 6.0) * 0.45
  crease = [
    at(corner.x - lean, corner.y - 4.0),
    at(corner.x + 1.5, corner.y - lean * 0.3),
    at(corner.x + lean, corner.y + 4.0),
  ]
  under_y = middle.y + min(7.5, (parts.chin_y - middle.y) * 0.45)
  under_lip = [at(-8.0, under_y - 0.5), at(0.0, under_y + lean * 0.5), at(8.0, under_y - 0.5)]
  brush(lips, 3.2) + brush_pair(crease, 1.5) + brush(under_lip, 2.0)
}

fn nose(parts: Anatomy) -> List<Layer> {
  covered(shape([parts.nose()[1..].list()]), [brush(parts.nose(), 3.0)])
}

fn eyes(parts: Anatomy) -> List<Layer> {
  (x, across, down) = (parts.eye_x, parts.eye_radius, parts.eye_height)
  upper_lid = [
    at(x - across, 0.0), at(x - across * 0.62, -down * 0.78), at(x, -down),
    at(x + across * 0.62, -down * 0.78), at(x + across, 0.0),
  ]
  lower_lid = upper_lid.map(point => at(point.x, -point.y * 0.85))
  var strokes = [
    brush_pair(upper_lid, 2.8),
    brush_pair(lower_lid, 1.2),
    brush_pair(parts.brow(), parts.brow_weight),
  ].list()
  var glints = ""
  pupil = across * 0.4
  for center in [-x + 0.8, x + 0.8] {
    strokes.push(oval(at(center, -0.5), pupil, pupil * 1.1))
    glints.add(oval(at(center + pupil * 0.35, -0.5 - pupil * 0.4), pupil * 0.27, pupil * 0.27))
  }

  // Eyes that are too wide for their face bulge past it, and their whites hide its outline.
  white = [upper_lid.list(), lower_lid.reversed()]
  covered(shape(white) + shape(white.map(lid => mirrored(lid))), strokes)
    + [Layer { paint: :paper, path: glints }]
}

// The main lines alone, for laying one face over another.
pub fn tracing(face: Face) -> Text {
  parts = Anatomy(face)
  var path = ""
  for points in [
    parts.outline(), parts.hair(), parts.short_fringe(), parts.long_fringe(), parts.nose(),
    parts.mouth(),
  ] {
    path.add(line(points))
  }

  for points in [parts.ear(), parts.brow()] { path.add(line(points) + line(mirrored(points))) }
  for x in [-parts.eye_x, parts.eye_x] {
    path.add(oval(at(x, 0.0), parts.eye_radius, parts.eye_height))
  }

  path
}

const paper_width = 210.0
const paper_height = 250.0
const paper_top = -105.0
const margin = 6.0

fn greatest(lengths: [F64]) -> F64 { lengths.max() else panic("a face has lines") }

fn outer_lines(parts: Anatomy) -> List<Point> {
  parts.ear() + parts.brow() + parts.hair() + parts.outline()
}

// Faces are all drawn to one scale with their eyes level, unless that would run one off its paper.
// The paper has room for a face that's `traced` over this one too.
pub fn view_box(face: Face, traced: Face? = none) -> Text {
  parts = Anatomy(face)
  var edges = outer_lines(parts) + [jacket_corner(parts)]
  if traced is some(other) { edges += outer_lines(Anatomy(other)) }
  reach = greatest(edges.map(point => point.x))

  // A large ear or a steep brow can be higher than a low crown.
  peak = -greatest(edges.map(point => -point.y))
  foot = greatest(edges.map(point => point.y))
  (highest, lowest) = (peak - margin, max(foot, parts.hem_y()) + margin)
  zoom = max(1.0, max(2.0 * (reach + margin) / paper_width, (lowest - highest) / paper_height))
  (width, height) = (paper_width * zoom, paper_height * zoom)
  top = min(highest, max(paper_top * zoom, lowest - height))
  [-width / 2.0, top, width, height].map(length => "{length.round_to(1)}").join(" ")
}
