// Looks at what shows in a portrait once all its layers are painted, as a reader with a magnifying
// glass might. Like the ruler, it has only the SVG paths to go by.
import ../face { Face }
import ./layer_order { LayerName, paths_of }
import ./pen { Point, at }
import ./ruler { Ink, distance, edges_in, winding }
import ./sketch { Paint }

// A layer, with its curves cut into short straight pieces.
data Coat { paint: Paint, edges: List<List<Point>> }

fn coats_of(face: Face) -> List<Coat> {
  paths_of(face).map((name, path) => Coat { paint: name.paint, edges: edges_in(path) })
}

// This is SVG's usual rule for a fill.
fn Coat.covers(self, point: Point) -> Bool { @edges.sum(edge => winding(edge, point)) != 0 }

fn Coat.reaches_into(self, other: Coat) -> Bool {
  @edges.any(edge => edge.any(point => other.covers(point)))
}

// Whether the whites, the lids and the pupils have nothing painted over them. It can't see a brow
// that overlaps them, since the brows share their layer.
pub fn are_eyes_whole(face: Face) -> Bool {
  (first, last) = (Int(LayerName.eye_whites), Int(LayerName.glints))
  coats = coats_of(face)
  (eyes, later) = (coats[first..last + 1], coats[last + 1..])
  later.all(coat => eyes.all(eye => not coat.reaches_into(eye) and not eye.reaches_into(coat)))
}

// Points at most 2 mm apart all round a fill, including the straight piece that closes it.
fn Coat.border(self) -> List<Point> {
  var points = List<Point>()
  for edge in @edges {
    for i, a in edge {
      b = edge[(i + 1) % edge.size]
      steps = (distance(a, b) / 2.0).ceil().to_int_clamped()
      for step in 0..steps {
        along = F64(step) / F64(steps)
        points.push(at(a.x + (b.x - a.x) * along, a.y + (b.y - a.y) * along))
      }
    }
  }

  points
}

// Paths are rounded to a tenth, and a fill's corner lies right on the end of its stroke.
fn Coat.touches(self, point: Point) -> Bool {
  nudges = [(0.0, 0.0), (0.1, 0.0), (-0.1, 0.0), (0.0, 0.1), (0.0, -0.1)]
  nudges.any(((across, down)) => @covers(at(point.x + across, point.y + down)))
}

// The points on a fill's border that are neither under an ink line nor behind another part.
fn unlined(coats: [Coat], fill: Int) -> List<Point> {
  coats[fill].border().filter(point => not coats[fill + 1..].any(coat => coat.touches(point)))
}

// Where the gray meets paper with no ink between, at its own edge or at a nearer part's.
pub fn unlined_hair(face: Face) -> List<Point> {
  coats = coats_of(face)
  hair = Int(LayerName.hair_fill)
  var points = unlined(coats, hair)
  for fill in hair + 1..coats.size {
    if coats[fill].paint != :paper { continue }
    points += unlined(coats, fill).filter(point => {
      coats[..fill].last_where(coat => coat.covers(point))?.paint == :wash
    })
  }

  points
}

pub fn unlined_ears(face: Face) -> List<Point> { unlined(coats_of(face), Int(LayerName.ear_fills)) }

// The ends of the ears' lines that stop short of the head.
pub fn loose_ear_ends(face: Face) -> List<Point> {
  fill = coats_of(face)[Int(LayerName.head_fill)]
  ends = Ink(face).ears.flat_map(ear => [ear.spine[0], ear.spine[ear.spine.size - 1]].list())
  ends.filter(end => not fill.covers(end))
}
