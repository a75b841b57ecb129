// Looks at what shows in a portrait once all its layers are painted, as a reader with a magnifying
// glass might. Like the ruler, it has only the SVG paths to go by.
import ../face { Face }
import ./pen { Point }
import ./ruler { edges_in, winding }
import ./sketch { Paint }

// A layer, with its curves cut into short straight pieces.
data Coat { paint: Paint, edges: List<List<Point>> }

fn coats_of(face: Face) -> List<Coat> {
  sketch.layers(face).map(layer => Coat { paint: layer.paint, edges: edges_in(layer.path) })
}

// This is SVG's usual rule for a fill.
fn Coat.covers(self, point: Point) -> Bool { @edges.sum(edge => winding(edge, point)) != 0 }

fn Coat.reaches_into(self, other: Coat) -> Bool {
  @edges.any(edge => edge.any(point => other.covers(point)))
}

// Whether the whites, the lids and the pupils have nothing painted over them.
pub fn are_eyes_whole(face: Face) -> Bool {
  // The first arcs are the pupils. The whites are just under them, and the glints just over.
  pupils = sketch.layers(face).find_where(layer => layer.path.has('A')) else panic("no pupils")
  coats = coats_of(face)
  (eyes, later) = (coats[pupils - 1..pupils + 2], coats[pupils + 2..])
  later.all(coat => eyes.all(eye => not coat.reaches_into(eye) and not eye.reaches_into(coat)))
}
