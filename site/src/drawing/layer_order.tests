// The layers that the tests expect of a portrait, from back to front. This is the only place where
// they know the order. Like the ruler and the loupe, it's kept apart from the code that it checks.
import ../face { Face }
import ./sketch { Paint }

pub table LayerName | paint: Paint {
  jacket            | :ink
  hair_fill         | :wash
  hair_lines        | :ink
  neck_fill         | :paper
  neck_lines        | :ink
  ear_fills         | :paper
  ear_lines         | :ink
  head_fill         | :paper
  head_lines        | :ink
  nose_fill         | :paper
  nose_line         | :ink
  eye_whites        | :paper
  eyes_and_brows    | :ink
  glints            | :paper
}

pub fn paths_of(face: Face) -> Map<LayerName, Text> {
  layers = sketch.layers(face)
  if layers.map(it => it.paint) != LayerName.all.map(it => it.paint) {
    panic("the layers have changed")
  }

  Map.of(LayerName.all, name => (name, layers[Int(name)].path))
}
