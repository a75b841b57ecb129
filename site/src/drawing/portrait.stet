import ../face { Face, Feature }
import ./calipers
import ./sketch

// A face in ink. The `traced` face and the children are drawn over it, to the same scale.
pub view Portrait(
  face: Face,
  label: Str? = none,
  traced: Face? = none,
  children: view() = view() {},
) {
  live layers = sketch.layers(face)

  <svg
    class="portrait"
    viewBox={sketch.view_box(face, traced: traced)}
    role="img"
    aria-label={label}
    aria-hidden={label is none}
  >
    for i, layer in @layers key i { <path d={layer.path} fill={layer.paint.color}/> }
    if traced is some(other) { <Tracing face={other}/> }
    children()
  </svg>
}

// A face in blue pencil.
pub view Tracing(face: Face) {
  <path class="tracing" d={sketch.tracing(face)}/>
}

// Red measuring lines, to draw over a portrait of the same face.
pub view Calipers(face: Face, features: [Feature]) {
  for feature in features {
    <path class="caliper" data-feature={feature.name} d={calipers.path(face, feature)}/>
  }
}
