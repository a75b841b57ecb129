import ../face { Feature }
import ../helpers { face_with }

test "every feature shows in the ink and in the tracing" {
  feature = Feature.all[each(0..16)]
  changed = face_with([(feature, feature.usual + feature.scatter)])
  expect layers(changed) != layers(Face.usual())
  expect tracing(changed) != tracing(Face.usual()) or feature == :brow_weight
}

test "the usual face is on the usual paper" { expect view_box(Face.usual()) == "-105 -105 210 250" }

test "even a face at its limits can be drawn, and stays on its paper" (
  extremes: List<(Feature, Bool)>,
) {
  extreme =
    face_with(extremes.map(((feature, is_most)) => (feature, if is_most { 9999 } else { -9999 })))
  expect layers(extreme).all(layer => not layer.path.contains("NaN"))

  box = view_box(extreme).words().list().filter_map(word => word.to_float())
  parts = Anatomy(extreme)
  for point in parts.outline() + parts.hair() + parts.ear() + parts.brow() {
    expect box[0] < point.x < box[0] + box[2] and box[1] < point.y < box[1] + box[3]
  }
}
