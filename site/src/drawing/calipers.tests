import ../helpers { face_with }
import ./ruler { distance, lines_in }

fn span(face: Face, feature: Feature) -> F64 {
  line = lines_in(path(face, feature))[0]
  distance(line[0], line[1])
}

test "a caliper grows with its own feature" {
  feature = Feature.all[each(0..16)]
  larger = face_with([(feature, feature.usual + 60)])
  growth = span(larger, feature) - span(Face.usual(), feature)
  match feature {
    :brow_slant => expect growth > 1.0           // It lies along the brow.
    :smile => expect (growth - 7.8).abs() < 0.2  // The corners rise, and the middle sinks.
    else => expect (growth - 6.0).abs() < 0.2
  }
}
