import ./face { Face, Feature }

// The usual face, but for the given features.
pub fn face_with(changes: [(Feature, Int)]) -> Face {
  var made = Face.usual()
  for (feature, value) in changes { made.set(feature, value) }
  made
}
