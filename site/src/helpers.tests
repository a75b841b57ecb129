import ./face { Face, Feature }

// The usual face, but for the given features.
pub fn face_with(changes: [(Feature, Int)]) -> Face {
  var made = Face.usual()
  for (feature, value) in changes { made.set(feature, value) }
  made
}

// A Face can't be generated, so a test takes these: how far each feature is through its range.
pub type Dials = [u8; 16]

pub fn dialed(dials: Dials) -> Face {
  face_with(Feature.all.map(feature => {
    (feature, feature.least + (Int(feature.most) - feature.least) * dials[Int(feature)] / 255)
  }))
}
