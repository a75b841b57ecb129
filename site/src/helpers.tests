import ./draft { Draft, Notches }
import ./face { Face, Feature }

// The usual face, but for the given features.
pub fn face_with(changes: [(Feature, Int)]) -> Face {
  var made = Face.usual()
  for (feature, value) in changes { made.set(feature, value) }
  made
}

// A Face can't be generated, so a test takes these: how far each feature is through its range.
pub type Dials = [u8; 16]

pub fn dialed(dials: Dials) -> Face {
  face_with(Feature.all.map(feature => {
    (feature, feature.least + (Int(feature.most) - feature.least) * dials[Int(feature)] / 255)
  }))
}

pub type Pushes = List<(Feature, Notches)>

// Picks each feature in turn, unless it's picked already, and pushes it.
pub fn draft_of(pushes: Pushes) -> Draft {
  var made = Draft()
  for (feature, notches) in pushes {
    if not made.picks.features.has(feature) { made.toggle(feature) }
    made.push(feature, notches)
  }

  made
}
