// A face is sixteen measurements and nothing else. They're whole tenths of a millimeter, so that
// no rounding builds up however often a face is stretched and brought back.

pub type Measure = Int where -200 <= it <= 2000

// Invented faces gather round `usual`, and most are within `scatter` of it. `least` and `most` are
// the limits of what can be drawn. There's deliberately no skin, eyelid, lip or hair texture here.
pub table Feature | label: Str | usual: Measure | scatter: Measure | least: Measure
    | most: Measure {
  hair_height | "Hair height" | 200  | 70  | 10   | 700
  hair_length | "Hair length" | 480  | 210 | 0    | 1950
  forehead    | "Forehead"    | 360  | 65  | 60   | 850
  brow_height | "Brow height" | 100  | 28  | 10   | 290
  brow_slant  | "Brow slant"  | 0    | 32  | -170 | 170
  brow_weight | "Brow weight" | 46   | 14  | 5    | 140
  eye_size    | "Eye size"    | 230  | 30  | 70   | 440
  eye_gap     | "Eye spacing" | 250  | 44  | 20   | 560
  ear_size    | "Ear size"    | 400  | 68  | 80   | 880
  face_width  | "Face width"  | 1270 | 85  | 620  | 1900
  nose_length | "Nose length" | 370  | 58  | 100  | 850
  nose_width  | "Nose width"  | 300  | 48  | 70   | 750
  mouth_width | "Mouth width" | 500  | 80  | 120  | 1050
  smile       | "Smile"       | 20   | 38  | -170 | 230
  jaw_width   | "Jaw width"   | 1000 | 115 | 360  | 1800
  chin_length | "Chin length" | 400  | 70  | 140  | 900
}

pub const feature_count = 16

// The nearest value to the one that's wanted that can be drawn.
pub fn Feature.limit(self, wanted: Int) -> Measure {
  claim @least <= result <= @most
  claim result == if wanted < @least { @least } else if wanted > @most { @most } else { wanted }

  wanted.clamp(@least, @most)
}

// Every face can be drawn, however it was made.
pub type Face { measures: List<Measure> }
  claim @measures.size == feature_count
  claim every feature: Feature { feature.least <= @measures[Int(feature)] <= feature.most }

pub fn Face.usual() -> Face {
  claim every feature: Feature { result.of(feature) == feature.usual }

  Face { measures: Feature.all.map(feature => feature.usual) }
}

pub fn Face.of(self, feature: Feature) -> Measure { @measures[Int(feature)] }

pub fn Face.set(edit self, feature: Feature, wanted: Int) {
  claim @of(feature) == feature.limit(wanted)
  claim every other: Feature { other == feature or @of(other) == (old self).of(other) }

  @measures[Int(feature)] = feature.limit(wanted)
}

pub data Person { key name: Text, face: Face }
