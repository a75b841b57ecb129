// The two ways to exaggerate a face: by its own differences from an average, or with a stock nose.
import ./crowd { Crowd, average_of, top_three }
import ./face { Face, Feature, Measure }

// How much of each difference from the average to add, in percent.
pub type Amount = Int where -200 <= it <= 200

// An amount that only exaggerates. The stock nose is turned up on the same scale.
pub type Strength = Int where 0 <= it <= 200

pub const opposite: Amount = -200
pub const average: Amount = -100
pub const portrait: Amount = 0
pub const bold: Amount = 120

pub fn stretch(value: Measure, center: Measure, amount: Amount) -> Int {
  // It's the exact answer, to within a tenth of a millimeter.
  claim -100 < 100 * (result - value) - amount * (value - center) < 100

  value + (value - center) * amount / 100
}

// Always start from the subject's own face, and not from the last drawing of it.
pub fn exaggerate(
  face: Face,
  center: Face,
  amount: Amount,
  chosen: [Feature] = Feature.all,
) -> Face {
  claim every feature in chosen {
    result.of(feature) == feature.limit(stretch(face.of(feature), center.of(feature), amount))
  }

  claim every feature: Feature {
    chosen.has(feature) or result.of(feature) == face.of(feature)
  }

  var drawn = face
  for feature in chosen {
    drawn.set(feature, stretch(face.of(feature), center.of(feature), amount))
  }

  drawn
}

pub proof fn no_exaggeration_changes_nothing(face: Face, center: Face, chosen: [Feature]) {
  claim every feature: Feature {
    exaggerate(face, center, 0, chosen).of(feature) == face.of(feature)
  }

  claim exaggerate(face, center, 0, chosen) == face
}

pub proof fn passes_through_the_average(face: Face, center: Face, feature: Feature) {
  claim exaggerate(face, center, -100).of(feature) == center.of(feature)
  claim exaggerate(face, center, -200).of(feature)
    == feature.limit(2 * center.of(feature) - face.of(feature))
}

// A caricature never shrinks what's large in its subject, enlarges what's small, or makes something
// of a feature that's exactly average.
pub proof fn never_misleads(
  face: Face,
  center: Face,
  strength: Strength,
  chosen: [Feature],
  feature: Feature,
) {
  spec drawn = exaggerate(face, center, strength, chosen).of(feature)
  claim if face.of(feature) >= center.of(feature) { drawn >= face.of(feature) }
  claim if face.of(feature) <= center.of(feature) { drawn <= face.of(feature) }
}

// Dragging the slider to the right never takes a feature back the way it came.
pub proof fn never_turns_back(
  face: Face,
  center: Face,
  less: Amount,
  more: Amount,
  feature: Feature,
) {
  require less <= more

  spec before = exaggerate(face, center, less).of(feature)
  spec after = exaggerate(face, center, more).of(feature)
  claim if face.of(feature) >= center.of(feature) { after >= before } else { after <= before }
}

// The cartoonist's own quick drawing: the top three pushed boldly, and the rest left alone.
pub fn exaggerate_top_three(face: Face, crowd: Crowd) -> Face {
  exaggerate(face, average_of(crowd), bold, chosen: top_three(face, crowd))
}

const stock_nose_length: Measure = 720
const stock_nose_width: Measure = 660

// At full strength, everyone has the same nose.
pub fn with_stock_nose(face: Face, strength: Strength) -> Face {
  claim every feature: Feature {
    feature is :nose_length | :nose_width or result.of(feature) == face.of(feature)
  }

  claim if strength == 0 {
    every feature: Feature { result.of(feature) == face.of(feature) }
  }

  claim if strength == 200 { result.of(:nose_length) == stock_nose_length }
  claim if strength == 200 { result.of(:nose_width) == stock_nose_width }

  var drawn = face
  drawn.set(:nose_length, toward(face.of(:nose_length), stock_nose_length, strength))
  drawn.set(:nose_width, toward(face.of(:nose_width), stock_nose_width, strength))
  drawn
}

fn toward(from: Measure, to: Measure, strength: Strength) -> Int {
  from + (to - from) * strength / 200
}
