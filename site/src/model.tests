// The essay's sums as a textbook would do them. Keep this apart from the code that it checks.
import ./face { Face, Feature }

fn mean(crowd: [Face], feature: Feature) -> F64 {
  crowd.sum(face => F64(face.of(feature))) / F64(crowd.size)
}

fn standard_deviation(crowd: [Face], feature: Feature) -> F64 {
  center = mean(crowd, feature)
  (crowd.sum(face => (F64(face.of(feature)) - center).powi(2)) / F64(crowd.size)).sqrt()
}

pub fn average(crowd: [Face]) -> Face {
  var made = Face.usual()
  for feature in Feature.all {
    made.set(feature, mean(crowd, feature).round_half_ceiling().to_int_clamped())
  }

  made
}

// Standard deviations from the mean.
pub fn score(face: Face, crowd: [Face], feature: Feature) -> F64 {
  unit = standard_deviation(crowd, feature)
  if unit == 0.0 { 0.0 } else { (F64(face.of(feature)) - mean(crowd, feature)) / unit }
}

pub fn ranking(face: Face, crowd: [Face]) -> List<Feature> {
  Feature.all.sorted_by(feature => -score(face, crowd, feature).abs())
}

pub fn share(face: Face, crowd: [Face], chosen: [Feature]) -> Int {
  part = chosen.sum(feature => score(face, crowd, feature).powi(2))
  whole = Feature.all.sum(feature => score(face, crowd, feature).powi(2))
  (100.0 * part / whole).round().to_int_clamped()
}

pub fn stretched(face: Face, crowd: [Face], percent: Int, chosen: [Feature] = Feature.all) -> Face {
  center = average(crowd)
  var made = face
  for feature in chosen {
    made.set(feature, face.of(feature) + (face.of(feature) - center.of(feature)) * percent / 100)
  }

  made
}

// What the witness makes of a drawing and a member of the crowd, from 1 down to -1.
pub fn likeness(drawing: Face, member: Face, crowd: [Face]) -> F64 {
  center = average(crowd)
  var product = 0.0, drawing_squares = 0.0, member_squares = 0.0
  for feature in Feature.all {
    unit = standard_deviation(crowd, feature)
    drawn = F64(drawing.of(feature) - center.of(feature)) / unit
    own = F64(member.of(feature) - center.of(feature)) / unit
    product += drawn * own
    drawing_squares += drawn * drawn
    member_squares += own * own
  }

  product / (drawing_squares * member_squares).sqrt()
}

// The mark for a slider that isn't at 0, and what it earns.
pub fn marked(sitter: Face, crowd: [Face], feature: Feature, notches: Int) -> (Text, F64) {
  figure = score(sitter, crowd, feature)
  weight = figure * figure
  if figure.abs() < 0.5 { return ("Stock", 0.0) }
  if figure * F64(notches) < 0.0 { return ("Backward", -weight) }
  if notches.abs() == 1 { ("Timid", weight / 2.0) } else { ("Caught", weight) }
}

// A job's score before it's rounded.
pub fn job_score(sitter: Face, crowd: [Face], sliders: [(Feature, Int)]) -> F64 {
  var total = 0.0
  for (feature, notches) in sliders {
    if notches != 0 { total += marked(sitter, crowd, feature, notches).1 }
  }

  best = ranking(sitter, crowd)[..3].sum(feature => score(sitter, crowd, feature).powi(2))
  max(0.0, 100.0 * total / best)
}
