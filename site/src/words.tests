import ./drawing/ruler { Ink }
import ./face { feature_count }
import ./helpers { face_with }

// What a reader would call less and more of what the ruler measures.
const seen: List<(Feature, Text, Text)> = [
  (:hair_height, "flat", "tall"), (:hair_length, "short", "long"), (:forehead, "low", "high"),
  (:brow_height, "low", "high"), (:brow_slant, "sterner", "more worried"),
  (:brow_weight, "fine", "heavy"), (:eye_size, "small", "large"),
  (:eye_gap, "close-set", "wide-set"), (:ear_size, "small", "large"),
  (:face_width, "narrow", "wide"), (:nose_length, "short", "long"), (:nose_width, "narrow", "wide"),
  (:mouth_width, "small", "wide"), (:smile, "glummer", "happier"), (:jaw_width, "narrow", "broad"),
  (:chin_length, "short", "long"),
]

test "the words for a feature agree with its ink" {
  (feature, less, more) = seen[each(0..feature_count)]
  var crowd = [-1, 0, 1].list().map(step => {
    face_with([(feature, feature.usual + step * feature.scatter)])
  })

  crowd.sort_by(face => Ink(face).measure(feature))
  expect describe(crowd[0], crowd, feature).starts_with(less)
  expect describe(crowd[1], crowd, feature).starts_with("ordinary")
  expect describe(crowd[2], crowd, feature).starts_with(more)
}

test "a feature is ordinary until it's half a standard deviation out" {
  crowd = [300, 500].list().map(chin => face_with([(:chin_length, chin)]))
  chins = [350, 351, 449, 450].map(chin => face_with([(:chin_length, chin)]))
  expect chins.map(face => describe(face, crowd, :chin_length))
    == ["short chin", "ordinary chin length", "ordinary chin length", "long chin"]
}
