import ./drawing/ruler { Ink }
import ./face { feature_count }
import ./helpers { face_with }

// What a reader would call less and more of what the ruler measures.
const seen: List<(Feature, Text, Text)> = [
  (:hair_height, "flat hair", "tall hair"),
  (:hair_length, "short hair", "long hair"),
  (:forehead, "low forehead", "high forehead"),
  (:brow_height, "low brows", "high brows"),
  (:brow_slant, "sterner brows", "more worried brows"),
  (:brow_weight, "fine brows", "heavy brows"),
  (:eye_size, "small eyes", "large eyes"),
  (:eye_gap, "close-set eyes", "wide-set eyes"),
  (:ear_size, "small ears", "large ears"),
  (:face_width, "narrow face", "wide face"),
  (:nose_length, "short nose", "long nose"),
  (:nose_width, "narrow nose", "wide nose"),
  (:mouth_width, "small mouth", "wide mouth"),
  (:smile, "glummer look", "happier look"),
  (:jaw_width, "narrow jaw", "broad jaw"),
  (:chin_length, "short chin", "long chin"),
]

test "the words for a feature agree with its ink" {
  (feature, less, more) = seen[each(0..feature_count)]
  var crowd = [-1, 0, 1].list().map(step => {
    face_with([(feature, feature.usual + step * feature.scatter)])
  })

  crowd.sort_by(face => Ink(face).measure(feature))
  expect describe(crowd[0], crowd, feature) == less
  expect describe(crowd[1], crowd, feature).starts_with("ordinary")
  expect describe(crowd[2], crowd, feature) == more
}

test "a feature is ordinary until it's half a standard deviation out" {
  crowd = [300, 500].list().map(chin => face_with([(:chin_length, chin)]))
  chins = [350, 351, 449, 450].map(chin => face_with([(:chin_length, chin)]))
  expect chins.map(face => describe(face, crowd, :chin_length))
    == ["short chin", "ordinary chin length", "ordinary chin length", "long chin"]
}
