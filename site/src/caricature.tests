import ./helpers { face_with }

fn subject() -> Face { face_with([(:chin_length, 480), (:eye_size, 200)]) }

test "each difference grows in its own direction" {
  expect exaggerate(subject(), Face.usual(), 150)
    == face_with([(:chin_length, 600), (:eye_size, 155)])
}

test "going backward passes through the average to the opposite face" {
  expect exaggerate(subject(), Face.usual(), average) == Face.usual()
  expect exaggerate(subject(), Face.usual(), opposite)
    == face_with([(:chin_length, 320), (:eye_size, 260)])
}

test "features that aren't chosen are left alone" {
  expect exaggerate(subject(), Face.usual(), 100, chosen: [:eye_size])
    == face_with([(:chin_length, 480), (:eye_size, 170)])
}

test "a difference that's too large to draw stops at the limit" {
  expect exaggerate(face_with([(:eye_size, 150)]), Face.usual(), 200).of(:eye_size) == 70
}

test "no exaggeration gives back the very same face" (
  own: List<(Feature, Measure)>,
  others: List<(Feature, Measure)>,
) {
  original = face_with(own.map(((feature, value)) => (feature, Int(value))))
  center = face_with(others.map(((feature, value)) => (feature, Int(value))))
  expect exaggerate(original, center, portrait) == original
}

test "the stock nose grows evenly, whatever else the face has" {
  expect with_stock_nose(subject(), 100)
    == face_with([(:chin_length, 480), (:eye_size, 200), (:nose_length, 545), (:nose_width, 480)])
}
