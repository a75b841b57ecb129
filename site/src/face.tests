expect Feature.all.size == feature_count

test "setting a feature changes that one alone" {
  var face = Face.usual()
  face.set(:chin_length, 500)
  expect face.of(:chin_length) == 500
  expect Feature.all.count(feature => face.of(feature) != feature.usual) == 1
}

test "a feature stops at the limits of what can be drawn" {
  var face = Face.usual()
  face.set(:eye_size, -5000)
  face.set(:ear_size, 5000)
  expect (face.of(:eye_size), face.of(:ear_size)) == (70, 880)
}
