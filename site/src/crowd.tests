import ./face { Measure }
import ./helpers { face_with }

// The first face's chin is 10 mm over the mean, where chins spread by 10 mm. Its eyes are only
// 3 mm under, but eyes spread by the square root of 3 mm.
fn four() -> Crowd {
  [
    face_with([(:chin_length, 500), (:eye_size, 200)]),
    face_with([(:chin_length, 500), (:eye_size, 240)]),
    face_with([(:chin_length, 300), (:eye_size, 240)]),
    face_with([(:chin_length, 300), (:eye_size, 240)]),
  ]
}

test "the average is the mean of each feature" {
  expect average_of(four()) == face_with([(:chin_length, 400), (:eye_size, 230)])
}

test "the average rounds to the nearest tenth, on either side of zero" {
  leaning = [
    face_with([(:brow_slant, -10), (:smile, 10)]),
    face_with([(:brow_slant, -11), (:smile, 11)]),
  ]
  average = average_of([leaning[0], leaning[1], leaning[1]])
  expect (average.of(:brow_slant), average.of(:smile)) == (-11, 11)
}

test "a small difference that's rare outranks a large one that's common" {
  crowd = four()
  expect rank(crowd[0], crowd)[..3] == [Feature.eye_size, :chin_length, :hair_height]
  expect top_three(crowd[0], crowd) == [Feature.eye_size, :chin_length, :hair_height]
  expect spread(crowd, :chin_length) == 100.0
  expect deviations(crowd[0], crowd, :chin_length) == 1.0
  expect deviations(crowd[0], crowd, :eye_size).to_fixed(3) == "-1.732"
  expect share(crowd[0], crowd, [:eye_size]) == 75
}

test "the same face ranks differently in another crowd" {
  subject = four()[0]
  other = face_with([(:chin_length, 300), (:eye_size, 200)])
  expect rank(subject, [subject, other])[0] == :chin_length
}

test "nothing is unusual in a crowd of one, or of twins" {
  crowd = List.filled(each(1, 24), four()[0])
  expect rank(crowd[0], crowd) == Feature.all
  expect share(crowd[0], crowd, Feature.all) == 0
}

test "the most extreme crowd doesn't overflow" {
  var crowd = List.filled(crowd_size, face_with([(:hair_length, 0)]))
  crowd[0] = face_with([(:hair_length, 1950)])
  expect unusualness(crowd[0], crowd, :hair_length) == 23_000_000
}

test "deviations agree with the textbook's formula" (first: Measure, others: List<Measure>) {
  var crowd = [first].list().map(value => face_with([(:hair_length, value)]))
  for value in others.first_items(crowd_size - 1) { crowd.push(face_with([(:hair_length, value)])) }
  values = crowd.map(member => F64(member.of(:hair_length)))
  mean = values.sum() / F64(values.size)
  deviation = (values.sum(value => (value - mean).powi(2)) / F64(values.size)).sqrt()
  expected = if deviation == 0.0 { 0.0 } else { (values[0] - mean) / deviation }
  expect (deviations(crowd[0], crowd, :hair_length) - expected).abs() <= 0.001
}
