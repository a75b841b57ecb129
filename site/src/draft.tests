import ./helpers { draft_of, face_with }
import ./reading { first_crowd }

fn paperclip() -> Face { first_crowd()[0] }

test "a notch adds the feature's scatter, and nothing else moves" {
  expect Draft().drawing(paperclip()) == paperclip()
  var expected = paperclip()
  expect [Feature.hair_length, :face_width, :forehead].map(it => expected.of(it))
    == [1026, 1484, 225]
  expected.set(:hair_length, 1446)
  expected.set(:face_width, 1654)
  expected.set(:forehead, 95)
  pushed = draft_of([(:hair_length, 2), (:face_width, 2), (:forehead, -2)])
  expect pushed.drawing(paperclip()) == expected
}

test "a feature that's replaced or unpicked loses its push, and comes back at 0" {
  var pushed = draft_of([(:forehead, -2), (:hair_length, 2), (:face_width, 2)])
  pushed.toggle(:mouth_width)
  expect pushed.drawing(paperclip()).of(:forehead) == 225
  pushed.toggle(:hair_length)
  pushed.toggle(:hair_length)
  expect pushed.picks.features == [Feature.face_width, :mouth_width, :hair_length]
  expect pushed.picks.features.map(feature => pushed.notches(feature)) == [2, 0, 0]
}

test "a push stops at what can be drawn" {
  pushed = draft_of([(:mouth_width, -4)])
  expect pushed.drawing(paperclip()).of(:mouth_width) == 120
  expect pushed.is_stopped(paperclip(), :mouth_width)
}

test "a push that just reaches a limit isn't stopped" {
  (mouth, notches, is_stopped) =
    each((440, -4, false), (439, -4, true), (730, 4, false), (731, 4, true))
  pushed = draft_of([(:mouth_width, Notches(notches))])
  expect pushed.is_stopped(face_with([(:mouth_width, mouth)]), :mouth_width) == is_stopped
}
