import ./cast { Scene, Seat }
import ./helpers { draft_of, face_with }
import ./model
import ./reading { faces_in, first_crowd }

type Rank = Int where 0 <= it < 16

// The features are chosen by their places in the ranking, so that the top three often come up.
test "marks and scores agree with the plain model" (
  seed: Int,
  scene: Scene,
  seat: Seat,
  moves: List<(Rank, Notches)>,
) {
  faces = faces_in(scene, seed: seed)
  sitter = faces[seat]
  order = model.ranking(sitter, faces)
  pushed = draft_of(moves.map(((place, notches)) => (order[place], notches)))
  sliders = Feature.all.map(feature => (feature, Int(pushed.notches(feature))))
  for (feature, notches) in sliders {
    if notches == 0 { continue }
    expect mark(sitter, faces, feature, notches)?.label
      == model.marked(sitter, faces, feature, notches).0
  }

  // Weights are rounded down to a millionth, and the model's aren't.
  expect (F64(score(pushed, sitter, faces)) - model.job_score(sitter, faces, sliders)).abs() < 0.501
}

// Senator Paperclip has a low forehead, and a nose of ordinary length.
test "a slider gets the first mark that fits" {
  faces = first_crowd()
  sliders: List<Notches> = [-4, -2, -1, 0, 1, 4]
  expect sliders.map(it => mark(faces[0], faces, :forehead, it)?.label else "none")
    == ["Caught", "Caught", "Timid", "none", "Backward", "Backward"]
  expect sliders.map(it => mark(faces[0], faces, :nose_length, it)?.label else "none")
    == ["Stock", "Stock", "Stock", "none", "Stock", "Stock"]
}

test "a feature is Stock until it's half a standard deviation out" {
  faces = [300, 500].list().map(chin => face_with([(:chin_length, chin)]))
  chins = [350, 351, 449, 450].map(chin => face_with([(:chin_length, chin)]))
  expect chins.filter_map(sitter => mark(sitter, faces, :chin_length, 2))
    == [Mark.backward, :stock, :stock, :caught]
}

test "a score's halves go up, and it's never below 0" {
  expect [-300, 0, 4, 5, 494, 495, 1000].map(part => percentage(part, 1000))
    == [0, 0, 0, 1, 49, 50, 100]
}

test "there's nothing to earn from a sitter who is exactly average" {
  expect score(draft_of([(:smile, 4)]), Face.usual(), [Face.usual(), Face.usual()]) == 0
}
