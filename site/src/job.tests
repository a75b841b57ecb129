import ./helpers { Pushes, draft_of }
import ./model
import ./reading { people_in }

fn critique_of(seat: Seat, pushes: Pushes) -> Critique {
  Job {
    people: people_in(:assembly),
    scene: :assembly,
    seat,
    is_timed: true,
    draft: draft_of(pushes),
  }.critique()
}

test "a drawing needs both the witness and a score of 50" {
  timid = critique_of(0, [(:hair_length, 1), (:face_width, 1), (:forehead, -1)])
  expect timid.score == 50 and timid.runs() and not Critique { ..timid, score: 49 }.runs()
  mistaken = critique_of(2, [(:jaw_width, -2), (:eye_size, 2), (:nose_width, 4)])
  expect mistaken.score == 62 and mistaken.named.name == "Minister Nib" and not mistaken.runs()
}

test "a pick that's left at 0 has no mark, and is missed if it's in the top three" {
  remarks = critique_of(0, [(:smile, 0), (:hair_length, 0), (:forehead, 3)]).remarks
  expect remarks.map(it => it.phrase) == ["low forehead", "long hair", "wide face"]
  expect remarks.map(it => it.mark) == [some(Mark.backward), none, none]
}

test "the average, the cartoonist and the witness go by the job's crowd" (
  seed: Int,
  scene: Scene,
  seat: Seat,
  pushes: Pushes,
) {
  people = people_in(scene, seed: seed)
  faces = faces_of(people)
  given = Job { people, scene, seat, is_timed: true, draft: draft_of(pushes) }.critique()
  top = model.ranking(faces[seat], faces)
  expect given.average == model.average(faces)
  expect given.cartoonists_drawing == model.stretched(faces[seat], faces, 120, chosen: top[..3])
  expect given.named == people.max_by(person => model.likeness(given.drawing, person.face, faces))
}
