import ./cast { Scene }
import ./helpers { Pushes, draft_of }
import ./job { Job }
import ./lineup { lineup_size }
import ./model
import ./reading { easel_seat, people_in }

test "every round has six different people, and just one right answer" (
  seed: Int,
  scene: Scene,
  seat: Seat,
  place: u8,
) {
  people = people_in(scene, seed: seed)
  round = Round(people, seat, people[seat].face, place % 6)
  expect Set.of(round.lineup.people.map(person => person.name)).size == lineup_size
  for answer in 0..lineup_size {
    var attempt = copy round
    expect attempt.give_answer(answer)
    expect attempt.is_won() == (answer == place % 6)
  }
}

test "only the first answer counts" {
  people = people_in(:assembly)
  var round = Round(people, 0, people[0].face, 2)
  expect round.give_answer(1) and not round.give_answer(2)
  expect not round.is_won()
}

// The seats were worked out from the first crowd's measurements with a separate calculator.
test "the decoys are the five who are most like the subject" {
  people = people_in(:assembly)
  expect Round(people, easel_seat, people[easel_seat].face, 0).lineup.people
    == [easel_seat, 19, 7, 3, 12, 17].map(seat => people[seat])
}

test "a stranger's sketch is of the lineup's subject" (seed: Int, scene: Scene, seat: Seat) {
  people = people_in(scene, seed: seed)
  round = Round.of_stranger(people, seat, :portrait, 3)
  expect round.lineup.people.size == 6 and round.lineup.people[3].face == round.sketch
}

test "twins are passed over while there's anyone else to stand in" {
  others = each(0, 4, 5, 23)
  var people = people_in(:assembly)
  for seat in others + 1..24 { people[seat].face = people[0].face }
  lineup = Round(people, 0, people[0].face, 5).lineup
  expect lineup.people.size == min(6, others + 1) and lineup.people.last() == people[0]
}

fn clipping_of(people: Cast, scene: Scene, seat: Seat, pushes: Pushes) -> Critique {
  Job { people, scene, seat, is_timed: true, draft: draft_of(pushes) }.critique()
}

test "in its own crowd, a clipping has the lineup of any other round" (
  seed: Int,
  scene: Scene,
  seat: Seat,
  pushes: Pushes,
  place: u8,
) {
  people = people_in(scene, seed: seed)
  round = Round.of_clipping(people, clipping_of(people, scene, seat, pushes), place % 6)
  expect round.sketch == draft_of(pushes).drawing(people[seat].face)
  expect round.lineup == Round.of_stranger(people, seat, :portrait, place % 6).lineup
}

test "in any crowd, a clipping's sitter stands with the five most alike who have other names" (
  seed: u8,
  is_invented_again: Bool,
  scenes: (Scene, Scene),
  subject: Seat,
  seat: Seat,
  pushes: Pushes,
) {
  clipping = clipping_of(people_in(scenes.0, seed: seed), scenes.0, seat, pushes)
  later_seed = Int(seed) + Int(is_invented_again)
  people = people_in(scenes.1, seed: later_seed, subject: subject)
  others = people.filter(it => it.name != clipping.sitter.name)
  decoys = others.sorted_by(it => -model.likeness(clipping.sitter.face, it.face, faces_of(people)))
  round = Round.of_clipping(people, clipping, 0)
  expect round.sketch == clipping.drawing and round.lineup.people == [clipping.sitter] + decoys[..5]
}

test "a sitter's namesake is passed over, however alike they are" {
  var people = people_in(:assembly)
  clipping = clipping_of(people, :assembly, 0, [])
  people[0].face.set(:smile, clipping.sitter.face.of(:smile) + 1)
  lineup = Round.of_clipping(people, clipping, 0).lineup
  expect lineup.people.size == 6 and lineup.people[0] == clipping.sitter
  expect not lineup.people.has(people[0])
}
