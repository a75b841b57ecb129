import ./cast { Scene, assembly, gather }
import ./lineup { lineup_size }

test "every round has six different people, and just one right answer" (
  seed: Int,
  scene: Scene,
  seat: Seat,
  place: u8,
) {
  people = gather(seed, scene, assembly(seed), 5)
  round = Round(people, seat, people[seat].face, none, place % 6)
  expect Set.of(round.lineup.people.map(person => person.name)).size == lineup_size
  for answer in 0..lineup_size {
    var attempt = copy round
    expect attempt.give_answer(answer)
    expect attempt.is_won() == (answer == place % 6)
  }
}

test "only the first answer counts" {
  people = assembly(1)
  var round = Round(people, 0, people[0].face, none, 2)
  expect round.give_answer(1) and not round.give_answer(2)
  expect not round.is_won()
}

// The seats were worked out from the first crowd's measurements with a separate calculator.
test "the decoys are the five who are most like the subject" {
  people = assembly(1)
  expect Round(people, 5, people[5].face, none, 0).lineup.people
    == [5, 19, 7, 3, 12, 17].map(seat => people[seat])
}
