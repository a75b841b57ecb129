import ./helpers { face_with }

fn person(name: Str, chin: Int) -> Person {
  Person { name, face: face_with([(:chin_length, chin)]) }
}

test "the subject stands where they're put, among the first five others" {
  candidates = List.filled_by(9, i => person("{i}", 300 + i))
  lineup = Lineup(candidates[2], candidates, 4)
  expect lineup.people.map(it => it.name) == ["0", "1", "3", "4", "2", "5"]
  expect lineup.is_subject(4) and not lineup.is_subject(2)
}

test "the subject's twin is left out" {
  lineup = Lineup(person("subject", 300), [person("twin", 300), person("other", 400)], 5)
  expect lineup.people.map(it => it.name) == ["other", "subject"]
}

test "the subject stands alone if there's nobody else" {
  expect Lineup(person("subject", 300), [], 3).people == [person("subject", 300)]
}
