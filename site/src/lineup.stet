import ./face { Face, Person }

pub const lineup_size = 6

// The subject is in every lineup exactly once. This goes by faces and not by names, so a twin
// can't make a right answer wrong.
pub type Lineup { pub readonly subject: Person, pub readonly people: List<Person> }
  claim @people.count(person => person.face == @subject.face) == 1
  claim @people.has(@subject)

// The decoys are the first of the candidates who don't have the subject's face. The subject stands
// at `place`, or last if the line is shorter than that.
pub fn Lineup.new(subject: Person, candidates: [Person], place: Size) -> Lineup {
  claim result.subject == subject
  claim result.people.size == min(lineup_size, 1 + candidates.count(it => it.face != subject.face))
  claim result.people[min(place, result.people.size - 1)] == subject
  claim every person in result.people { person == subject or candidates.has(person) }
  claim every person in result.people {
    person == subject
      or result.people.count(it => it == person) <= candidates.count(it => it == person)
  }

  var people = candidates.filter(it => it.face != subject.face)
  people.truncate(lineup_size - 1)
  people.insert(min(place, people.size), subject)
  Lineup { subject, people }
}

pub fn Lineup.is_subject(self, place: Size) -> Bool {
  require place < @people.size
  claim result == (@people[place] == @subject)

  @people[place].face == @subject.face
}
