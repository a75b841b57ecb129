// One round of the lineup game: a sketch, six people, and one chance to answer.
import ./caricature { bold, exaggerate, exaggerate_top_three, with_stock_nose }
import ./cast { Cast, Seat, faces_of }
import ./crowd { Crowd, average_of }
import ./face { Face, Person }
import ./job { Critique }
import ./lineup { Lineup }
import ./witness { Witness }

pub table Style  | label: Str          | confession: Str {
  caricature     | "Caricature"        | "That was a full caricature."
  stock_nose     | "Stock nose"        | "That was a stock nose."
  three_features | "Top three only"    | "I pushed only three features."
  portrait       | "Straight portrait" | "That was a straight portrait."
}

pub fn Style.sketch(self, face: Face, faces: Crowd) -> Face {
  match self {
    :caricature => exaggerate(face, average_of(faces), bold)
    :stock_nose => with_stock_nose(face, 200)
    :three_features => exaggerate_top_three(face, faces)
    :portrait => face
  }
}

// Where a sketch came from. The reader's own is chapter 7's, of the essay's subject.
pub type Source = own_sketch | stranger(Style) | clipping

pub type Round {
  pub readonly sketch: Face,
  pub readonly source: Source,
  pub readonly lineup: Lineup,
  pub readonly answer: Size? = none,
}
  claim if @answer is some(place) { place < @lineup.people.size }

// A round with the reader's own sketch of whoever has `seat`.
pub fn Round.new(people: Cast, seat: Seat, sketch: Face, place: Size) -> Round {
  claim result.lineup.subject == people[seat] and is_full_from(result.lineup, people)
  claim if place < result.lineup.people.size { result.lineup.people[place] == people[seat] }
  claim result.sketch == sketch and result.source == :own_sketch and result.answer is none

  Round { sketch, source: :own_sketch, lineup: line_up(people, seat, place) }
}

// The sketch is made here, so that it can't be of one person while the lineup is for another.
pub fn Round.of_stranger(people: Cast, seat: Seat, style: Style, place: Size) -> Round {
  claim result.lineup.subject == people[seat] and is_full_from(result.lineup, people)
  claim if place < result.lineup.people.size { result.lineup.people[place] == people[seat] }
  claim result.sketch == style.sketch(result.lineup.subject.face, faces_of(people))
  claim result.source == :stranger(style) and result.answer is none

  sketch = style.sketch(people[seat].face, faces_of(people))
  Round { sketch, source: :stranger(style), lineup: line_up(people, seat, place) }
}

// A clipping outlasts its crowd, so its sitter may be a visitor among `people`, and may meet a
// namesake there. A namesake is passed over, since the answer is told by name.
pub fn Round.of_clipping(people: Cast, clipping: Critique, place: Size) -> Round {
  spec sitter = clipping.sitter
  claim result.sketch == clipping.drawing and result.lineup.subject == sitter
  claim if place < result.lineup.people.size { result.lineup.people[place] == sitter }
  claim result.source == :clipping and result.answer is none
  claim result.lineup.people.size
    == min(6, 1 + people.count(it => it.face != sitter.face and it.name != sitter.name))
  claim every person in result.lineup.people {
    person == sitter
      or (person.name != sitter.name
        and people.has(person)
        and result.lineup.people.count(it => it == person) <= people.count(it => it == person))
  }

  candidates =
    by_likeness(people, clipping.sitter.face).filter(it => it.name != clipping.sitter.name)
  Round {
    sketch: clipping.drawing,
    source: :clipping,
    lineup: Lineup(clipping.sitter, candidates, place),
  }
}

// Everyone is from the crowd and nobody is copied. There are six, unless nearly all of the crowd
// are the subject's twins.
spec fn is_full_from(lineup: Lineup, people: [Person]) -> Bool {
  others = people.count(person => person.face != lineup.subject.face)
  lineup.people.size == min(6, 1 + others) and every person in lineup.people {
    people.has(person)
      and lineup.people.count(it => it == person) <= people.count(it => it == person)
  }
}

// The decoys are the people whom the witness finds most like the subject.
fn line_up(people: Cast, seat: Seat, place: Size) -> Lineup {
  claim result.subject == people[seat] and is_full_from(result, people)
  claim if place < result.people.size { result.people[place] == people[seat] }

  Lineup(people[seat], by_likeness(people, people[seat].face), place)
}

fn by_likeness(people: Cast, face: Face) -> List<Person> {
  claim is_permutation(result, people)

  suspects = Witness(faces_of(people)).suspects(face)
  ordered = suspects.map(it => people[it.seat])
  spec seats = suspects.map(it => it.seat)
  prove is_permutation(seats, range_list(0, people.size))
  proof permutation_map(seats, range_list(0, people.size), it => people[it])
  prove identical(seats.map(it => people[it]), ordered)
  ordered
}

// Returns false if the round has already been answered.
pub fn Round.give_answer(edit self, place: Size) -> Bool {
  require place < @lineup.people.size
  claim result == (old @answer is none)
  claim @answer == if result { some(place) } else { old @answer }
  claim identical(self, Round { ..old self, answer: @answer })

  if @answer is not none { return false }
  @answer = place
  true
}

pub fn Round.is_won(self) -> Bool {
  claim result == (@answer is some(place) and @lineup.people[place] == @lineup.subject)

  @answer is some(place) and @lineup.is_subject(place)
}

pub data Outcome { style: Style, is_won: Bool }

// The reader already knows their own subject and their sitters, so only strangers count.
pub fn Round.add_to_scores(self, edit outcomes: List<Outcome>) {
  claim if @source is :stranger(style) {
    outcomes == old outcomes + [Outcome { style, is_won: @is_won() }]
  } else {
    identical(outcomes, old outcomes)
  }

  if @source is :stranger(style) { outcomes.push(Outcome { style, is_won: @is_won() }) }
}
