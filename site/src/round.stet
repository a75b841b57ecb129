// One round of the lineup game: a sketch, six people, and one chance to answer.
import ./caricature { bold, exaggerate, with_stock_nose }
import ./cast { Cast, Seat, faces_of }
import ./crowd { Crowd, average_of, rank }
import ./face { Face }
import ./lineup { Lineup }
import ./picks { most_picks }
import ./witness { Witness }

pub table Style  | label: Str          | confession: Str {
  caricature     | "Caricature"        | "That was a full caricature."
  stock_nose     | "Stock nose"        | "That was a stock nose."
  three_features | "Top three only"    | "I pushed only three features."
  portrait       | "Straight portrait" | "That was a straight portrait."
}

pub fn Style.sketch(self, face: Face, faces: Crowd) -> Face {
  match self {
    :caricature => exaggerate(face, average_of(faces), bold)
    :stock_nose => with_stock_nose(face, 200)
    :three_features =>
      exaggerate(face, average_of(faces), bold, chosen: rank(face, faces)[..most_picks])
    :portrait => face
  }
}

// `style` is none if the sketch is the reader's own.
pub type Round {
  pub readonly sketch: Face,
  pub readonly style: Style?,
  pub readonly lineup: Lineup,
  pub readonly answer: Size? = none,
}

// The decoys are the people whom the witness finds most like the subject.
pub fn Round.new(people: Cast, seat: Seat, sketch: Face, style: Style?, place: Size) -> Round {
  claim result.lineup.subject == people[seat]

  suspects = Witness(faces_of(people)).suspects(people[seat].face)
  Round { sketch, style, lineup: Lineup(people[seat], suspects.map(it => people[it.seat]), place) }
}

// Returns false if the round has already been answered.
pub fn Round.give_answer(edit self, place: Size) -> Bool {
  claim result == (old @answer is none)
  claim @answer == if result { some(place) } else { old @answer }

  if @answer is not none { return false }
  @answer = place
  true
}

pub fn Round.is_won(self) -> Bool { @answer is some(place) and @lineup.is_subject(place) }
