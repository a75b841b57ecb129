// The lineup game: the round that's being played, and what outlasts it.
//
// - `start` begins a round with its glance, in place of any that's under way.
// - `answer` ends it and scores it. It stays on show until the next one starts.
// - `interrupt` drops it, when the crowd or the subject changes.
import ./cast { Cast, Seat }
import ./crowd { crowd_size }
import ./face { Person }
import ./round { Outcome, Round, Style }

pub type Game {
  pub readonly round: Round? = none,
  pub readonly is_glancing: Bool = false,

  // This outlasts a round, but not its crowd or subject.
  last_stranger: Person? = none,

  // These outlast everything but a reload.
  pub readonly outcomes: List<Outcome> = [],
  pub readonly interruption_count: Int = 0,
}

pub fn Game.new() -> Game { Game {} }

pub fn Game.is_awaiting_answer(self) -> Bool { @round is some(round) and round.answer is none }

// The styles come by turns, and a round that goes unscored doesn't use up its turn.
pub fn Game.next_style(self) -> Style { Style.all[@outcomes.size % Style.all.size] }

// Anyone may be the next stranger but the essay's subject and the last stranger.
pub fn Game.next_strangers(self, people: Cast, subject: Seat) -> List<Seat> {
  seats = List.filled_by(crowd_size, seat => Seat(seat))
  seats.filter(seat => seat != subject and people[seat] != @last_stranger)
}

pub fn Game.start(edit self, next: Round) {
  claim @round == next and @is_glancing and identical(@outcomes, old @outcomes)

  if next.source is :stranger(_) { @last_stranger = next.lineup.subject }
  @round = next
  @is_glancing = true
}

pub fn Game.end_glance(edit self) {
  claim identical(self, Game { ..old self, is_glancing: false })

  @is_glancing = false
}

// Returns false if no round was awaiting an answer.
pub fn Game.answer(edit self, place: Size) -> Bool {
  claim result == (old self).is_awaiting_answer() and not @is_awaiting_answer()
  claim if result and @round is some(round) and round.source is :stranger(style) {
    @outcomes == old @outcomes + [Outcome { style, is_won: round.is_won() }]
  } else {
    identical(@outcomes, old @outcomes)
  }

  edit round = @round else return false
  if not round.give_answer(place) { return false }
  round.add_to_scores(edit @outcomes)
  @is_glancing = false
  true
}

pub fn Game.interrupt(edit self) {
  claim @round is none and identical(@outcomes, old @outcomes)

  self = Game { outcomes: @outcomes, interruption_count: @interruption_count + 1 }
}
