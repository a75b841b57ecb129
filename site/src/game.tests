import ./reading { doodle_seat, easel, easel_seat, people_in }

const right_place = 2

fn doodles_round() -> Round {
  Round.of_stranger(people_in(:assembly), doodle_seat, :caricature, right_place)
}

fn own_round() -> Round {
  Round(people_in(:assembly), easel_seat, easel(), right_place)
}

fn passed_over(game: Game) -> List<Seat> {
  strangers = game.next_strangers(people_in(:assembly), easel_seat)
  List.filled_by(24, seat => Seat(seat)).filter(seat => not strangers.has(seat))
}

test "an answer ends the glance, and a stranger's is scored once" {
  var game = Game()
  expect not game.answer(right_place)
  game.start(doodles_round())
  expect game.is_glancing and game.answer(right_place)
  expect not game.is_glancing and not game.answer(0)
  expect game.outcomes == [Outcome { style: :caricature, is_won: true }]
}

test "the scores and the turn outlast a round that's replaced or dropped" {
  var game = Game()
  game.start(doodles_round())
  expect game.answer(0)
  game.start(doodles_round())
  if each(false, true) { game.interrupt() } else { game.start(own_round()) }
  _ = game.answer(right_place)
  expect game.outcomes == [Outcome { style: :caricature, is_won: false }]
  expect game.next_style() == :stock_nose
}

test "the last stranger is passed over through other rounds, until the crowd or subject changes" {
  var game = Game()
  game.start(doodles_round())
  game.start(own_round())
  expect passed_over(game) == [easel_seat, doodle_seat]
  game.interrupt()
  expect passed_over(game) == [easel_seat]
}
