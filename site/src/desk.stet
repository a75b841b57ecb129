// What every chapter shares: who is being drawn, whom they're compared with, and the reader's
// guess, lineup game and jobs.
import ./caricature { Amount }
import ./cast { Scene, Seat }
import ./crowd
import ./draft { Notches }
import ./face { Face, Feature }
import ./game { Game }
import ./guess { Guess }
import ./job { Critique }
import ./lineup { lineup_size }
import ./newsroom { Newsroom, Upset }
import ./picks { Picks }
import ./place
import ./round { Round }
import ./witness { Witness }
import ./words

// The essay always opens on the same crowd, and on a face that makes a good first lesson.
pub const first_seed = 1
pub const first_seat: Seat = 5

// How long a round of the lineup shows its sketch.
const glance = 1.5s

pub var seed = first_seed
pub var seat = first_seat
pub var scene = Scene.assembly
pub var guess = Guess()
pub var newsroom = Newsroom()
pub var game = Game()

// Until the reader chooses what to exaggerate, it's the top three in whichever crowd is current.
var own_strokes: Picks? = none

pub live assembly = cast.assembly(@seed)
pub live subject = @assembly[@seat]
pub live people = cast.gather(@seed, @scene, @assembly, @seat)
pub live faces = cast.faces_of(@people)
pub live average = crowd.average_of(@faces)
pub live witness = Witness(@faces)
pub live ranking = crowd.rank(@subject.face, @faces)
pub live top_three = crowd.top_three(@subject.face, @faces)

// They're reversed so that a fourth pick replaces the weakest of the three.
pub live strokes = @own_strokes else Picks.from(@top_three.reversed())

pub live quick_sketch =
  caricature.exaggerate(@subject.face, @average, caricature.bold, chosen: @strokes.features)

pub fn describe(feature: Feature) -> Text { words.describe(@subject.face, @faces, feature) }

pub fn drawn(amount: Amount) -> Face { caricature.exaggerate(@subject.face, @average, amount) }

pub fn choose_subject(chosen: Seat) {
  if chosen == @seat { return }
  @seat = chosen
  interrupt(:changed_subject)
  start_afresh()
}

pub fn choose_scene(chosen: Scene) {
  if chosen == @scene { return }
  @scene = chosen
  interrupt(:changed_crowd)
}

pub fn next_subject() { choose_subject((@seat + 1) % crowd.crowd_size) }

pub fn invent_crowd() {
  // Adding at least one makes sure that the crowd is new.
  @seed += 1 + Random.below(1_000_000)
  interrupt(:invented_crowd)
  start_afresh()
}

// A job, its critique and a round of the lineup all end with their crowd or subject.
fn interrupt(upset: Upset) {
  place.keep_through_upset(@newsroom.stage)
  @newsroom.interrupt(upset)
  @game.interrupt()
}

// What the reader made of the last face says nothing about the next.
fn start_afresh() {
  @guess = Guess()
  @own_strokes = none
}

pub fn toggle_guess(feature: Feature) { @guess.toggle(feature) }

pub fn reveal_ranking() { @guess.reveal_in(@scene, @top_three) }

pub fn choose_strokes(chosen: Picks?) { @own_strokes = chosen }

pub fn toggle_stroke(feature: Feature) {
  var chosen = @strokes
  chosen.toggle(feature)
  @own_strokes = chosen
}

pub fn line_up_subject() {
  play_round(Round(@people, @seat, @quick_sketch, random_place()))
}

pub fn line_up_stranger() {
  seats = @game.next_strangers(@people, @seat)
  stranger = seats[Random.below(seats.size)]
  play_round(Round.of_stranger(@people, stranger, @game.next_style(), random_place()))
}

pub fn line_up_clipping(clipping: Critique) {
  play_round(Round.of_clipping(@people, clipping, random_place()))
}

fn random_place() -> Size { Random.below(lineup_size) }

action play_round(next: Round) {
  restart if running

  start_round(next)
  await sleep(glance)
  @game.end_glance()
}

fn start_round(next: Round) {
  claim identical(@newsroom, old @newsroom)

  @game.start(next)
}

// Returns false if no round was awaiting an answer.
pub fn answer_round(place: Size) -> Bool {
  claim identical(@newsroom, old @newsroom)

  @game.answer(place)
}

pub fn take_job(is_timed: Bool) { @newsroom.take_job(@people, @scene, @seat, is_timed) }

pub fn toggle_job_feature(feature: Feature) {
  :open(job) = @newsroom.stage else return
  var draft = copy job.draft
  draft.toggle(feature)
  @newsroom.revise(draft)
}

pub fn push_job_feature(feature: Feature, notches: Notches) {
  :open(job) = @newsroom.stage else return
  var draft = copy job.draft
  draft.push(feature, notches)
  @newsroom.revise(draft)
}

pub fn file_job() { @newsroom.file() }
