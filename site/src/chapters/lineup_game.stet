import browser
import ../cast { Seat }
import ../crowd { crowd_size }
import ../desk
import ../drawing/portrait { Portrait }
import ../job { Critique }
import ../lineup { lineup_size }
import ../round { Round, Source, Style }

const glance = 1.5s

action start(next: Round) {
  restart if running

  desk.start_round(next)
  Window.focus("lineup-message")
  bring_sketch_into_sight()
  await sleep(glance)
}

pub fn line_up_clipping(clipping: Critique) {
  start(Round.of_clipping(desk.people, clipping, Random.below(lineup_size)))
}

action bring_sketch_into_sight() {
  restart if running

  jump_to_sketch()

  // If the page was still gliding to her button, the glide's last step lands after the jump.
  _ = await Window.next_frame()
  jump_to_sketch()
}

// The page usually scrolls smoothly, which would use up much of the glance.
fn jump_to_sketch() {
  document.element("#lineup .briefing").scroll_into_view(block: :nearest, behavior: :instant)
}

// `style` is how the next stranger will be drawn.
pub view LineupGame(style: Style, is_unhurried: Bool, on.finish: Round) {
  var last_stranger = desk.seat
  live is_glancing = start.running and not is_unhurried
  live is_open = desk.round is some(current) and current.answer is none

  fn line_up_subject() {
    start(Round(desk.people, desk.seat, desk.quick_sketch, Random.below(lineup_size)))
  }

  fn line_up_stranger() {
    seats = List.filled_by(crowd_size, seat => Seat(seat))
    strangers = seats.filter(seat => seat != desk.seat and seat != @last_stranger)
    @last_stranger = strangers[Random.below(strangers.size)]
    start(Round.of_stranger(desk.people, @last_stranger, style, Random.below(lineup_size)))
  }

  fn answer(place: Size) {
    answered = desk.answer_round(place) else return
    start.stop()
    on.finish(answered)
    Window.focus("lineup-message")
  }

  <div class="briefing">
    <figure class="sketch">
      if desk.round is some(current) and (@is_glancing or is_unhurried or not @is_open) {
        <Portrait face={current.sketch} label="The sketch"/>
      } else {
        <div class="portrait face-down" aria-hidden="true">"?"</div>
      }
    </figure>
    <div class="stack">
      <p id="lineup-message" class="verdict" role="status" tabindex="-1">
        {message(desk.round, @is_glancing)}
      </p>
      <div class="actions">
        <button class.primary={desk.round is none} disabled={@is_open} on.click={line_up_subject()}>
          "Test my sketch"
        </button>
        <button
          class.primary={desk.round is not none}
          disabled={@is_open}
          on.click={line_up_stranger()}
        >
          "Try a stranger"
        </button>
      </div>
    </div>
  </div>
  <div class="wall" role="group" aria-label="The lineup">
    if desk.round is some(current) and not @is_glancing {
      for place, _ in current.lineup.people key place {
        <Standing round={current} place={place} on.choose={answer(place)}/>
      }
    } else {
      for place in 0..lineup_size {
        <div class="tile vacant" aria-hidden="true">
          <div class="portrait"></div><span class="placard">"{place + 1}"</span>
        </div>
      }
    }
  </div>
}

view Standing(round: Round, place: Size, on.choose) {
  live person = round.lineup.people[place]
  live is_over = round.answer is not none

  <button
    class="plain tile"
    class.culprit={@is_over and round.lineup.is_subject(place)}
    class.mistaken={round.answer == place and not round.is_won()}
    disabled={@is_over}
    on.click={on.choose()}
  >
    <Portrait face={@person.face}/>
    <span class="placard">
      if @is_over { {@person.name} } else { "No. {place + 1}" }
    </span>
  </button>
}

fn message(round: Round?, is_glancing: Bool) -> Text {
  current = round else return "The sketch is face down. Turn it over when you're ready."
  place = current.answer else return if is_glancing { "Look quickly…" } else { "Who was that?" }
  name = current.lineup.subject.name
  how = confession(current.source)
  if current.is_won() { return "Yes, it's {name}. {how}" }
  "No, you picked {current.lineup.people[place].name}. It was {name}. {how}"
}

fn confession(source: Source) -> Text {
  match source {
    :own_sketch => "That was your own sketch."
    :stranger(style) => style.confession
    :clipping => "That was your clipping."
  }
}
