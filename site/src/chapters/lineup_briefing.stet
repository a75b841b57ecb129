// The top half of the lineup: the sketch, the message, and the buttons that start a round.
import browser
import ../desk
import ../drawing/portrait { Portrait }
import ../round { Round, Source }

pub view Briefing(is_glancing: Bool, is_unhurried: Bool) {
  live is_open = desk.game.is_awaiting_answer()
  live has_round = desk.game.round is not none

  fn test_own_sketch() {
    desk.line_up_subject()
    go_to_sketch()
  }

  fn try_stranger() {
    desk.line_up_stranger()
    go_to_sketch()
  }

  <div class="briefing">
    <figure class="sketch">
      if desk.game.round is some(current) and (is_glancing or is_unhurried or not @is_open) {
        <Portrait face={current.sketch} label="The sketch"/>
      } else {
        <div class="portrait face-down" aria-hidden="true">"?"</div>
      }
    </figure>
    <div class="stack">
      <p id="lineup-message" class="verdict" role="status" tabindex="-1">
        {message(desk.game.round, is_glancing)}
      </p>
      <div class="actions">
        <button class.primary={not @has_round} disabled={@is_open} on.click={test_own_sketch()}>
          "Test my sketch"
        </button>
        <button class.primary={@has_round} disabled={@is_open} on.click={try_stranger()}>
          "Try a stranger"
        </button>
      </div>
    </div>
  </div>
}

pub fn focus_message() { Window.focus("lineup-message") }

// Call this whenever a round starts, so that she has the whole of its glance.
pub action go_to_sketch() {
  restart if running

  focus_message()
  jump_to_sketch()

  // If the page was still gliding to her button, the glide's last step lands after the jump.
  _ = await Window.next_frame()
  jump_to_sketch()
}

// The page usually scrolls smoothly, which would use up much of the glance.
fn jump_to_sketch() {
  document.element("#lineup .briefing").scroll_into_view(block: :nearest, behavior: :instant)
}

fn message(round: Round?, is_glancing: Bool) -> Text {
  current = round else return "The sketch is face down. Turn it over when you're ready."
  place = current.answer else return if is_glancing { "Look quickly…" } else { "Who was that?" }
  name = current.lineup.subject.name
  how = confession(current.source)
  if current.is_won() { return "Yes, it's {name}. {how}" }
  "No, you picked {current.lineup.people[place].name}. It was {name}. {how}"
}

fn confession(source: Source) -> Text {
  match source {
    :own_sketch => "That was your own sketch."
    :stranger(style) => style.confession
    :clipping => "That was your clipping."
  }
}
