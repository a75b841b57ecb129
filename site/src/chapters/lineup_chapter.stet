import ../desk
import ../round { Style }
import ./chapter { Chapter }
import ./lineup_briefing { Briefing, focus_message }
import ./lineup_wall { Wall }

pub view LineupChapter() {
  var is_unhurried = false

  // With no hurry, the glance isn't waited for, though its time still runs.
  live is_glancing = desk.game.is_glancing and not @is_unhurried

  fn answer(place: Size) {
    if desk.answer_round(place) { focus_message() }
  }

  <Chapter id="lineup" number={8} title="The lineup">
    <p>
      "A reader gives your cartoon a second and a half, so that's all you get. Then six people walk "
      "in, at least five of them from {desk.scene.label}. Exactly one of the six was the subject. "
      <b>"Test your own sketch first, and then try strangers,"</b>
      " whom I'll draw in four ways by turns."
    </p>
    <div class="plate stack">
      // Neither has any state. The keys draw them afresh for a new crowd or subject, so that the
      // browser's scroll doesn't follow a lineup that has been cleared.
      <Briefing
        key={desk.game.interruption_count}
        is_glancing={@is_glancing}
        is_unhurried={@is_unhurried}
      />
      <Wall
        key={desk.game.interruption_count}
        round={desk.game.round}
        is_glancing={@is_glancing}
        on.choose={answer(value)}
      />
      <label class="centered">
        <input type="checkbox" checked={edit @is_unhurried}/>"No hurry: leave the sketch face up"
      </label>
      <h3>"Strangers you've recognized"</h3>
      <dl class="scores">
        for style in Style.all {
          tries = desk.game.outcomes.filter(outcome => outcome.style == style)
          <div>
            <dt>{style.label}</dt>
            <dd>
              if tries.is_empty() { "–" } else { "{tries.count(it => it.is_won)} of {tries.size}" }
            </dd>
          </div>
        }
      </dl>
    </div>
    <p>
      "A handful of rounds proves nothing, and a careful eye can look past even a stock nose. But "
      "notice which sketches you had to work at, and which you simply knew."
    </p>
  </Chapter>
}
