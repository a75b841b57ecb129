import ../desk
import ../round { Outcome, Style }
import ./chapter { Chapter }
import ./lineup_game { LineupGame }

pub view LineupChapter() {
  var outcomes: List<Outcome> = []
  var is_unhurried = false

  <Chapter id="lineup" number={8} title="The lineup">
    <p>
      "A reader gives your cartoon a second and a half, so that's all you get. Then six people walk "
      "in, at least five of them from {desk.scene.label}. Exactly one of the six was the subject. "
      <b>"Test your own sketch first, and then try strangers,"</b>
      " whom I'll draw in four ways by turns."
    </p>
    <div class="plate stack">
      // The game forgets its last stranger when the crowd goes.
      <LineupGame
        key="{desk.seed} {desk.seat} {desk.scene.name}"
        style={Style.all[@outcomes.size % Style.all.size]}
        is_unhurried={@is_unhurried}
        on.finish={value.add_to_scores(edit @outcomes)}
      />
      <label class="centered">
        <input type="checkbox" checked={edit @is_unhurried}/>"No hurry: leave the sketch face up"
      </label>
      <h3>"Strangers you've recognized"</h3>
      <dl class="scores">
        for style in Style.all {
          tries = @outcomes.filter(outcome => outcome.style == style)
          <div>
            <dt>{style.label}</dt>
            <dd>
              if tries.is_empty() { "–" } else { "{tries.count(it => it.is_won)} of {tries.size}" }
            </dd>
          </div>
        }
      </dl>
    </div>
    <p>
      "A handful of rounds proves nothing, and a careful eye can look past even a stock nose. But "
      "notice which sketches you had to work at, and which you simply knew."
    </p>
  </Chapter>
}
