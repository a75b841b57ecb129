import ../desk
import ../drawing/portrait { Calipers, Portrait }
import ../face { Feature }
import ../picks { most_picks }
import ../words
import ./chapter { Chapter }
import ./feature_picker { FeaturePicker }
import ./ranking { Ranking }

pub view GuessChapter() {
  var pointed: Feature? = none
  live marked: List<Feature> = if @pointed is some(feature) {
    [feature]
  } else if desk.guess.is_revealed {
    desk.top_three
  } else {
    desk.guess.picks.features
  }

  fn reveal_ranking() {
    @pointed = none
    desk.reveal_ranking()
    Window.focus("verdict")
  }

  <Chapter id="guess" number={3} title="Ask what's unusual">
    <p>
      "Here is {desk.subject.name}, with the average traced over the top. Look back and forth "
      "between them. "
      <b>"Which three features would you mention to someone meeting this person at the station?"</b>
    </p>
    <div class="plate beside">
      <div class="pair">
        <figure class="subject">
          <Portrait face={desk.subject.face} traced={desk.average}>
            <Calipers face={desk.subject.face} features={@marked}/>
          </Portrait>
          <figcaption>{desk.subject.name}</figcaption>
        </figure>
        <figure class="average">
          <Portrait face={desk.average}>
            <Calipers face={desk.average} features={@marked}/>
          </Portrait>
          <figcaption class="blue">"The average"</figcaption>
        </figure>
      </div>
      <div class="stack">
        if desk.guess.is_revealed {
          <p id="verdict" class="verdict" tabindex="-1">{verdict()}</p>
          <Ranking guessed={desk.guess.picks.features} on.point={@pointed = value}/>
          <small>
            "Each gray dot is one of {desk.scene.label}, and the blue line is their average. 2.0× "
            "means twice as far from it as is typical here: two standard deviations."
          </small>
        } else {
          <h3>"{desk.guess.picks.features.size} of {most_picks} picked"</h3>
          <FeaturePicker
            label="Your guess"
            picks={desk.guess.picks}
            on.pick={desk.toggle_guess(value)}
            on.point={@pointed = value}
          />
          <div class="actions">
            <button
              class="primary"
              disabled={not desk.guess.picks.is_full()}
              on.click={reveal_ranking()}
            >
              "Check my eye"
            </button>
            <button on.click={reveal_ranking()}>"Just tell me"</button>
          </div>
        }
      </div>
    </div>
    <p>
      "Unusual isn't the same as big. Hair length varies so much that a centimeter goes unnoticed, "
      "while three millimeters of eyebrow can be spotted across the street. Measure each difference "
      "against how much the crowd itself varies."
    </p>
  </Chapter>
}

fn verdict() -> Text {
  answer = words.listed(desk.top_three.map(feature => desk.describe(feature)))
  mark = desk.guess.mark else return "What stands out: {answer}."
  opening = if mark.scene == desk.scene { "You" } else { "In {mark.scene.label}, you" }
  "What stands out: {answer}. {opening} found {mark.found} of the three."
}
