import ../caricature
import ../crowd
import ../desk
import ../drawing/portrait { Calipers, Portrait }
import ../face { Feature, feature_count }
import ../picks { Picks, most_picks }
import ../words
import ./chapter { Chapter }
import ./feature_picker { FeaturePicker }

pub view StrokesChapter() {
  var pointed: Feature? = none
  live chosen = desk.ranking.filter(feature => desk.strokes.features.has(feature))
  live share = crowd.share(desk.subject.face, desk.faces, @chosen)

  <Chapter id="strokes" number={7} title="You have time for three">
    <p>
      "It's twenty to six, and you won't be measuring sixteen of anything. You don't need to. "
      <b>"Exaggerate only three features,"</b> " and leave the others exactly as they are. Try the "
      "top of the ranking, then the bottom, then your own mix."
    </p>
    <div class="plate stack">
      <div class="trio">
        <figure class="none">
          <Portrait face={desk.subject.face}/>
          <figcaption>"No exaggeration"</figcaption>
        </figure>
        <figure class="some">
          <Portrait face={desk.quick_sketch} label="Your sketch of {desk.subject.name}">
            if @pointed is some(feature) {
              <Calipers face={desk.quick_sketch} features={[feature]}/>
            }
          </Portrait>
          <figcaption class="red">
            "Your {@chosen.size.with_noun("feature", "features")}"
          </figcaption>
        </figure>
        <figure class="all">
          <Portrait face={desk.drawn(caricature.bold)}/>
          <figcaption>"All {feature_count}"</figcaption>
        </figure>
      </div>
      <p class="verdict" role="status">
        if @chosen.is_empty() {
          "Nothing is exaggerated yet, so this is just the portrait."
        } else {
          "With {words.listed(@chosen.map(feature => desk.describe(feature)))}, you've caught "
          <b class="red">"{@share}%"</b> " of what's unusual about this face."
        }
      </p>
      <div class="meter" aria-hidden="true"><div style.width="{@share}%"></div></div>
      <FeaturePicker
        label="Features to exaggerate"
        picks={desk.strokes}
        on.pick={desk.toggle_stroke(value)}
        on.point={@pointed = value}
      />
      <div class="actions">
        <button on.click={desk.choose_strokes(none)}>"The top three"</button>
        <button on.click={desk.choose_strokes(Picks.from(desk.ranking.last_items(most_picks)))}>
          "The bottom three"
        </button>
        if not desk.guess.picks.features.is_empty() {
          <button on.click={desk.choose_strokes(desk.guess.picks)}>"My guess from earlier"</button>
        }
      </div>
    </div>
  </Chapter>
}
