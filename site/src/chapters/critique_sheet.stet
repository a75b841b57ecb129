import ../drawing/portrait { Portrait }
import ../job { Critique }
import ../marking { Mark }

pub fn verdict(critique: Critique) -> Text {
  if critique.runs() { "It runs." } else { "Spiked." }
}

table advice(mark: Mark?) -> Str {
  some(:stock)    => "There's nothing here to remark on, so you brought that joke with you."
  some(:backward) => "You pushed against the face. Go the way it already leans."
  some(:timid)    => "Right way, but one notch is a whisper. Give it two or more."
  some(:caught)   => "You saw it and kept going. Do that every time."
  none            => "It's in the top three, and you left it alone. Look at the average again."
}

pub view CritiqueSheet(critique: Critique) {
  <div class="critique beside">
    <Faces critique={critique}/>
    <div>
      <p class="verdict">"Score: " <b class="job-score">"{critique.score}"</b> " out of 100"</p>
      <ul aria-label="The marks">
        for remark in critique.remarks {
          <li>
            <b class="stamp {remark.mark?.name else "missed"}">
              {remark.mark?.label else "Missed"}
            </b>
            <span class="trait">{remark.phrase}</span>
            <small>{advice(remark.mark)}</small>
          </li>
        }
      </ul>
    </div>
  </div>
}

// The drawings hang above the faces that they're judged by.
view Faces(critique: Critique) {
  live name = critique.sitter.name

  <div class="faces">
    <div class="sheets">
      <figure class="hers">
        <Portrait face={critique.drawing} label="Your drawing of {@name}"/>
        <figcaption class="red">"Yours"</figcaption>
      </figure>
      <figure class="mine">
        <Portrait face={critique.cartoonists_drawing} label="My drawing of {@name}"/>
        <figcaption>"Mine"</figcaption>
      </figure>
    </div>
    <div class="sheets">
      <figure class="average">
        <Portrait face={critique.average}/>
        <figcaption class="blue">"The average of {critique.scene.label}"</figcaption>
      </figure>
      <figure class="sitter">
        <Portrait face={critique.sitter.face}/>
        <figcaption>"The sitter, {@name}"</figcaption>
      </figure>
      <figure class="named">
        <Portrait face={critique.named.face}/>
        <figcaption>"The witness named {critique.named.name}"</figcaption>
      </figure>
    </div>
  </div>
}
