import ../desk
import ../drawing/portrait { Portrait }
import ../words
import ./chapter { Chapter }
import ./download { download_sketch }

pub view Closing() {
  <Chapter id="closing" number={10} title="Pin this above the desk">
    <div class="plate note">
      <figure>
        <Portrait face={desk.quick_sketch} label="Your sketch of {desk.subject.name}"/>
        <figcaption>"{desk.subject.name}, by you"</figcaption>
      </figure>
      <div class="stack">
        <ol>
          <li><b>"Look at the crowd first."</b> " Today that's {desk.scene.label}."</li>
          <li>
            <b>"Name three things that are rare in it."</b>
            " Here: {words.listed(desk.top_three.map(feature => desk.describe(feature)))}."
          </li>
          <li><b>"Push each the way it already leans."</b> " Small gets smaller, too."</li>
          <li><b>"Leave the rest alone,"</b> " and bring nothing from stock."</li>
        </ol>
        <div class="actions">
          <button class="primary" on.click={download_sketch(desk.quick_sketch, desk.subject.name)}>
            "Download the sketch"
          </button>
          <a class="button" href="#crowd">"Draw someone else"</a>
        </div>
      </div>
    </div>
    <p class="colophon">
      "The method is Susan Brennan's, from her Caricature Generator of 1982. In 1987, Rhodes, "
      "Brennan and Carey found that people named such caricatures of familiar faces faster than "
      "accurate line drawings. The witness here is a toy model, and not a measure of human sight. "
      "Every face is made in your browser from random numbers, and none represents a real person "
      "or any group of people."
    </p>
  </Chapter>
}
