import ../crowd { Crowd, average_of, crowd_size }
import ../desk
import ../drawing/portrait { Portrait, Tracing }
import ./chapter { Chapter }

type PileSize = Int where 1 <= it <= crowd_size

pub view AverageChapter() {
  var size: PileSize = crowd_size
  live pile = Crowd(desk.faces[..@size].list())
  live newest = desk.people[@size - 1]

  <Chapter id="average" number={2} title="Find the face that nobody has">
    <p>
      "Trace everyone in "
      <span class="blue">"blue pencil"</span>
      ", line up the eyes, and pile the "
      "sheets on a lightbox. Down the middle of the blur runs the average face. "
      <b>"Drag the slider back to one, then add the sheets again."</b>
      " Watch how soon the character drains away."
    </p>
    <div class="plate">
      <div class="trio">
        <figure class="newest">
          <Portrait face={@newest.face}/>
          <figcaption>"On top: {@newest.name}"</figcaption>
        </figure>
        <figure class="pile">
          <svg
            class="portrait"
            viewBox="-105 -110 210 250"
            role="img"
            aria-label="The pile of tracings"
          >
            <g opacity={0.7 + 0.3 / F64(@size)}>
              for i, face in @pile key i { <Tracing face={face}/> }
            </g>
          </svg>
          <figcaption class="blue">{@size.with_noun("tracing", "tracings")}</figcaption>
        </figure>
        <figure class="result">
          <Portrait face={average_of(@pile)}/>
          <figcaption>"The average of {@size}"</figcaption>
        </figure>
      </div>
      <label class="slider">
        "Sheets on the pile"
        <input type="range" min="1" max={crowd_size} value={edit @size}/>
      </label>
    </div>
    <p>
      "You'd walk past that face twice without noticing. That's its use: it's the zero on your "
      "ruler. Anything that makes a person recognizable is a difference from it."
    </p>
  </Chapter>
}
