import ../caricature { Strength }
import ../crowd { crowd_size }
import ../desk
import ../drawing/portrait { Portrait }
import ../face { Face }
import ../witness { Suspect }
import ./chapter { Chapter }

pub view NoseChapter() {
  var strength: Strength = 130

  <Chapter id="nose" number={5} title="Why not just a big nose?">
    <p>
      "Because it's the same joke about everybody. To test it, I keep a mechanical witness, which "
      "remembers only " <em>"which way"</em> " each face departs from the average. Show it a "
      "drawing, and it names whoever departs most nearly the same way. "
      <b>"Push both drawings, and see when the witness loses track."</b>
    </p>
    <div class="plate">
      <label class="slider">
        "How hard to push"
        <input type="range" min="0" max="200" value={edit @strength}/>
      </label>
      <div class="trials">
        <Trial
          id="own-differences"
          title="Their own differences"
          drawings={desk.faces.map(face => caricature.exaggerate(face, desk.average, @strength))}
        />
        <Trial
          id="stock-nose"
          title="A stock big nose"
          drawings={desk.faces.map(face => caricature.with_stock_nose(face, @strength))}
        />
      </div>
    </div>
    <p>
      "Exaggeration moves everyone outward along a road of their own, so they get easier to tell "
      "apart. The stock nose herds them all one way, and buries whatever nose they had. Pushed "
      "all the way, it seldom works except by luck, on someone whose nose was larger than "
      "average already."
    </p>
    <p>
      "There's a worse fault. Stock features are how cartoonists have drawn whole peoples in order "
      "to sneer at them. If you'd give the same feature to everyone in a group, you've stopped "
      "drawing a person."
    </p>
  </Chapter>
}

// `drawings` has one of everybody in the crowd, all made in the same way.
view Trial(id: HtmlName, title: Str, drawings: [Face]) {
  live suspects = desk.witness.suspects(drawings[desk.seat])
  live named = @suspects[0].seat

  <div id={id} class="trial">
    <h3>{title}</h3>
    <div class="hearing">
      <figure class="evidence">
        <Portrait face={drawings[desk.seat]} label="{desk.subject.name}: {title}"/>
      </figure>
      <div>
        <p class="verdict" class.red={@named != desk.seat}>
          <span class="answer">"“That's {desk.people[@named].name}.”"</span>
          <b>
            if @named == desk.seat { "Right." } else { "Wrong." }
          </b>
        </p>
        <ol aria-label="The witness's matches">
          for suspect in shortlist(@suspects) { <Match suspect={suspect}/> }
        </ol>
      </div>
    </div>
    <div class="others">
      for step in 1..=5 {
        <div><Portrait face={drawings[(desk.seat + step) % crowd_size]}/></div>
      }
    </div>
    <p class="tally">
      "Do it to everyone, and the witness gets "
      <b>"{desk.witness.count_recognized(drawings)} of {crowd_size}"</b> " right."
    </p>
  </div>
}

// The three best matches, where the subject takes the last place if they'd be left off.
fn shortlist(suspects: [Suspect]) -> List<Suspect> {
  place =
    suspects.find_where(suspect => suspect.seat == desk.seat) else panic("the subject has a seat")
  [suspects[0], suspects[1], suspects[max(place, 2)]]
}

view Match(suspect: Suspect) {
  live percent = (suspect.likeness * 100.0).round().to_int_clamped(-100, 100)

  <li class.subject={suspect.seat == desk.seat}>
    <Portrait face={desk.faces[suspect.seat]}/>
    <span class="name">{desk.people[suspect.seat].name}</span>
    <span class="percent">"{@percent}%"</span>
    <span class="bar" style.width="{max(@percent, 0)}%"></span>
  </li>
}
