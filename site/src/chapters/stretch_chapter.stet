import ../caricature { Amount }
import ../desk
import ../drawing/portrait { Portrait }
import ../face { Feature, feature_count }
import ../words
import ./chapter { Chapter }
import ./face_map { FaceMap }
import ./measurements { Measurements }

table Stop   | label: Str   | amount: Amount {
  opposite   | "Opposite"   | caricature.opposite
  average    | "Average"    | caricature.average
  portrait   | "Portrait"   | caricature.portrait
  caricature | "Caricature" | 100
  grotesque  | "Too far"    | 200
}

var amount: Amount = caricature.portrait
live drawing = desk.drawn(@amount)

// Going by way of the faces in between shows that they all lie on one road.
action glide_to(target: Amount) {
  restart if running

  if Window.matches_media("(prefers-reduced-motion: reduce)") { @amount = target }
  while @amount != target {
    _ = await Window.next_frame()
    gap = target - @amount
    @amount += if gap > 0 { gap.ceil_div(6) } else { gap.floor_div(6) }
  }
}

pub view StretchChapter() {
  var is_traced = false

  <Chapter id="stretch" number={4} title="Keep going in that direction">
    <p>
      "Now the whole trick. Take every difference from the average, and add more of it. Long gets "
      "longer, small gets smaller, and whatever was ordinary stays put. "
      <b>"Drag right to exaggerate. Then drag left, through the average and out the other side."</b>
    </p>
    <div class="plate beside">
      <div>
        <figure class="easel">
          <Portrait
            face={@drawing}
            label="The drawing of {desk.subject.name}"
            traced={if @is_traced { some(desk.average) } else { none }}
          />
        </figure>
        <Dial/>
      </div>
      <div class="stack">
        <p class="verdict" role="status">{commentary()}</p>
        <figure>
          <FaceMap drawing={@drawing}/>
          <figcaption>
            "The crowd, mapped by two of the sixteen features. The "
            <span class="red">"red ring"</span>
            " is your drawing."
          </figcaption>
        </figure>
        <small class="limits">{limits_note()}</small>
        <label class="centered">
          <input type="checkbox" checked={edit @is_traced}/>"Trace the average over it"
        </label>
      </div>
      <details>
        <summary>"See the measurements, in millimeters"</summary>
        <Measurements drawing={@drawing}/>
      </details>
    </div>
    <p>
      "To the right, the drawing leaves the crowd behind, so it's ever harder to mistake for anyone "
      "else. To the left is a stranger who is just as unusual, in precisely the wrong ways. If a "
      "likeness won't come, check that you haven't pushed something backward."
    </p>
  </Chapter>
}

view Dial() {
  <label class="slider">
    <span>"Exaggeration " <output class="red">"{words.signed(@amount)}%"</output></span>
    <input
      type="range"
      aria-label="Exaggeration"
      min="-200"
      max="200"
      step="1"
      value={edit @amount}
      on.input={glide_to.stop()}
    />
  </label>
  <div class="stops">
    for stop in Stop.all {
      <button
        class="plain tile"
        aria-pressed={@amount == stop.amount}
        on.click={glide_to(stop.amount)}
      >
        <Portrait face={desk.drawn(stop.amount)}/>
        {stop.label}
      </button>
    }
  </div>
}

fn commentary() -> Text {
  name = desk.subject.name
  match @amount {
    -200 => "The opposite of {name}. Every difference is reversed."
    -199..=-101 => "Past the average, and each difference has changed sides."
    -100 => "The average. There's nothing of {name} left."
    -99..=-1 => "Flattery. {name} is fading into the crowd."
    0 => {
      same = Feature.all.count(feature => @drawing.of(feature) == desk.subject.face.of(feature))
      "A straight portrait: {same} of {feature_count} measurements are exactly as they were."
    }
    1..=150 => "A caricature. It's less accurate, and more like {name}."
    else => "The editor will call, but it still couldn't be anyone else."
  }
}

fn limits_note() -> Text {
  stopped = Feature.all.filter(feature => {
    wanted = caricature.stretch(desk.subject.face.of(feature), desk.average.of(feature), @amount)
    @drawing.of(feature) != wanted
  })

  if stopped.is_empty() { return "" }
  "Can't be drawn any further: {words.listed(stopped.map(feature => feature.label.lower_ascii()))}."
}
