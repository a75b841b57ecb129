import ../crowd { deviations }
import ../desk
import ../face { Face, Feature }
import ../words

// Every feature of the subject, most unusual first, beside where the rest of the crowd falls.
// `on.point` tells which feature has the pointer or the focus.
pub view Ranking(guessed: [Feature], on.point: Feature?) {
  <ol class="ranking" aria-label="Features, most unusual first" on.pointerleave={on.point(none)}>
    for feature in desk.ranking {
      <li
        tabindex="0"
        on.pointerenter={on.point(feature)}
        on.focus={on.point(feature)}
        on.blur={on.point(none)}
      >
        <span class="name">
          <span class="phrase">{desk.describe(feature)}</span>
          if guessed.has(feature) {
            <span class="guessed" role="img" aria-label="your pick">"✓"</span>
          }
        </span>
        <Strip feature={feature}/>
        <span class="millimeters">
          {words.difference(desk.subject.face.of(feature) - desk.average.of(feature))}
        </span>
        <b class="score">
          "{deviations(desk.subject.face, desk.faces, feature).abs().to_fixed(1)}×"
        </b>
      </li>
    }
  </ol>
}

// The strip is 200 wide. The rare face that's too far out to fit sits at its end.
fn strip_x(face: Face, feature: Feature) -> F64 {
  (100.0 + 30.0 * deviations(face, desk.faces, feature)).clamp(4.0, 196.0).round_to(1)
}

view Strip(feature: Feature) {
  live subject_x = strip_x(desk.subject.face, feature)

  <svg viewBox="0 0 200 16" aria-hidden="true">
    for i, face in desk.faces key i {
      <circle class="member" cx={strip_x(face, feature)} cy="8" r="2.6"/>
    }
    <line class="zero" x1="100" x2="100" y1="0" y2="16"/>
    <line class="reach" x1="100" x2={@subject_x} y1="8" y2="8"/>
    <circle class="subject" cx={@subject_x} cy="8" r="4"/>
  </svg>
}
