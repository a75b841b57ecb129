import ../crowd { deviations }
import ../desk
import ../drawing/pen { Point, at }
import ../face { Face }

// The map is 300 square, and the average is this far in from its bottom left corner.
const inset = 100.0

// Each axis runs toward the subject's side of the average, so the subject is always up and to the
// right. The scale leaves room for three times the subject's distance.
fn place(face: Face) -> Point {
  (across, up) = (desk.ranking[0], desk.ranking[1])
  subject_across = deviations(desk.subject.face, desk.faces, across)
  subject_up = deviations(desk.subject.face, desk.faces, up)
  scale = 60.0 / max(subject_across.abs(), 2.0)
  x = inset + deviations(face, desk.faces, across) * scale.copysign(subject_across)
  y = 300.0 - inset - deviations(face, desk.faces, up) * scale.copysign(subject_up)
  at(x.round_to(1), y.round_to(1))
}

// The crowd laid out by the subject's two most unusual features, and the drawing's place among
// them.
pub view FaceMap(drawing: Face) {
  live members = desk.faces.map(face => place(face))
  live subject = place(desk.subject.face)
  live center = place(desk.average)
  live pen_tip = place(drawing)
  live step = at(@subject.x - @center.x, @subject.y - @center.y)

  <svg
    class="map"
    viewBox="0 0 300 300"
    role="img"
    aria-label="A map of the crowd, with the drawing's place on it"
  >
    <path class="axes" d="M0 {@center.y}H300M{@center.x} 0V300"/>
    <text x="298" y={@center.y + 14.0} text-anchor="end">"{desk.describe(desk.ranking[0])} →"</text>
    <text transform="translate({@center.x - 6.0} 2) rotate(-90)" text-anchor="end">
      "{desk.describe(desk.ranking[1])} →"
    </text>
    for i, member in @members key i {
      <circle class="member" cx={member.x} cy={member.y} r="3.5"/>
    }
    <path
      class="road"
      d="M{@center.x - @step.x} {@center.y - @step.y}l{4.0 * @step.x} {4.0 * @step.y}"
    />
    <circle class="center" cx={@center.x} cy={@center.y} r="5"/>
    <text class="center" x={@center.x + 7.0} y={@center.y + 14.0}>"average"</text>
    <circle class="subject" cx={@subject.x} cy={@subject.y} r="5"/>
    <text class="subject" x={@subject.x + 11.0} y={@subject.y + 12.0}>{desk.subject.name}</text>
    <circle class="pen-tip" cx={@pen_tip.x} cy={@pen_tip.y} r="8"/>
  </svg>
}
