import ../cast { Seat }
import ../desk
import ../drawing/portrait { Portrait }

// The current crowd in small.
pub view Company(ringed: Seat) {
  <div class="company" role="img" aria-label="{desk.people[ringed].name} in {desk.scene.label}">
    for seat, face in desk.faces key seat {
      <div class.subject={seat == ringed}><Portrait face={face}/></div>
    }
  </div>
}
