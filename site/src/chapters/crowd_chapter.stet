import ../cast { Seat }
import ../desk
import ../drawing/portrait { Portrait }
import ./chapter { Chapter }

pub view CrowdChapter() {
  <Chapter id="crowd" number={1} title="Start with a crowd">
    <p>
      "You can't tell what's odd about one face until you've seen a roomful. Here is the Assembly. "
      "None of its members exists: each is sixteen measurements, rolled separately like dice, and "
      "named after something on my desk. " <b>"Pick the one you have to draw."</b>
    </p>
    <div class="plate">
      <div class="gallery" role="group" aria-label="Your subject">
        for seat, person in desk.assembly key seat {
          <button
            class="plain tile"
            aria-pressed={seat == desk.seat}
            on.click={desk.choose_subject(Seat(seat))}
          >
            <Portrait face={person.face}/>
            <span>{person.name}</span>
          </button>
        }
      </div>
      <div class="actions">
        <button on.click={desk.invent_crowd()}>"Invent a new crowd"</button>
      </div>
    </div>
  </Chapter>
}
