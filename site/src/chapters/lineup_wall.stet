// The bottom half of the lineup: the six people, who walk in once the glance is over.
import ../drawing/portrait { Portrait }
import ../lineup { lineup_size }
import ../round { Round }

pub view Wall(round: Round?, is_glancing: Bool, on.choose: Size) {
  <div class="wall" role="group" aria-label="The lineup">
    if round is some(current) and not is_glancing {
      for place, _ in current.lineup.people key place {
        <Standing round={current} place={place} on.choose={on.choose(place)}/>
      }
    } else {
      for place in 0..lineup_size {
        <div class="tile vacant" aria-hidden="true">
          <div class="portrait"></div><span class="placard">"{place + 1}"</span>
        </div>
      }
    }
  </div>
}

view Standing(round: Round, place: Size, on.choose) {
  live person = round.lineup.people[place]
  live is_over = round.answer is not none

  <button
    class="plain tile"
    class.culprit={@is_over and round.lineup.is_subject(place)}
    class.mistaken={round.answer == place and not round.is_won()}
    disabled={@is_over}
    on.click={on.choose()}
  >
    <Portrait face={@person.face}/>
    <span class="placard">
      if @is_over { {@person.name} } else { "No. {place + 1}" }
    </span>
  </button>
}
