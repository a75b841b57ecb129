import ../desk
import ../drawing/portrait { Portrait }
import ../job { Critique }
import ./critique_sheet { verdict }
import ./download { download_sketch }
import ./lineup_briefing

pub view Clippings() {
  live filed = desk.newsroom.filed_count

  <div id="clippings" class="plate stack">
    <h3>"Your clippings"</h3>
    if @filed == 0 {
      <small>"Whatever you file will hang here."</small>
    } else {
      <p class="verdict">"{desk.newsroom.ran_count} of {@filed} ran."</p>
      <ol aria-label="Clippings, newest first">
        // A clipping keeps its number, and so its focus, when a newer one goes up.
        for age, critique in desk.newsroom.clippings key @filed - age {
          <Clipping critique={critique}/>
        }
      </ol>
    }
  </div>
}

view Clipping(critique: Critique) {
  live name = critique.sitter.name

  fn line_up() {
    desk.line_up_clipping(critique)
    lineup_briefing.go_to_sketch()
  }

  <li>
    <Portrait face={critique.drawing} label="Your drawing of {@name}"/>
    <b class="name">{@name}</b>
    <small>"in {critique.scene.label}"</small>
    <span class="outcome">
      "Score {critique.score}. " <b class.red={not critique.runs()}>{verdict(critique)}</b>
    </span>
    <div class="actions">
      <button aria-label="Line it up: your drawing of {@name}" on.click={line_up()}>
        "Line it up"
      </button>
      <button aria-label="Download {@name}" on.click={download_sketch(critique.drawing, @name)}>
        "Download"
      </button>
    </div>
  </li>
}
