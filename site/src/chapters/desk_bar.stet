import ../cast { Scene }
import ../desk
import ../drawing/portrait { Portrait }
import ./deadline_chapter { keep_job_message_in_sight }

// Stays in sight, since every figure depends on these two choices.
pub view DeskBar() {
  fn choose_scene(chosen: Scene) {
    keep_job_message_in_sight()
    desk.choose_scene(chosen)
  }

  <aside aria-label="Subject and crowd">
    <a href="#crowd" aria-label="{desk.subject.name}: pick another subject">
      <Portrait face={desk.subject.face}/>
      {desk.subject.name}
    </a>
    <span aria-hidden="true">"in"</span>
    <select aria-label="Compare with" value={desk.scene} on.change={choose_scene(value)}>
      for scene in Scene.all { <option value={scene.name}>{scene.label}</option> }
    </select>
  </aside>
}
