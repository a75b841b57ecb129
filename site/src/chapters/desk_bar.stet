import ../cast { Scene }
import ../desk
import ../drawing/portrait { Portrait }

// Stays in sight, since every figure depends on these two choices.
pub view DeskBar() {
  <aside aria-label="Subject and crowd">
    <a href="#crowd" aria-label="{desk.subject.name}: pick another subject">
      <Portrait face={desk.subject.face}/>
      {desk.subject.name}
    </a>
    <span aria-hidden="true">"in"</span>
    <select aria-label="Compare with" value={desk.scene} on.change={desk.choose_scene(value)}>
      for scene in Scene.all { <option value={scene.name}>{scene.label}</option> }
    </select>
  </aside>
}
