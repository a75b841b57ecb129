import ../caricature
import ../cast { Scene }
import ../crowd { average_of, rank, top_three }
import ../desk
import ../drawing/portrait { Portrait }
import ../face { feature_count }
import ../words
import ./chapter { Chapter }
import ./company { Company }

pub view SceneChapter() {
  <Chapter id="scene" number={6} title="Unusual compared with whom?">
    <p>
      "Nobody is distinctive alone. A grin is news on the budget committee and a uniform on the "
      "campaign team. These are four caricatures of one unchanged face. "
      <b>"Choose a crowd,"</b> " and the whole essay will measure against it."
    </p>
    <div class="plate stack">
      <div class="scenes" role="group" aria-label="Comparison crowd">
        for scene in Scene.all { <SceneCard scene={scene}/> }
      </div>
      <p class="verdict" role="status">{desk.scene.description} " " {comparison()}</p>
      <Company ringed={desk.seat}/>
    </div>
    <p>
      "So look at who else will be in your cartoon, and at who your readers see every day. That's "
      "the average they'll be measuring from."
    </p>
  </Chapter>
}

view SceneCard(scene: Scene) {
  live faces = cast.faces_of(cast.gather(desk.seed, scene, desk.assembly, desk.seat))
  live face = desk.subject.face

  <button
    id="scene-{scene.name}"
    class="plain tile"
    aria-pressed={scene == desk.scene}
    on.click={desk.choose_scene(scene)}
  >
    <b>"In {scene.label}"</b>
    <Portrait face={caricature.exaggerate(@face, average_of(@faces), caricature.bold)}/>
    for place, feature in top_three(@face, @faces) key place {
      <span class="phrase">"{place + 1}. {words.describe(@face, @faces, feature)}"</span>
    }
  </button>
}

// Says what has become of the feature that stood out most in the Assembly.
fn comparison() -> Text {
  feature = rank(desk.subject.face, cast.faces_of(desk.assembly))[0]
  if desk.scene == :assembly { return "First on the list here: {desk.describe(feature)}." }
  place = desk.ranking.find(feature) else panic("every feature is ranked")
  if place == 0 { return "{feature.label} still comes first." }

  "{feature.label} drops from first place to number {place + 1} of {feature_count}."
}
