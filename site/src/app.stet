import site
import ./chapters/crowd_chapter { CrowdChapter }
import ./chapters/average_chapter { AverageChapter }
import ./chapters/desk_bar { DeskBar }
import ./chapters/guess_chapter { GuessChapter }
import ./chapters/stretch_chapter { StretchChapter }
import ./chapters/nose_chapter { NoseChapter }
import ./chapters/scene_chapter { SceneChapter }
import ./chapters/strokes_chapter { StrokesChapter }
import ./chapters/lineup_chapter { LineupChapter }
import ./chapters/deadline_chapter { DeadlineChapter }
import ./chapters/closing { Closing }
import ./chapters/opening { Opening }

const config = site.Config { base: "./" }

view Page() {
  // The drawings are ink on paper, so the page stays light on a dark device.
  <div class="light essay">
    <Opening/>
    <DeskBar/>
    <main>
      <CrowdChapter/>
      <AverageChapter/>
      <GuessChapter/>
      <StretchChapter/>
      <NoseChapter/>
      <SceneChapter/>
      <StrokesChapter/>
      <LineupChapter/>
      <DeadlineChapter/>
      <Closing/>
    </main>
  </div>
}
