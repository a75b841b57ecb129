import site
import ./chapters/crowd_chapter { CrowdChapter }
import ./chapters/average_chapter { AverageChapter }
import ./chapters/guess_chapter { GuessChapter }
import ./chapters/stretch_chapter { StretchChapter }
import ./chapters/nose_chapter { NoseChapter }
import ./chapters/opening { Opening }

const config = site.Config { base: "./" }

view Page() {
  // The drawings are ink on paper, so the page stays light on a dark device.
  <div class="light essay">
    <Opening/>
    <main>
      <CrowdChapter/>
      <AverageChapter/>
      <GuessChapter/>
      <StretchChapter/>
      <NoseChapter/>
    </main>
  </div>
}
