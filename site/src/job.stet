// One sitter to draw, and what the cartoonist makes of the drawing.
import ./caricature { exaggerate_top_three }
import ./cast { Cast, Scene, Seat, faces_of }
import ./crowd { Crowd, average_of, top_three }
import ./draft { Draft }
import ./face { Face, Feature, Person }
import ./marking { Mark, Score }
import ./witness { Witness }
import ./words

pub const passing_score = 50

pub data Job { people: Cast, scene: Scene, seat: Seat, is_timed: Bool, draft: Draft }

// `phrase` is what the essay calls the sitter's own feature. With no mark, it's one of the top
// three that was missed.
pub data Remark { key feature: Feature, phrase: Text, mark: Mark? }

// It holds all that it shows, so it outlasts its crowd.
pub data Critique {
  sitter: Person,
  scene: Scene,
  average: Face,
  drawing: Face,
  cartoonists_drawing: Face,
  remarks: List<Remark>,
  score: Score,
  named: Person,
}

pub fn Job.sitter(self) -> Person { @people[@seat] }

pub fn Job.drawing(self) -> Face { @draft.drawing(@sitter().face) }

pub fn Job.critique(self) -> Critique {
  claim result.sitter == @people[@seat] and result.scene == @scene
  claim result.drawing == @draft.drawing(@people[@seat].face)
  claim result.score == marking.score(@draft, @people[@seat].face, faces_of(@people))

  (sitter, faces, drawing) = (@sitter(), faces_of(@people), @drawing())
  Critique {
    sitter,
    scene: @scene,
    average: average_of(faces),
    drawing,
    cartoonists_drawing: exaggerate_top_three(sitter.face, faces),
    remarks: remarks_on(@draft, sitter.face, faces),
    score: marking.score(@draft, sitter.face, faces),
    named: @people[Witness(faces).suspects(drawing)[0].seat],
  }
}

fn remarks_on(draft: Draft, sitter: Face, crowd: Crowd) -> List<Remark> {
  pushed = draft.picks.features.filter(feature => draft.notches(feature) != 0)
  missed = top_three(sitter, crowd).filter(feature => draft.notches(feature) == 0)
  (pushed + missed).map(feature => Remark {
    feature,
    phrase: words.describe(sitter, crowd, feature),
    mark: marking.mark(sitter, crowd, feature, draft.notches(feature)),
  })
}

pub fn Critique.is_recognized(self) -> Bool { @named == @sitter }

pub fn Critique.scores_enough(self) -> Bool { @score >= passing_score }

pub fn Critique.runs(self) -> Bool {
  claim result == (@named == @sitter and @score >= 50)

  @is_recognized() and @scores_enough()
}
