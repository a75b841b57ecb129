import ./cast { Scene }
import ./face { Feature }
import ./picks { Picks }

// How many of the reader's picks were in the top three, and the crowd that they were marked in.
pub data GuessMark { found: Int, scene: Scene }

// The reader's one guess at a subject's top three. Nothing changes it once the answer is revealed.
pub type Guess {
  pub readonly picks: Picks,
  pub readonly is_revealed: Bool,
  pub readonly mark: GuessMark?,
}
  claim (@mark is not none) == (@is_revealed and not @picks.features.is_empty())

pub fn Guess.new() -> Guess { Guess { picks: Picks(), is_revealed: false, mark: none } }

pub fn Guess.toggle(edit self, feature: Feature) {
  claim if old @is_revealed { identical(self, old self) }
  claim @is_revealed == old @is_revealed

  if not @is_revealed { @picks.toggle(feature) }
}

pub fn Guess.reveal_in(edit self, scene: Scene, top_three: [Feature]) {
  claim if old @is_revealed { identical(self, old self) }
  claim @is_revealed and identical(@picks, old @picks)
  claim if not old @is_revealed and @mark is some(mark) {
    mark.scene == scene and mark.found == @picks.features.count(pick => top_three.has(pick))
  }

  if @is_revealed { return }
  @is_revealed = true
  if @picks.features.is_empty() { return }
  @mark = GuessMark { found: @picks.features.count(pick => top_three.has(pick)), scene }
}

test "a guess is marked once, and takes no picks afterward" {
  var guess = Guess()
  for feature in [Feature.smile, :forehead] { guess.toggle(feature) }
  guess.reveal_in(:campaign_team, [:eye_gap, :smile, :ear_size])
  guess.toggle(:ear_size)
  guess.reveal_in(:assembly, [:forehead, :smile, :ear_size])
  expect guess.mark == GuessMark { found: 1, scene: :campaign_team }
  expect guess.picks.features == [Feature.smile, :forehead]
}
