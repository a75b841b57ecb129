// How the cartoonist marks the stand-in's drawing of a sitter. It goes by the sliders, and not by
// the ink, which a limit may have stopped.
import ./crowd { Crowd, is_below_mean, is_ordinary, rank, unusualness }
import ./draft { Draft, Notches }
import ./face { Face, Feature }
import ./picks { most_picks }

pub type Score = Int where 0 <= it <= 100

// `halves` is how many halves of its feature's weight a mark earns.
pub table Mark | label: Str | halves: Int {
  stock        | "Stock"    | 0
  backward     | "Backward" | -2
  timid        | "Timid"    | 1
  caught       | "Caught"   | 2
}

pub fn mark(sitter: Face, crowd: Crowd, feature: Feature, notches: Notches) -> Mark? {
  spec lean = crowd.size * sitter.of(feature) - crowd.sum(face => Int(face.of(feature)))
  spec stands_out = unusualness(sitter, crowd, feature) >= 250_000
  spec along = if lean < 0 { -notches } else { Int(notches) }
  claim (result is none) == (notches == 0)
  claim (result == Mark.stock) == (notches != 0 and not stands_out)
  claim (result == Mark.backward) == (stands_out and along < 0)
  claim (result == Mark.timid) == (stands_out and along == 1)
  claim (result == Mark.caught) == (stands_out and along >= 2)

  if notches == 0 { return none }
  if is_ordinary(sitter, crowd, feature) { return :stock }
  if (notches < 0) != is_below_mean(sitter, crowd, feature) { return :backward }
  if notches.abs() == 1 { :timid } else { :caught }
}

pub fn top_three(sitter: Face, crowd: Crowd) -> List<Feature> {
  rank(sitter, crowd)[..most_picks].list()
}

// It's doubled, so that half a weight stays whole.
fn earned_twice(sitter: Face, crowd: Crowd, feature: Feature, notches: Notches) -> Int {
  given = mark(sitter, crowd, feature, notches) else return 0
  given.halves * unusualness(sitter, crowd, feature)
}

fn total_twice(draft: Draft, sitter: Face, crowd: Crowd) -> Int {
  draft.picks.features.sum(feature => earned_twice(sitter, crowd, feature, draft.notches(feature)))
}

fn top_weight(sitter: Face, crowd: Crowd) -> Int {
  top_three(sitter, crowd).sum(feature => unusualness(sitter, crowd, feature))
}

// To the nearest whole number, halves up, and never below 0.
fn percentage(part: Int, whole: Int) -> Score {
  require part <= whole
  claim if part <= 0 { result == 0 } else { -whole < 2 * (result * whole - 100 * part) <= whole }

  if part <= 0 { 0 } else { (200 * part + whole) / (2 * whole) }
}

pub fn score(draft: Draft, sitter: Face, crowd: Crowd) -> Score {
  percentage(total_twice(draft, sitter, crowd), 2 * top_weight(sitter, crowd))
}
