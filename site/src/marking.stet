// How the cartoonist marks the stand-in's drawing of a sitter. It goes by the sliders, and not by
// the ink, which a limit may have stopped.
import ./crowd { Crowd, is_below_mean, is_ordinary, rank, top_three, unusualness }
import ./draft { Draft, Notches }
import ./face { Face, Feature }
import ./picks { Picks }

pub type Score = Int where 0 <= it <= 100

// `halves` is how many halves of its feature's weight a mark earns.
pub table Mark | label: Str | halves: Int {
  stock        | "Stock"    | 0
  backward     | "Backward" | -2
  timid        | "Timid"    | 1
  caught       | "Caught"   | 2
}

pub fn mark(sitter: Face, crowd: Crowd, feature: Feature, notches: Notches) -> Mark? {
  spec lean = crowd.size * sitter.of(feature) - crowd.sum(face => Int(face.of(feature)))
  spec stands_out = unusualness(sitter, crowd, feature) >= 250_000
  spec along = if lean < 0 { -notches } else { Int(notches) }
  claim (result is none) == (notches == 0)
  claim (result == Mark.stock) == (notches != 0 and not stands_out)
  claim (result == Mark.backward) == (stands_out and along < 0)
  claim (result == Mark.timid) == (stands_out and along == 1)
  claim (result == Mark.caught) == (stands_out and along >= 2)

  if notches == 0 { return none }
  if is_ordinary(sitter, crowd, feature) { return :stock }
  if (notches < 0) != is_below_mean(sitter, crowd, feature) { return :backward }
  if notches.abs() == 1 { :timid } else { :caught }
}

// It's doubled, so that half a weight stays whole.
fn earned_twice(sitter: Face, crowd: Crowd, feature: Feature, notches: Notches) -> Int {
  spec weight = unusualness(sitter, crowd, feature)
  claim result == match mark(sitter, crowd, feature, notches) {
    some(:caught) => 2 * weight
    some(:timid) => weight
    some(:backward) => -2 * weight
    some(:stock) | none => 0
  }

  claim result <= 2 * weight

  given = mark(sitter, crowd, feature, notches) else return 0
  given.halves * unusualness(sitter, crowd, feature)
}

fn total_twice(draft: Draft, sitter: Face, crowd: Crowd) -> Int {
  // No drawing earns more than the top three would, so a score needs no ceiling.
  claim result <= 2 * top_weight(sitter, crowd)

  proof first_three_weigh_most(
    draft.picks,
    rank(sitter, crowd),
    feature => unusualness(sitter, crowd, feature),
    feature => earned_twice(sitter, crowd, feature, draft.notches(feature)),
  )
  draft.picks.features.sum(feature => earned_twice(sitter, crowd, feature, draft.notches(feature)))
}

fn top_weight(sitter: Face, crowd: Crowd) -> Int {
  top_three(sitter, crowd).sum(feature => unusualness(sitter, crowd, feature))
}

// To the nearest whole number, halves up, and never below 0.
fn percentage(part: Int, whole: Int) -> Score {
  proved require part <= whole
  claim if part <= 0 { result == 0 } else { -whole < 2 * (result * whole - 100 * part) <= whole }

  if part <= 0 { 0 } else { (200 * part + whole) / (2 * whole) }
}

pub fn score(draft: Draft, sitter: Face, crowd: Crowd) -> Score {
  spec part = draft.picks.features.sum(it => earned_twice(sitter, crowd, it, draft.notches(it)))
  spec whole = 2 * rank(sitter, crowd)[..3].sum(it => unusualness(sitter, crowd, it))
  claim if part <= 0 { result == 0 } else { -whole < 2 * (result * whole - 100 * part) <= whole }

  percentage(total_twice(draft, sitter, crowd), 2 * top_weight(sitter, crowd))
}

pub proof fn top_three_caught_score_100(draft: Draft, sitter: Face, crowd: Crowd) {
  require every feature in rank(sitter, crowd)[..3] {
    mark(sitter, crowd, feature, draft.notches(feature)) == Mark.caught
  }

  claim score(draft, sitter, crowd) == 100

  three_picks_are_all(
    draft.picks,
    top_three(sitter, crowd),
    feature => unusualness(sitter, crowd, feature),
    feature => earned_twice(sitter, crowd, feature, draft.notches(feature)),
  )
  prove top_weight(sitter, crowd) > 0
}

pub proof fn reversing_backward_never_loses(
  draft: Draft,
  reversed: Draft,
  sitter: Face,
  crowd: Crowd,
  feature: Feature,
) {
  require mark(sitter, crowd, feature, draft.notches(feature)) == Mark.backward
  require reversed.picks == draft.picks and reversed.notches(feature) == -draft.notches(feature)
  require every other: Feature {
    other == feature or reversed.notches(other) == draft.notches(other)
  }

  claim score(reversed, sitter, crowd) >= score(draft, sitter, crowd)

  sum_le(
    draft.picks.features,
    it => earned_twice(sitter, crowd, it, draft.notches(it)),
    it => earned_twice(sitter, crowd, it, reversed.notches(it)),
  )
  percentage_grows(
    total_twice(draft, sitter, crowd),
    total_twice(reversed, sitter, crowd),
    2 * top_weight(sitter, crowd),
  )
}

// These lemmas know nothing of the crowd's sums, which would make their proofs slow.
proof fn first_three_weigh_most(
  picks: Picks,
  order: [Feature],
  weight: fn(Feature) -> Int,
  earned: fn(Feature) -> Int,
) {
  require is_permutation(order, Feature.all)
  require every later in 0..order.size {
    every earlier in 0..later { weight(order[earlier]) >= weight(order[later]) }
  }

  require every feature: Feature {
    weight(feature) >= 0 and earned(feature) <= 2 * weight(feature)
  }

  claim picks.features.sum(earned) <= 2 * order[..3].sum(weight)

  prove every feature: Feature { order.has(feature) }
  prove every feature: Feature {
    feature == order[0] or feature == order[1] or weight(feature) <= weight(order[2])
  }

  prove order[..3].sum(weight) == weight(order[0]) + weight(order[1]) + weight(order[2])

  short_sum(picks.features, earned)
}

proof fn three_picks_are_all(
  picks: Picks,
  three: [Feature],
  weight: fn(Feature) -> Int,
  earned: fn(Feature) -> Int,
) {
  require three.size == 3 and three[0] != three[1] and three[0] != three[2] and three[1] != three[2]
  require every feature in three {
    picks.features.has(feature) and earned(feature) == 2 * weight(feature)
  }

  claim picks.features.sum(earned) == 2 * three.sum(weight)

  short_sum(picks.features, earned)
  short_sum(three, weight)
}

proof fn short_sum(features: [Feature], value: fn(Feature) -> Int) {
  claim if features.size == 0 { features.sum(value) == 0 }
  claim if features.size == 1 { features.sum(value) == value(features[0]) }
  claim if features.size == 2 {
    features.sum(value) == value(features[0]) + value(features[1])
  }

  claim if features.size == 3 {
    features.sum(value) == value(features[0]) + value(features[1]) + value(features[2])
  }
}

proof fn percentage_grows(less: Int, more: Int, whole: Int) {
  require less <= more <= whole
  claim percentage(less, whole) <= percentage(more, whole)
}
