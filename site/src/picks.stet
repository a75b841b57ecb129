import ./face { Feature }

pub const most_picks = 3

// Up to three different features, oldest first.
pub type Picks { pub readonly features: List<Feature> }
  claim @features.size <= most_picks
  claim every later in 0..@features.size {
    every earlier in 0..later { @features[earlier] != @features[later] }
  }

pub fn Picks.new() -> Picks { Picks { features: [] } }

pub fn Picks.from(features: [Feature]) -> Picks {
  var picks = Picks()
  for feature in features { picks.toggle(feature) }
  picks
}

pub fn Picks.is_full(self) -> Bool { @features.size == most_picks }

// A fourth pick takes the place of the oldest, so that a press is never ignored.
pub fn Picks.toggle(edit self, feature: Feature) {
  claim @features.has(feature) == not (old @features).has(feature)

  // No other pick comes or goes, except the oldest when there's no room.
  spec before = old @features
  spec is_crowded = before.size == most_picks and not before.has(feature)
  claim every other: Feature {
    other == feature
      or @features.has(other) == (before.has(other) and not (is_crowded and other == before[0]))
  }

  // The others keep their order and a new pick goes last, so the first is always the oldest.
  claim if before.has(feature) {
    @features == before.filter(other => other != feature)
  } else {
    @features == before[if is_crowded { 1 } else { 0 }..] + [feature]
  }

  if @features.find(feature) is some(place) {
    @features.remove(place)
    return
  }

  if @features.size == most_picks { @features.remove(0) }
  @features.push(feature)
}

test "a fourth pick replaces the first, and a second press takes one back" {
  var picks = Picks()
  for feature in [Feature.smile, :forehead, :eye_gap, :ear_size] { picks.toggle(feature) }
  expect picks.features == [Feature.forehead, :eye_gap, :ear_size]
  picks.toggle(:eye_gap)
  expect picks.features == [Feature.forehead, :ear_size]
}
