// The stand-in's own exaggeration, in which she chooses which way each feature goes.
import ./face { Face, Feature, feature_count }
import ./picks { Picks }

pub const most_notches = 4

pub type Notches = Int where -most_notches <= it <= most_notches

// Only a feature that's picked can be pushed.
pub type Draft { pub readonly picks: Picks, pushes: List<Notches> }
  claim @pushes.size == feature_count
  claim every feature: Feature { @picks.features.has(feature) or @pushes[Int(feature)] == 0 }

pub fn Draft.new() -> Draft {
  claim result.picks.features.is_empty()

  Draft { picks: Picks(), pushes: List.filled(feature_count, Notches(0)) }
}

pub fn Draft.notches(self, feature: Feature) -> Notches { @pushes[Int(feature)] }

// A feature that's unpicked or replaced loses its push.
pub fn Draft.toggle(edit self, feature: Feature) {
  claim every other: Feature {
    @notches(other) == if @picks.features.has(other) { (old self).notches(other) } else { 0 }
  }

  @picks.toggle(feature)
  for other in Feature.all {
    if not @picks.features.has(other) { @pushes[Int(other)] = 0 }
  }
}

pub fn Draft.push(edit self, feature: Feature, notches: Notches) {
  require @picks.features.has(feature)
  claim @notches(feature) == notches and identical(@picks, old @picks)
  claim every other: Feature {
    other == feature or @notches(other) == (old self).notches(other)
  }

  @pushes[Int(feature)] = notches
}

fn Draft.wanted(self, sitter: Face, feature: Feature) -> Int {
  sitter.of(feature) + Int(@notches(feature)) * feature.scatter
}

pub fn Draft.drawing(self, sitter: Face) -> Face {
  claim every feature: Feature {
    result.of(feature) == feature.limit(sitter.of(feature) + @notches(feature) * feature.scatter)
  }

  var drawn = sitter
  for feature in Feature.all { drawn.set(feature, @wanted(sitter, feature)) }
  drawn
}

// Whether the slider asks for more than can be drawn.
pub fn Draft.is_stopped(self, sitter: Face, feature: Feature) -> Bool {
  not (feature.least <= @wanted(sitter, feature) <= feature.most)
}

pub proof fn changes_three_at_most(draft: Draft, sitter: Face) {
  spec drawn = draft.drawing(sitter)
  claim every feature: Feature {
    draft.notches(feature) != 0 or drawn.of(feature) == sitter.of(feature)
  }

  claim Feature.all.count(feature => drawn.of(feature) != sitter.of(feature)) <= 3
}
