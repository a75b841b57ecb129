import ./crowd { average_of, deviations }
import ./face { feature_count }
import ./helpers { face_with }
import ./model

test "a seed always gives the same crowd, and another gives another" {
  expect assembly(1) == assembly(1)
  expect faces_of(assembly(1)).all(face => not faces_of(assembly(2)).has(face))
}

test "everyone in a scene has a name and a face of their own" (
  seed: Int,
  scene: Scene,
  seat: Seat,
) {
  cast = gather(seed, scene, assembly(seed), seat)
  expect cast.all(one => cast.count(other => other.name == one.name or other.face == one.face) == 1)
}

test "the campaign team grins and the committee scowls" {
  members = assembly(each(0..5))
  expect average_of(faces_of(gather(1, :campaign_team, members, 0))).of(:smile) > 70
  expect average_of(faces_of(gather(1, :budget_committee, members, 0))).of(:smile) < -30
}

test "what stood out in the Assembly is ordinary among lookalikes" {
  seed = each(0..10)
  members = assembly(seed)
  subject = members[3].face
  contest = faces_of(gather(seed, :lookalikes, members, 3))
  for feature in rank(subject, faces_of(members))[..3] {
    expect deviations(subject, contest, feature).abs() < 0.8
  }
}

// Where a scene's faces should gather, written out apart from the code that makes them.
fn center_of(scene: Scene, members: Cast, seat: Seat) -> Face {
  subject = members[seat].face
  face_with(match scene {
    :assembly => []
    :campaign_team => [(:smile, 105), (:hair_height, 340), (:brow_height, 150)]
    :budget_committee => [(:smile, -65), (:hair_height, 130), (:brow_slant, -65)]
    :lookalikes =>
      model.ranking(subject, faces_of(members))[..3].map(it => (it, Int(subject.of(it))))
  })
}

// For everyone who is invented for a scene in 100 seeds, how many scatters each feature is from its
// center.
fn rolls_in(scene: Scene) -> List<List<F64>> {
  var rolls = List<List<F64>>()
  for seed in 0..100 {
    (members, seat) = (assembly(seed), Seat(seed % crowd_size))
    center = center_of(scene, members, seat)
    for other, person in gather(seed, scene, members, seat) {
      if other == seat and scene != :assembly { continue }
      rolls.push(Feature.all.map(it => F64(person.face.of(it) - center.of(it)) / F64(it.scatter)))
    }
  }

  rolls
}

test "in every scene, no feature goes with any other, so the faces don't fall into types" {
  rolls = rolls_in(Scene.all[each(0..4)])
  for a in 0..feature_count {
    expect (rolls.sum(roll => roll[a]) / F64(rolls.size)).abs() < 0.1
    for b in 0..feature_count {
      correlation = rolls.sum(roll => roll[a] * roll[b]) / F64(rolls.size)
      expect (correlation - (if a == b { 1.0 } else { 0.0 })).abs() < 0.1
    }
  }
}

// A feature could split a crowd into two camps without going with any other.
test "in every scene, each feature is spread over one bell curve" {
  rolls = rolls_in(Scene.all[each(0..4)])
  for feature in 0..feature_count {
    for (scatters, percent) in [(-1.0, 16), (-0.5, 31), (0.5, 69), (1.0, 84)] {
      below = rolls.count(roll => roll[feature] < scatters)
      expect (100 * below / rolls.size - percent).abs() <= 4
    }
  }
}
