import ./crowd { average_of, deviations }

test "a seed always gives the same crowd, and another gives another" {
  expect assembly(1) == assembly(1)
  expect faces_of(assembly(1)).all(face => not faces_of(assembly(2)).has(face))
}

test "everyone in a scene has a name and a face of their own" (
  seed: Int,
  scene: Scene,
  seat: Seat,
) {
  cast = gather(seed, scene, assembly(seed), seat)
  expect cast.all(one => cast.count(other => other.name == one.name or other.face == one.face) == 1)
}

test "the campaign team grins and the committee scowls" {
  members = assembly(each(0..5))
  expect average_of(faces_of(gather(1, :campaign_team, members, 0))).of(:smile) > 70
  expect average_of(faces_of(gather(1, :budget_committee, members, 0))).of(:smile) < -30
}

test "what stood out in the Assembly is ordinary among lookalikes" {
  seed = each(0..10)
  members = assembly(seed)
  subject = members[3].face
  contest = faces_of(gather(seed, :lookalikes, members, 3))
  for feature in rank(subject, faces_of(members))[..3] {
    expect deviations(subject, contest, feature).abs() < 0.8
  }
}

fn correlation(faces: [Face], a: Feature, b: Feature) -> F64 {
  faces.sum(face => in_scatters(face, a) * in_scatters(face, b)) / F64(faces.size)
}

fn in_scatters(face: Face, feature: Feature) -> F64 {
  F64(face.of(feature) - feature.usual) / F64(feature.scatter)
}

test "no feature goes with any other, so the faces don't fall into types" {
  var faces = List<Face>()
  for seed in 0..100 { faces.append(faces_of(assembly(seed))) }
  for a in Feature.all {
    for b in Feature.all {
      expect (correlation(faces, a, b) - (if a == b { 1.0 } else { 0.0 })).abs() < 0.1
    }
  }
}
