import ./caricature { exaggerate, with_stock_nose }
import ./cast { Scene }
import ./crowd { deviations }
import ./helpers { face_with }
import ./reading { faces_in }

// Each is one spread from the average in both its nose and its chin.
fn corners() -> Crowd {
  [(330, 300), (330, 500), (410, 300), (410, 500)].map(((nose, chin)) => {
    face_with([(:nose_length, nose), (:chin_length, chin)])
  })
}

test "likeness is the cosine of the angle between two departures from the average" {
  // This is 3 and 4 spreads out, so the cosines are ±7 and ±1 over five times the root of 2.
  suspects = Witness(corners()).suspects(face_with([(:nose_length, 490), (:chin_length, 800)]))
  expect suspects.map(it => "{it.seat}: {it.likeness.to_fixed(3)}")
    == ["3: 0.990", "1: 0.141", "2: -0.141", "0: -0.990"]
}

test "the average is like nobody" {
  expect Witness(corners()).suspects(Face.usual()).all(it => it.likeness == 0.0)
}

// The essay rests on this, so it has to hold in whatever crowd the reader invents.
test "caricatures are recognized, and stock noses often aren't" {
  seed = each(0..25)
  for scene in Scene.all {
    faces = faces_in(scene, seed: seed)
    witness = Witness(faces)
    average = average_of(faces)
    expect witness.count_recognized(faces.map(face => exaggerate(face, average, 200))) == 24
    expect witness.count_recognized(faces.map(face => with_stock_nose(face, 200))) < 16
  }
}

// The nose's chapter says so.
test "under the full stock nose, those recognized nearly all had a nose above the average" {
  scene = Scene.all[each(0..4)]
  var noses = List<F64>()
  for seed in 0..25 {
    faces = faces_in(scene, seed: seed)
    witness = Witness(faces)
    for seat, face in faces {
      if witness.suspects(with_stock_nose(face, 200))[0].seat != seat { continue }
      noses.push(deviations(face, faces, :nose_length) + deviations(face, faces, :nose_width))
    }
  }

  expect noses.count(nose => nose > 0.0) * 10 > noses.size * 9
}
