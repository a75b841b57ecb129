import ../caricature { exaggerate }
import ../crowd { average_of }
import ../face { Feature }
import ../helpers { Dials, dialed, face_with }
import ../reading { first_crowd }
import ./loupe { are_eyes_whole, loose_ear_ends, unlined_ears, unlined_hair }
import ./ruler { Ink, distance, is_mouth_on_head, lines_in }

test "every feature shows in the ink and in the tracing" {
  feature = Feature.all[each(0..16)]
  changed = face_with([(feature, feature.usual + feature.scatter)])
  expect layers(changed) != layers(Face.usual())
  expect tracing(changed) != tracing(Face.usual()) or feature == :brow_weight
}

test "the usual face is on the usual paper" { expect view_box(Face.usual()) == "-105 -105 210 250" }

test "even a face at its limits can be drawn, and stays on its paper" (
  extremes: List<(Feature, Bool)>,
) {
  extreme =
    face_with(extremes.map(((feature, is_most)) => (feature, if is_most { 9999 } else { -9999 })))
  expect layers(extreme).all(layer => not layer.path.contains("NaN"))

  box = view_box(extreme).words().list().filter_map(word => word.to_float())
  parts = Anatomy(extreme)
  for point in parts.outline() + parts.hair() + parts.ear() + parts.brow() {
    expect box[0] < point.x < box[0] + box[2] and box[1] < point.y < box[1] + box[3]
  }
}

fn expect_on_paper(face: Face, traced: Face? = none) {
  box = view_box(face, traced: traced)
  [left, top, width, height] = box.words().list().filter_map(it => it.to_float()) else {
    panic("a view box has four numbers")
  }

  var paths = layers(face).map(layer => layer.path)
  if traced is some(other) { paths.push(tracing(other)) }
  for point in paths.flat_map(path => lines_in(path).flat_map(points => points)) {
    expect left < point.x < left + width and top < point.y < top + height
  }
}

test "large ears aren't cropped when they're above the crown of a long face" {
  low = [Feature.brow_height, :forehead, :hair_height].map(feature => (feature, -9999))
  long = [Feature.nose_length, :chin_length, :ear_size].map(feature => (feature, 9999))
  expect_on_paper(face_with(low + long))
}

test "the jacket isn't cropped under a broad jaw and very long hair" {
  small = Feature.all.map(feature => (feature, -9999))
  expect_on_paper(face_with(small + [(:hair_length, 1950), (:jaw_width, 1800)]))
}

// The face with each of the features at its least, its usual and its most, in every combination.
fn mixes_of_limits(start: Face, features: [Feature]) -> List<Face> {
  var faces = [start].list()
  for feature in features {
    faces = faces.flat_map(face => {
      [feature.least, feature.usual, feature.most].map(value => {
        var changed = face
        changed.set(feature, value)
        changed
      })
    })
  }

  faces
}

test "the smallest and largest faces are on their paper, with their outsides at any mix of limits" {
  size = each(-9999, 9999)
  start = face_with(Feature.all.map(feature => (feature, size)))
  outside = [Feature.hair_height, :hair_length, :ear_size, :face_width, :jaw_width, :chin_length]
  for face in mixes_of_limits(start, outside) { expect_on_paper(face) }
}

test "all of a face's ink is on its paper" (dials: Dials) { expect_on_paper(dialed(dials)) }

test "a face and any tracing over it are both on its paper" (dials: Dials, others: Dials) {
  expect_on_paper(dialed(dials), traced: dialed(others))
}

// How many millimeters the ink moves for each one that's measured.
table scale(feature: Feature) -> F64 {
  :brow_slant                 => 1.7
  :smile                      => 1.3
  :nose_width                 => 0.975
  :face_width or :brow_weight => 0.95
  else                        => 1.0
}

// Hair hangs from 22 mm above the eyes, but comes at least halfway down to them from the crown.
fn to_be_inked(face: Face, ink: Ink, feature: Feature) -> Int {
  if feature != :hair_length { return face.of(feature) }
  max(face.of(feature), 220 + (ink.hair.top() * 5.0).round().to_int_clamped())
}

fn expect_to_scale(face: Face) {
  (ink, usual) = (Ink(face), Ink(Face.usual()))
  for feature in Feature.all {
    wanted = scale(feature) * F64(to_be_inked(face, ink, feature) - feature.usual) / 10.0

    // Paths are rounded to a tenth, and the steepest slant moves a brow's middle by 0.43 mm.
    slack = if feature is :forehead | :brow_height { 0.7 } else { 0.3 }
    expect (ink.measure(feature) - usual.measure(feature) - wanted).abs() <= slack
  }
}

test "each feature is inked to scale at both of its limits, and changes no other" {
  expect_to_scale(face_with([(Feature.all[each(0..16)], each(-9999, 9999))]))
}

test "every feature is inked to scale, whatever the others are" (dials: Dials) {
  expect_to_scale(dialed(dials))
}

test "the shortest hair doesn't stick up above the lowest crown" {
  smallest = face_with(Feature.all.map(feature => (feature, -9999)))
  hair = Ink(smallest).hair
  crown = hair.spine[hair.spine.size / 2]
  expect hair.top() == crown.y
  expect_to_scale(smallest)
}

test "a narrow jaw gets narrower, even under a mouth that gets wider" {
  face = face_with([(:jaw_width, 800), (:mouth_width, 680)])
  drawn = exaggerate(face, Face.usual(), 120)
  expect (drawn.of(:jaw_width), drawn.of(:mouth_width)) == (560, 896)
  expect [face, drawn].map(it => Ink(it).measure(:jaw_width).to_fixed(0)) == ["80", "56"]
}

test "exaggerating only the eyes leaves a narrow face as it was" {
  face = face_with([(:face_width, 1060), (:eye_size, 300), (:eye_gap, 340)])
  drawn = exaggerate(face, Face.usual(), 120, chosen: [:eye_size, :eye_gap])
  expect Ink(drawn).measure(:face_width).to_fixed(0) == Ink(face).measure(:face_width).to_fixed(0)
}

test "a wide frown stays on the head above a short chin" {
  frown = [(Feature.mouth_width, 899), (:smile, -170)]
  expect is_mouth_on_head(face_with(frown))
  expect is_mouth_on_head(face_with(frown + [(:jaw_width, 727), (:chin_length, 153)]))
}

test "every mouth is on its head" (dials: Dials) { expect is_mouth_on_head(dialed(dials)) }

test "the mouth is on the head with the lower face at any mix of its limits" {
  lower = [Feature.face_width, :nose_length, :mouth_width, :smile, :jaw_width, :chin_length]
  expect mixes_of_limits(Face.usual(), lower).count(face => is_mouth_on_head(face)) == 729
}

fn in_assembly(seat: Int, amount: caricature.Amount) -> Face {
  exaggerate(first_crowd()[seat], average_of(first_crowd()), amount)
}

const crayon = 4
const foolscap = 18

test "Minister Foolscap's nose doesn't cut through an eye" {
  drawn = in_assembly(foolscap, 200)
  expect [Feature.eye_size, :eye_gap, :nose_length, :nose_width].map(it => Int(drawn.of(it)))
    == [330, 92, 301, 483]
  expect_to_scale(drawn)
  expect are_eyes_whole(drawn)
}

test "a short, wide nose leaves large, close eyes whole, and keeps its width" {
  face = face_with([(:eye_size, 300), (:eye_gap, 60), (:nose_length, 150), (:nose_width, 550)])
  expect_to_scale(face)
  expect are_eyes_whole(face)
}

test "no later layer is painted over any face's eyes" (dials: Dials) {
  expect are_eyes_whole(dialed(dials))
}

test "the eyes are whole with them and the nose at any mix of their limits" {
  middle = [Feature.eye_size, :eye_gap, :nose_length, :nose_width]
  expect mixes_of_limits(Face.usual(), middle).count(face => are_eyes_whole(face)) == 81
}

test "the hair beside a narrow jaw has an ink line" {
  face = each(
    in_assembly(crayon, 120),
    in_assembly(crayon, 200),
    face_with([(:hair_length, 1500), (:jaw_width, 450), (:chin_length, 650)]),
  )

  expect_to_scale(face)
  expect unlined_hair(face) == []
}

test "large ears meet the head above a narrow jaw, and keep their size" {
  face = face_with([
    (:ear_size, 800), (:face_width, 1600), (:jaw_width, 450), (:nose_length, 200),
    (:hair_length, 200),
  ])

  expect_to_scale(face)
  expect loose_ear_ends(face) == []
  expect unlined_ears(face) == []
}

fn measuring(measures: [Int]) -> Face {
  face_with(Feature.all.map(feature => (feature, measures[Int(feature)])))
}

test "the jaw's line is unbroken against the hair, under a wide frown" {
  face = measuring([62, 1950, 328, 160, 11, 75, 355, 236, 880, 759, 472, 444, 848, -170, 894, 140])
  expect unlined_hair(face) == []
}

test "the line round the shortest hair has no hole from a lock, or from a tight corner" {
  face = measuring(
    each(
      [12, 0, 194, 19, 53, 5, 391, 213, 404, 1458, 594, 303, 267, -55, 712, 379],
      [273, 0, 60, 10, -123, 5, 70, 78, 80, 988, 850, 70, 120, -170, 1710, 140],
    )
  )

  expect unlined_hair(face) == []
}

test "the collar is lined where it lies on the hair" {
  face =
    measuring([542, 1683, 841, 214, 156, 135, 228, 551, 329, 620, 241, 452, 288, 127, 1230, 851])
  expect unlined_hair(face) == []
}

fn is_finished(face: Face) -> Bool {
  (unlined_hair(face) + unlined_ears(face) + loose_ear_ends(face)).is_empty()
}

test "every face's hair and ears are lined wherever they show" (dials: Dials) {
  set_time_limit(120s)
  face = dialed(dials)
  expect unlined_hair(face) == []
  expect unlined_ears(face) == []
  expect loose_ear_ends(face) == []
}

test "the hair and the ears are lined with the head's shape at any mix of its limits" {
  set_time_limit(120s)

  // These place the jaw, the hairline and the corners of the mouth, which the cheeks go round.
  shaping = each(
    [Feature.jaw_width, :nose_length, :chin_length],
    [Feature.hair_height, :forehead, :brow_height],
    [Feature.mouth_width, :smile, :chin_length],
  )

  faces = mixes_of_limits(Face.usual(), shaping[..] + [:face_width, :hair_length, :ear_size])
  expect faces.count(face => is_finished(face)) == 729
}

test "a larger ear stands further out, and a larger eye opens wider" {
  small = Ink(face_with([(:ear_size, 340), (:eye_size, 200)]))
  large = Ink(face_with([(:ear_size, 460), (:eye_size, 260)]))
  expect large.ears[0].right() > small.ears[0].right() + 3.0
  expect large.upper_lids[0].top() < small.upper_lids[0].top() - 1.0
  expect large.lower_lids[0].bottom() > small.lower_lids[0].bottom() + 1.0
  expect large.pupil_width > small.pupil_width + 1.0
}

fn are_together(a: [Point], b: [Point]) -> Bool {
  a.size == b.size and List.filled_by(a.size, i => distance(a[i], b[i])).all(gap => gap < 0.2)
}

test "the left of a face mirrors its right" (dials: Dials) {
  ink = Ink(dialed(dials))
  for pair in [ink.ears, ink.brows, ink.upper_lids, ink.lower_lids] {
    expect are_together(pair[0].spine.map(point => at(-point.x, point.y)), pair[1].spine)
    expect (pair[0].weight - pair[1].weight).abs() < 0.2
  }
}

test "the hair, the ears, the head, the eyes and the nose are filled out to their lines" (
  dials: Dials,
) {
  ink = Ink(dialed(dials))
  fills = layers(dialed(dials)).filter(it => it.paint != :ink).flat_map(it => lines_in(it.path))
  lines = ([ink.hair, ink.outline].list() + ink.ears + ink.upper_lids).map(stroke => stroke.spine)
  for line in lines + [ink.nose.spine[1..].list()] {
    expect fills.any(fill => are_together(fill.first_items(line.size), line))
  }
}

test "the tracing of a face lies on its ink" (dials: Dials) {
  ink = Ink(dialed(dials))
  traced = lines_in(tracing(dialed(dials)))

  // A tracing hides nothing, so it leaves off the ends that the ink tucks behind the head.
  tucked = ([ink.hair] + ink.ears).map(stroke => stroke.trimmed(1))
  strokes = [ink.outline, ink.nose, ink.lips].list() + ink.fringes + ink.brows + tucked
  expect traced.size == strokes.size + 2
  for stroke in strokes {
    expect traced.any(points => are_together(points, stroke.spine))
  }

  for lid in ink.upper_lids {
    corners = [at(lid.left(), 0.0), at(lid.right(), 0.0), at(lid.left(), 0.0)]
    expect traced.any(points => are_together(points, corners))
  }
}
