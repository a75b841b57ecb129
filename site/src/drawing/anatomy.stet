// Where the parts of a face go, in millimeters from the point between its eyes, with y downward.
// Each part is placed from the one before it, so that a long nose pushes the mouth down ahead of
// it.
import ../face { Face, Feature }
import ./pen { Point, at, mirrored }

// An x is on the right of the picture, and the left side mirrors it.
pub data Anatomy {
  eye_x: F64,
  eye_radius: F64,
  eye_height: F64,
  brow_y: F64,
  brow_slant: F64,
  brow_weight: F64,
  hairline_y: F64,
  hair_top_y: F64,
  hair_end_y: F64,
  cheek_x: F64,
  ear_size: F64,
  nose_x: F64,
  nose_y: F64,
  mouth_x: F64,
  mouth_y: F64,
  smile: F64,
  jaw_x: F64,
  chin_y: F64,
}

pub const temple_y = -22.0

fn millimeters(face: Face, feature: Feature) -> F64 { F64(face.of(feature)) / 10.0 }

spec fn is_half_of(half: F64, tenths: Int) -> Bool { (20.0 * half - F64(tenths)).abs() <= 1e-6 }

pub fn Anatomy.new(face: Face) -> Anatomy {
  // Every width is as it's measured. If one gave way to another, a caricature could push it
  // backward.
  claim is_half_of(result.cheek_x, face.of(:face_width))
  claim is_half_of(result.jaw_x, face.of(:jaw_width))
  claim is_half_of(result.mouth_x, face.of(:mouth_width))
  claim is_half_of(result.nose_x, face.of(:nose_width))
  claim is_half_of(result.eye_radius, face.of(:eye_size))
  claim is_half_of(result.eye_x - result.eye_radius, face.of(:eye_gap))

  eye_radius = millimeters(face, :eye_size) / 2.0
  eye_x = millimeters(face, :eye_gap) / 2.0 + eye_radius
  eye_height = eye_radius * 0.78
  brow_slant = millimeters(face, :brow_slant)
  brow_y = -eye_height - millimeters(face, :brow_height)
  hairline_y = brow_y - millimeters(face, :forehead)
  hair_top_y = hairline_y - 7.0 - millimeters(face, :hair_height)
  nose_y = millimeters(face, :nose_length)
  mouth_x = millimeters(face, :mouth_width) / 2.0
  mouth_y = nose_y + 16.0

  Anatomy {
    eye_x,
    eye_radius,
    eye_height,
    brow_y,
    brow_slant,
    hairline_y,
    hair_top_y,
    nose_y,
    mouth_x,
    mouth_y,
    brow_weight: millimeters(face, :brow_weight),
    // On a very low crown, hair that ended at the temple would turn inside out and stick up.
    hair_end_y: max(temple_y + millimeters(face, :hair_length), hair_top_y * 0.5),
    ear_size: millimeters(face, :ear_size),
    nose_x: millimeters(face, :nose_width) / 2.0,
    smile: millimeters(face, :smile),
    chin_y: mouth_y + millimeters(face, :chin_length),
    cheek_x: millimeters(face, :face_width) / 2.0,
    jaw_x: millimeters(face, :jaw_width) / 2.0,
  }
}

// The outline has to pass outside this point, which is just beyond the corner of the mouth.
fn Anatomy.dimple(self) -> Point { at(@mouth_x + 5.0, @mouth()[0].y + 1.0) }

// The jaw's corner is a quarter of the way down to the chin, or lower if the mouth hangs that far.
// Under a mouth that's wider than the jaw, it sinks further, to give the cheek room to taper.
pub fn Anatomy.jaw_y(self) -> F64 {
  (dimple, chin) = (@dimple(), @chin_y - @mouth_y)
  under_mouth = max(dimple.y + 2.5, @mouth()[2].y)
  taper = (dimple.x - @jaw_x).clamp(0.0, chin * 0.3)
  min(max(@mouth_y + chin * 0.25, under_mouth) + taper, @chin_y - 2.0)
}

// A line that's the same on both sides, from its right half, which ends in the middle.
fn symmetric(half: [Point]) -> List<Point> {
  half.list() + mirrored(half[..half.size - 1]).reversed()
}

// From the right temple, round the chin, to the left temple.
pub fn Anatomy.outline(self) -> List<Point> {
  jowl = max(0.0, @jaw_x - @cheek_x * 0.85)
  (temple, jaw) = (at(@cheek_x * 0.95, -8.0), at(@jaw_x, @jaw_y()))
  cheek = at(@cheek_x * 0.85 + @jaw_x * 0.15 + 2.0 + jowl * 0.4, jaw.y * 0.38)
  symmetric([
    temple,
    puffed(cheek, temple, jaw, @dimple()),
    jaw,
    at(@jaw_x * 0.36 + 7.0 + jowl * 0.7, @chin_y - (@chin_y - jaw.y) * 0.23),
    at(0.0, @chin_y),
  ])
}

// Moves a cheek just far enough that its lines to the temple and the jaw go outside the dimple.
fn puffed(cheek: Point, temple: Point, jaw: Point, dimple: Point) -> Point {
  x = max(cheek.x, dimple.x)
  var y = cheek.y
  if dimple.x > jaw.x { y = max(y, height_of_line(jaw, dimple, x)) }
  if dimple.x > temple.x { y = min(y, height_of_line(temple, dimple, x)) }
  at(x, y)
}

fn height_of_line(from: Point, through: Point, x: F64) -> F64 {
  from.y + (through.y - from.y) * (x - from.x) / (through.x - from.x)
}

pub fn Anatomy.parting(self) -> Point { at(-@cheek_x * 0.38, @hairline_y - 3.0) }

// The hairline runs from the left temple up to the parting, and then sweeps down to the right one.
pub fn Anatomy.short_fringe(self) -> List<Point> {
  [
    at(-@cheek_x * 0.95, -8.0),
    at(-@cheek_x * 0.82, @hairline_y * 0.4 + @brow_y * 0.6 - 6.0),
    @parting(),
  ]
}

pub fn Anatomy.long_fringe(self) -> List<Point> {
  [
    @parting(),
    at(@cheek_x * 0.2, @hairline_y + 2.0),
    at(@cheek_x * 0.76, @hairline_y * 0.5 + @brow_y * 0.5 - 3.0),
    at(@cheek_x * 0.95, -8.0),
  ]
}

pub fn Anatomy.hair_x(self) -> F64 { @cheek_x + 5.0 + (@hair_end_y - temple_y) * 0.09 }

// The right half of the hair's outside. It starts behind the neck, goes round the lowest `tip` and
// the outer `corner`, up the `side`, and over the `dome` and its `slope` to the top.
pub data HairEdge {
  nape: Point,
  tip: Point,
  corner: Point,
  side: Point,
  dome: Point,
  slope: Point,
  crown: Point,
}

pub fn Anatomy.hair_edge(self) -> HairEdge {
  dome_y = @hair_top_y * 0.5
  puff = (@hairline_y - @hair_top_y) * 0.3 - 5.0

  // Short hair has no room to swell at the sides without making a corner.
  side_puff = puff * min(1.0, (@hair_end_y - dome_y) / 70.0)
  HairEdge {
    // Any higher than the brows, and this would leave a hole in the hair above a low forehead.
    nape: at(@hair_x() * 0.45, @hair_end_y.clamp(@brow_y, @chin_y - 14.0)),
    tip: at(@hair_x() * 0.66, @hair_end_y + 12.0),
    corner: at(@hair_x() - 3.0, @hair_end_y + 4.0),
    side: at(
      (@hair_x() + @cheek_x + side_puff) / 2.0 + (@hair_end_y - dome_y) * 0.05,
      (@hair_end_y + dome_y) / 2.0,
    ),
    dome: at(@cheek_x + side_puff, dome_y),
    slope: at(@cheek_x * 0.62 + puff, @hair_top_y * 0.87),
    crown: at(0.0, @hair_top_y),
  }
}

// The outside of the hair, from behind the neck on the right, over the top, to the left.
pub fn Anatomy.hair(self) -> List<Point> {
  HairEdge { nape, tip, corner, side, dome, slope, crown } = @hair_edge()
  symmetric([nape, tip, corner, side, dome, slope, crown])
}

// The hair's line with both ends carried up and in to the middle of the head, which hides them
// however narrow the jaw is.
pub fn Anatomy.tucked_hair(self) -> List<Point> {
  edge = @hair()
  root = at(0.0, max(edge[0].y - edge[0].x, @brow_y))
  [root] + edge + [root]
}

// The picture goes down far enough to show long hair lying on the jacket.
pub fn Anatomy.hem_y(self) -> F64 { max(@chin_y + 33.0, @hair_end_y + 24.0) }

// This and the other paired parts are the ones on the right of the picture.
pub fn Anatomy.ear(self) -> List<Point> {
  (x, size) = (@cheek_x * 0.9, @ear_size)
  [
    at(x, 10.0 - size * 0.3),
    at(x + 4.0 + size * 0.26, 10.0 - size * 0.5),
    at(x + 4.0 + size * 0.44, 10.0 - size * 0.2),
    at(x + 4.0 + size * 0.28, 10.0 + size * 0.3),
    at(x - 4.0, 10.0 + size * 0.5),
  ]
}

// An ear's line with both ends carried behind the head. They stop between the temple and the cheek,
// since that's the only stretch where every head is about as wide as its face.
pub fn Anatomy.tucked_ear(self) -> List<Point> {
  (rim, x) = (@ear(), @cheek_x * 0.8 - 8.0)
  (top, bottom) = (-4.0, @outline()[1].y)
  [at(x, rim[0].y.clamp(top, bottom))] + rim + [at(x, min(rim[4].y, bottom))]
}

// A positive slant lifts the inner end, which looks worried, and a negative one looks stern.
pub fn Anatomy.brow(self) -> List<Point> {
  reach = @eye_radius * 0.6 + 8.0
  [
    at(max(@eye_x - reach, 2.0), @brow_y + 1.5 - @brow_slant),
    at(@eye_x - reach * 0.4, @brow_y - 1.5 - @brow_slant * 0.3),
    at(@eye_x + reach * 0.5, @brow_y - 1.5 + @brow_slant * 0.35),
    at(@eye_x + reach * 1.1, @brow_y + 3.0 + @brow_slant * 0.7),
  ]
}

// The nose is always round, with no hook or bump to borrow from anyone's stereotype.
pub fn Anatomy.nose(self) -> List<Point> {
  bulb = min(@nose_x, @nose_y * 0.55)
  [
    at(3.0, -2.0),
    at(4.0 + @nose_x * 0.3, @nose_y - bulb * 1.5),
    at(@nose_x * 0.95, @nose_y - bulb * 0.72),
    at(@nose_x * 0.7, @nose_y - bulb * 0.12),
    at(0.0, @nose_y),
    at(-@nose_x * 0.75, @nose_y - bulb * 0.15),
    at(-@nose_x, @nose_y - bulb * 0.6),
    at(-@nose_x * 0.65, @nose_y - bulb * 1.05),
  ]
}

// A frown is lifted, to keep its corners off the jaw.
pub fn Anatomy.mouth(self) -> List<Point> {
  y = @mouth_y + min(0.0, @smile * 0.4)
  symmetric([
    at(@mouth_x, y - @smile * 0.9),
    at(@mouth_x * 0.55, y + @smile * 0.08),
    at(0.0, y + @smile * 0.4),
  ])
}
