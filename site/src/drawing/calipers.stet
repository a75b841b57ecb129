import ../face { Face, Feature }
import ./anatomy { Anatomy, temple_y }
import ./pen { at, caliper }

// The measuring line that points out a feature on a face.
pub fn path(face: Face, feature: Feature) -> Text {
  parts = Anatomy(face)
  (brow, mouth) = (parts.brow(), parts.mouth())
  (eye_x, ear_x) = (parts.eye_x, parts.ear()[2].x + 6.0)
  match feature {
    :hair_height => down(0.0, parts.hair_top_y, parts.hairline_y)
    :hair_length => down(-parts.hair_x() - 9.0, temple_y, parts.hair_end_y + 8.0)
    :forehead => down(-8.0, parts.hairline_y, parts.brow_y)
    :brow_height => down(-eye_x, parts.brow_y, -parts.eye_height)
    :brow_slant => caliper(at(brow[0].x, brow[0].y - 9.0), at(brow[3].x, brow[3].y - 9.0))
    :brow_weight => down(
      -brow[3].x - 6.0,
      parts.brow_y - parts.brow_weight / 2.0,
      parts.brow_y + parts.brow_weight / 2.0,
    )
    :eye_size => caliper(
      at(-eye_x - parts.eye_radius, parts.eye_height + 5.0),
      at(-eye_x + parts.eye_radius, parts.eye_height + 5.0),
    )
    :eye_gap => across(eye_x - parts.eye_radius, 0.0)
    :ear_size => down(ear_x, 10.0 - parts.ear_size / 2.0, 10.0 + parts.ear_size / 2.0)
    :face_width => across(parts.cheek_x, 20.0)
    :nose_length => down(parts.nose_x + 6.0, 0.0, parts.nose_y)
    :nose_width => across(parts.nose_x, parts.nose_y + 4.0)
    :mouth_width => across(parts.mouth_x, max(mouth[0].y, mouth[2].y) + 5.0)
    :smile => down(parts.mouth_x + 8.0, mouth[0].y, mouth[2].y)
    :jaw_width => across(parts.jaw_x, parts.jaw_y())
    :chin_length => down(0.0, parts.mouth_y + 2.0, parts.chin_y)
  }
}

fn down(x: F64, from: F64, to: F64) -> Text { caliper(at(x, from), at(x, to)) }

fn across(half: F64, y: F64) -> Text { caliper(at(-half, y), at(half, y)) }

// The usual nose is 30 mm wide, and the usual eyes are 25 mm apart.
expect path(Face.usual(), :nose_width).starts_with("M-15 41L15 41")
expect path(Face.usual(), :eye_gap).starts_with("M-12.5 0L12.5 0")
