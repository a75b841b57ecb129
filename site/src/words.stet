// How the essay puts measurements into words.
import ./crowd { Crowd, is_below_mean, is_ordinary }
import ./face { Face, Feature }

// What a feature is called when it's below the average, and when it's above.
pub table extremes(feature: Feature) -> (Str, Str) {
  :hair_height => ("flat hair", "tall hair")
  :hair_length => ("short hair", "long hair")
  :forehead    => ("low forehead", "high forehead")
  :brow_height => ("low brows", "high brows")
  :brow_slant  => ("sterner brows", "more worried brows")
  :brow_weight => ("fine brows", "heavy brows")
  :eye_size    => ("small eyes", "large eyes")
  :eye_gap     => ("close-set eyes", "wide-set eyes")
  :ear_size    => ("small ears", "large ears")
  :face_width  => ("narrow face", "wide face")
  :nose_length => ("short nose", "long nose")
  :nose_width  => ("narrow nose", "wide nose")
  :mouth_width => ("small mouth", "wide mouth")
  :smile       => ("glummer look", "happier look")
  :jaw_width   => ("narrow jaw", "broad jaw")
  :chin_length => ("short chin", "long chin")
}

pub fn describe(face: Face, crowd: Crowd, feature: Feature) -> Text {
  if is_ordinary(face, crowd, feature) { return "ordinary {feature.label.lower_ascii()}" }
  (below, above) = extremes(feature)
  if is_below_mean(face, crowd, feature) { below } else { above }
}

pub fn listed(phrases: [Text]) -> Text {
  last = phrases.last() else return "nothing"
  if phrases.size == 1 { last } else { "{phrases[..phrases.size - 1].join(", ")} and {last}" }
}

fn sign(number: Int) -> Text {
  if number > 0 { "+" } else if number < 0 { "−" } else { "" }
}

pub fn signed(number: Int) -> Text { "{sign(number)}{number.abs()}" }

// A difference in tenths of a millimeter, with its sign.
pub fn difference(tenths: Int) -> Text {
  "{sign(tenths)}{tenths.abs() / 10}.{tenths.abs() % 10} mm"
}

expect [signed(-4), signed(0), signed(150)] == ["−4", "0", "+150"]
expect [difference(-5), difference(0), difference(123)] == ["−0.5 mm", "0.0 mm", "+12.3 mm"]
expect [listed([]), listed(["a"]), listed(["a", "b", "c"])] == ["nothing", "a", "a, b and c"]
