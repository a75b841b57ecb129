// The figures here were worked out from the first crowd's measurements with a separate calculator.
import test_tabs { BrowserTab, css, open_tab }
import ../reading { easel, shows }
import ./guess_steps { guess_features }

with test_tabs

fn pressed(tab: BrowserTab) -> List<Text> { tab.texts(css("#strokes [aria-pressed=true]")) }

test "at first the top three are exaggerated, and nothing else is" {
  tab = open_tab("/")
  var expected = easel()
  expected.set(:hair_length, 1563)
  expected.set(:face_width, 791)
  expected.set(:mouth_width, 778)
  expect shows(tab, "#strokes .some", expected) and shows(tab, "#strokes .none", easel())
  expect tab.texts(css("#strokes .verdict b")) == ["53%"]
}

test "a sketch of one feature is captioned in the singular" {
  tab = open_tab("/")
  for label in ["Face width", "Mouth width"] { tab.click(css("#strokes button", text: label)) }
  expect tab.texts(css("#strokes .some figcaption")) == ["Your 1 feature"]
  expect tab.texts(css("#strokes .verdict"))
    == ["With long hair, you've caught 21% of what's unusual about this face."]
}

test "the bottom three catch nothing" {
  tab = open_tab("/")
  tab.click("The bottom three")
  expect pressed(tab) == ["Hair height", "Brow weight", "Jaw width"]
  expect tab.texts(css("#strokes .verdict b")) == ["0%"]
  tab.click("The top three")
  expect pressed(tab) == ["Hair length", "Face width", "Mouth width"]
}

test "there are never more than three, and with none it's the portrait" {
  tab = open_tab("/")
  tab.click(css("#strokes button", text: "Smile"))
  expect pressed(tab) == ["Hair length", "Face width", "Smile"]
  for label in pressed(tab) { tab.click(css("#strokes button", text: label)) }
  expect shows(tab, "#strokes .some", easel())
  expect tab.is_visible("Nothing is exaggerated yet, so this is just the portrait.")
}

test "the reader's guess can be tried, and is dropped with its subject" {
  tab = open_tab("/")
  guess_features(tab, ["Chin length"])
  tab.click("My guess from earlier")
  expect pressed(tab) == ["Chin length"] and tab.texts(css("#strokes .verdict b")) == ["8%"]
  tab.click("Mayor Doodle")
  expect pressed(tab) == ["Forehead", "Eye size", "Jaw width"]
  expect not tab.is_visible("My guess from earlier")
}

test "the top three follow the crowd" {
  tab = open_tab("/")
  tab.click(css("#scene-lookalikes"))
  expect pressed(tab) == ["Eye spacing", "Nose length", "Nose width"]
}
