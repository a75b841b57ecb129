// The figures here were worked out from the first crowd's measurements with a separate calculator.
import test_tabs { BrowserTab, css, open_tab }
import ../crowd { average_of }
import ../drawing/calipers
import ../drawing/sketch
import ../reading { easel, first_crowd, shows }
import ./guess_steps { guess_features }

with test_tabs

test "the subject is shown under the average's tracing, and beside the average" {
  tab = open_tab("/")
  average = average_of(first_crowd())
  expect shows(tab, "#guess figure.subject", easel()) and shows(tab, "#guess .average", average)
  expect tab.attribute(css("#guess .tracing"), "d") == sketch.tracing(average)
  tab.hover(css("#guess button", text: "Chin length"))
  expect tab.attribute(css("#guess .subject .caliper"), "d") == calipers.path(easel(), :chin_length)
  expect tab.attribute(css("#guess .average .caliper"), "d") == calipers.path(average, :chin_length)
}

test "a guess needs three features, and is marked against the ranking" {
  tab = open_tab("/")
  guess_features(tab, ["Face width", "Smile"])
  expect tab.is_disabled("Check my eye") and tab.count(css(".ranking")) == 0
  guess_features(tab, ["Ear size", "Hair length"])
  expect tab.texts(css("#guess [aria-pressed=true]")) == ["Hair length", "Ear size", "Smile"]
  tab.click("Check my eye")
  expect tab.texts(css("#verdict"))
    == ["What stands out: long hair, narrow face and wide mouth. You found 1 of the three."]
  expect tab.texts(css(".phrase:has(+ .guessed)"))
    == ["long hair", "happier look", "ordinary ear size"]
  expect tab.is_focused(css("#verdict"))
}

test "the ranking goes by how rare a difference is, and not by its size" {
  tab = open_tab("/")
  tab.click("Just tell me")
  expect tab.texts(css("#verdict")) == ["What stands out: long hair, narrow face and wide mouth."]
  expect tab.count(css(".ranking li")) == 16
  expect tab.texts(css(".ranking .phrase"))[..6]
    == ["long hair", "narrow face", "wide mouth", "narrow nose", "long chin", "high brows"]
  expect tab.texts(css(".ranking .millimeters"))[..5]
    == ["+46.1 mm", "−21.5 mm", "+13.4 mm", "−6.0 mm", "+8.8 mm"]
  expect tab.texts(css(".ranking .score"))[..5] == ["2.0×", "2.0×", "1.5×", "1.4×", "1.3×"]
  expect tab.attribute(css(".ranking li:nth-child(2) .subject"), "cx") == "40"
  expect tab.count(css(".ranking li:nth-child(2) .member")) == 24
  expect tab.attribute(css(".ranking li:nth-child(2) .member:first-child"), "cx") == "161.4"
}

test "a new subject gets a new guess, but choosing the same one again keeps it" {
  tab = open_tab("/")
  guess_features(tab, ["Smile"])
  tab.click("Just tell me")
  tab.click(css("#crowd .tile", text: "Minister Easel"))
  expect tab.count(css(".ranking")) == 1
  tab.click(each("Mayor Doodle", "Invent a new crowd", "Show me another face"))
  expect tab.count(css(".ranking")) == 0 and tab.is_visible("0 of 3 picked")
}

test "the keyboard can mark a feature from the ranking, as the pointer can" {
  tab = open_tab("/")
  tab.click("Just tell me")
  tab.hover(css(".ranking li:nth-child(2)"))
  expect tab.attribute(css("#guess .subject .caliper"), "d") == calipers.path(easel(), :face_width)
  tab.hover(css("#verdict"))

  for _ in 0..2 { tab.press("tab") }
  expect tab.count(css("#guess .subject .caliper")) == 1
  expect tab.attribute(css("#guess .subject .caliper"), "d") == calipers.path(easel(), :face_width)
}

fn verdict_in(tab: BrowserTab, crowd: Str) -> Text {
  tab.type("Compare with", crowd)
  tab.texts(css("#verdict")).join("")
}

const in_assembly = "What stands out: long hair, narrow face and wide mouth."

test "a mark from the Assembly is kept among the lookalikes, until there's a new subject" {
  tab = open_tab("/")
  guess_features(tab, ["Hair length", "Face width", "Mouth width"])
  tab.click("Check my eye")
  expect verdict_in(tab, "the lookalike contest")
    == "What stands out: narrow nose, short nose and wide-set eyes. In the Assembly, you found 3 of the three."
  expect tab.texts(css(".ranking .phrase"))[0] == "narrow nose"
  expect verdict_in(tab, "the Assembly") == "{in_assembly} You found 3 of the three."

  tab.click(css("#scene-lookalikes"))
  tab.click("Mayor Doodle")
  expect tab.is_visible("0 of 3 picked") and tab.count(css(".ranking, #verdict")) == 0
  guess_features(tab, ["Hair length", "Face width", "Mouth width"])
  tab.click("Check my eye")
  expect tab.texts(css("#verdict"))[0].ends_with(". You found 0 of the three.")
}

test "a guess is marked in the crowd where it's checked, and not where it's picked" {
  tab = open_tab("/")
  guess_features(tab, ["Hair length", "Face width", "Mouth width"])
  tab.type("Compare with", "the campaign team")
  tab.click("Check my eye")
  expect tab.texts(css("#verdict"))
    == ["What stands out: flat hair, narrow face and long hair. You found 2 of the three."]
  expect verdict_in(tab, "the Assembly")
    == "{in_assembly} In the campaign team, you found 2 of the three."
}

test "part of a guess keeps its mark too, and no guess gets none" {
  (labels, mark) =
    each((["Smile"].list(), " In the budget committee, you found 1 of the three."), ([], ""))

  tab = open_tab("/")
  tab.type("Compare with", "the budget committee")
  guess_features(tab, labels)
  tab.click("Just tell me")
  expect verdict_in(tab, "the Assembly") == "{in_assembly}{mark}"
}
