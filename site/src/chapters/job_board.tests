import test_tabs { css, open_tab }
import ../model
import ../reading { first_crowd, shows }
import ./job_steps {
  draw, first_job, good_drawing, good_likeness, job_message, paperclip_with, pick_feature, sitter,
  slider, take_job,
}
import ./screen_steps { is_in_sight, open_still_window }

with test_tabs

test "a job shows the sitter, the average, her drawing and the crowd, and gives no hint" {
  tab = first_job()
  expect tab.texts(css("#deadline .numeral, #closing .numeral")) == ["9", "10"]
  expect sitter(tab) == "Senator Paperclip" and not tab.is_visible("Take a job")
  faces = first_crowd()
  expect shows(tab, "#job .sitter", faces[0]) and shows(tab, "#job .hers", faces[0])
  expect shows(tab, "#job .average", model.average(faces))
  expect tab.count(css("#job .company .portrait")) == 24
  expect shows(tab, "#job .company .subject", faces[0])
  expect tab.count(css("#job .tracing, #job .caliper, #job .ranking, #job [aria-pressed=true]"))
    == 0
  for feature in Feature.all {
    expect not tab.has_text(css("#deadline"), words.describe(faces[0], faces, feature))
  }
}

test "a job with no clock names its sitter, and has a prompt for each slider that's missing" {
  tab = open_tab("/")
  tab.type("Compare with", "the budget committee")
  expect job_message(tab) == "The chair is empty. Your sitter will come from the budget committee."
  take_job(tab, has_clock: false)
  expect job_message(tab) == "Auditor Paperclip is sitting for you."
  expect tab.texts(css("#job .clock")) == ["Take your time"]

  prompt = "Pick a feature to get its slider."
  expect tab.texts(css("#job .vacant")) == [prompt, prompt, prompt]
  pick_feature(tab, :smile)
  expect tab.texts(css(".push b")) == ["Smile 0"]
  expect tab.texts(css("#job .vacant")) == [prompt, prompt]
}

test "the sliders move their own features, and nothing else" {
  tab = first_job()
  draw(tab, good_likeness)
  expect shows(tab, "#job .hers", good_drawing()) and shows(tab, "#job .sitter", first_crowd()[0])
  expect tab.texts(css(".push b")) == ["Hair length +2", "Face width +2", "Forehead −2"]
  expect tab.texts(css("#push-forehead .extreme")) == ["low forehead", "high forehead"]
  expect tab.attribute(slider(:forehead), "aria-valuetext") == "−2, toward low forehead"
}

test "a fourth pick takes away the oldest push, and a limit says that it has stopped one" {
  tab = first_job()
  draw(tab, [(:forehead, -2), (:hair_length, 2), (:face_width, 2)])
  pick_feature(tab, :mouth_width)
  expect shows(tab, "#job .hers", paperclip_with([(:hair_length, 1446), (:face_width, 1654)]))
  expect not tab.has_text(css("#job"), "any further")
  tab.type(slider(:mouth_width), "-4")
  expect shows(tab, "#job .hers", paperclip_with([
    (:hair_length, 1446), (:face_width, 1654), (:mouth_width, 120),
  ]))
  expect tab.texts(css("#push-mouth_width .limit")) == ["Can't be drawn any further."]

  pick_feature(tab, :mouth_width)
  pick_feature(tab, :mouth_width)
  expect tab.value(slider(:mouth_width)) == "0" and not tab.has_text(css("#job"), "any further")
}

test "a job can be drawn by keyboard, up to four notches either way" {
  set_time_limit(120s)
  tab = open_tab("/")
  tab.press_in("Take a job", "enter")
  for key in ["tab", "tab", "space"] { tab.press(key) }
  for _ in 0..15 { tab.press("tab") }
  expect tab.is_focused(slider(:hair_length))
  for _ in 0..5 { tab.press("right") }
  expect shows(tab, "#job .hers", paperclip_with([(:hair_length, 1866)]))
  for _ in 0..9 { tab.press("left") }
  expect shows(tab, "#job .hers", paperclip_with([(:hair_length, 186)]))
}

test "on a phone, the sitter and her drawing stay in sight, and never cover the focus" {
  set_time_limit(240s)
  (width, height) = each((340, 560), (390, 780), (667, 340))
  tab = open_still_window(width, height)
  take_job(tab)
  draw(tab, [(:hair_length, 2), (:brow_slant, 4), (:mouth_width, -4)])
  expect not tab.overflows_horizontally(css("html"))
  tab.focus(slider(:mouth_width))
  for _ in 0..3 + 16 {
    for place in ["#job .clock", "#job .sitter", "#job .hers", "#job :focus"] {
      expect is_in_sight(tab, css(place), height)
    }

    expect not tab.bounding_box(css(":focus")).overlaps(tab.bounding_box(css(".sheets")))
    tab.press("shift+tab")
  }
}

test "the drawing follows a slider before it's let go" {
  set_time_limit(120s)
  tab = open_still_window(390, 780)
  take_job(tab)
  pick_feature(tab, :hair_length)
  track = tab.bounding_box(slider(:hair_length))
  tab.point_at(slider(:hair_length), track.width / 2.0, track.height / 2.0)
  tab.pointer_down()
  tab.point_at(slider(:hair_length), track.width - 2.0, track.height / 2.0)
  expect shows(tab, "#job .hers", paperclip_with([(:hair_length, 1866)]))
  expect is_in_sight(tab, css("#job .sitter"), 780) and is_in_sight(tab, css("#job .hers"), 780)
}
