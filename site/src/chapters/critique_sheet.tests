// The page's owner gave these marks and scores, for the first sitters of a fresh page.
import test_tabs { css, open_tab }
import ../model
import ../reading { doodle_seat, faces_in, first_crowd, shows }
import ./job_steps {
  backward_drawing, backward_likeness, delegate_likeness, file_job, good_drawing, good_likeness,
  job_message, marks, score, take_job,
}
import ./screen_steps { open_still_window }

with test_tabs

test "the top three, all Caught, score 100 and run, and the critique stays until the next job" {
  tab = open_tab("/")
  file_job(tab, good_likeness)
  expect marks(tab) == ["Caught: long hair", "Caught: wide face", "Caught: low forehead"]
  expect score(tab) == 100
    and job_message(tab) == "It runs. The witness knew Senator Paperclip at once."
  expect tab.is_focused(css("#job-message")) and tab.is_visible("1 of 1 ran.")

  faces = first_crowd()
  mine = model.stretched(faces[0], faces, 120, chosen: [:hair_length, :face_width, :forehead])
  expect shows(tab, ".critique .hers", good_drawing()) and shows(tab, ".critique .mine", mine)
  expect shows(tab, ".critique .named", faces[0])
  take_job(tab)
  expect tab.count(css(".critique, .push")) == 0 and shows(tab, "#job .hers", faces[1])
}

test "one notch each is Timid, and just runs" {
  tab = open_tab("/")
  file_job(tab, [(:hair_length, 1), (:face_width, 1), (:forehead, -1)])
  expect marks(tab) == ["Timid: long hair", "Timid: wide face", "Timid: low forehead"]
  expect score(tab) == 50 and tab.is_visible("It runs.")
}

test "a replaced pick is Missed, and a push that a limit stopped is marked by its slider" {
  tab = open_tab("/")
  file_job(tab, [(:forehead, -2), (:hair_length, 2), (:face_width, 2), (:mouth_width, -4)])
  expect marks(tab)
    == ["Caught: long hair", "Caught: wide face", "Caught: small mouth", "Missed: low forehead"]
  expect score(tab) == 89 and tab.is_visible("It runs.")
}

test "a low score is spiked, though the witness names the sitter, and each mark has its advice" {
  tab = open_tab("/")
  file_job(tab, [(:hair_length, 3), (:mouth_width, 1), (:nose_length, 4)])
  expect marks(tab) == [
    "Caught: long hair",
    "Backward: small mouth",
    "Stock: ordinary nose length",
    "Missed: wide face",
    "Missed: low forehead",
  ]
  expect score(tab) == 14 and job_message(tab) == "Spiked. The score is under 50."
  expect tab.is_visible("The witness named Senator Paperclip")
  for row, words in ["kept going", "against the face", "that joke", "left it alone"] {
    expect tab.texts(css(".critique li small"))[row].contains(words)
  }
}

test "three Backward pushes are spiked for both reasons" {
  tab = open_tab("/")
  file_job(tab, backward_likeness)
  expect marks(tab) == ["Backward: long hair", "Backward: wide face", "Backward: low forehead"]
  expect score(tab) == 0 and shows(tab, ".critique .named", first_crowd()[doodle_seat])
  expect job_message(tab)
    == "Spiked. The score is under 50. The witness took Senator Paperclip for Mayor Doodle."
}

test "an untouched job misses three, and a good score is spiked if the witness is wrong" {
  tab = open_tab("/")
  for _ in 0..2 {
    file_job(tab, [])
    expect tab.texts(css("#job .stamp")) == ["Missed", "Missed", "Missed"]
    expect score(tab) == 0 and job_message(tab) == "Spiked. The score is under 50."
  }

  file_job(tab, [(:jaw_width, -2), (:eye_size, 2), (:nose_width, 4)])
  expect marks(tab) == [
    "Caught: narrow jaw",
    "Caught: large eyes",
    "Stock: ordinary nose width",
    "Missed: more worried brows",
    "Missed: short chin",
  ]
  expect score(tab) == 62
    and job_message(tab) == "Spiked. The witness took Mayor Scribble for Minister Nib."
  expect tab.is_visible("0 of 3 ran.")
}

test "the critique shows the sitter and the average, though the witness named someone else" {
  set_time_limit(120s)
  tab = open_still_window(each(340, 390), 780)
  file_job(tab, backward_likeness)
  expect tab.texts(css(".critique figcaption")) == [
    "Yours",
    "Mine",
    "The average of the Assembly",
    "The sitter, Senator Paperclip",
    "The witness named Mayor Doodle",
  ]

  faces = first_crowd()
  mine = model.stretched(faces[0], faces, 120, chosen: [:hair_length, :face_width, :forehead])
  for (place, face) in [
    (".hers", backward_drawing()), (".mine", mine), (".average", model.average(faces)),
    (".sitter", faces[0]), (".named", faces[doodle_seat]),
  ] {
    expect shows(tab, ".critique {place}", face)
    (box, plate) = (tab.bounding_box(css(".critique {place}")), tab.bounding_box(css("#job")))
    expect plate.x < box.x and box.x + box.width < plate.x + plate.width
    expect not tab.overflows_horizontally(css(".critique {place} figcaption"))
  }

  expect not tab.overflows_horizontally(css("html"))
}

test "a critique's average is that of the job's crowd" {
  tab = open_tab("/")
  tab.type("Compare with", "the campaign team")
  file_job(tab, delegate_likeness)
  faces = faces_in(:campaign_team)
  expect score(tab) == 100 and shows(tab, ".critique .average", model.average(faces))
  expect shows(tab, ".critique .sitter", faces[0])
  expect tab.texts(css(".critique figcaption")) == [
    "Yours",
    "Mine",
    "The average of the campaign team",
    "The sitter, Delegate Paperclip",
    "The witness named Delegate Paperclip",
  ]
}
