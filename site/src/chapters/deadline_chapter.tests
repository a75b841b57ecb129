// Who sits for a job, and what ends one. Where the screen and the focus are afterward is in
// interruption.tests and zero.tests.
import test_tabs { css, open_tab, wait }
import ../drawing/picture_file
import ../model
import ../reading { faces_in, shows }
import ./job_steps {
  draw, file_job, first_job, good_drawing, good_likeness, job_message, marks, score, sitter,
  take_job,
}

with test_tabs

// This is README.md's example.
test "a job is drawn, filed and marked, and a new subject closes its critique" {
  tab = open_tab("/")
  file_job(tab, [(:hair_length, 2), (:face_width, 2), (:forehead, -1)])
  expect job_message(tab) == "It runs. The witness knew Senator Paperclip at once."
  expect score(tab) == 84
  expect marks(tab) == ["Caught: long hair", "Caught: wide face", "Timid: low forehead"]
  expect tab.texts(css(".critique li:last-child small"))
    == ["Right way, but one notch is a whisper. Give it two or more."]

  tab.click("Show me another face")
  expect job_message(tab)
    == "You changed the essay's subject, so I've closed that critique. Its clipping is below."
}

test "a new crowd drops the job, and keeps the clippings and the place in the order" {
  set_time_limit(120s)
  tab = open_tab("/")
  file_job(tab, good_likeness)
  take_job(tab)
  tab.type("Compare with", "the campaign team")
  wait(61s)
  expect tab.is_visible("1 of 1 ran.")

  take_job(tab)
  faces = faces_in(:campaign_team)
  expect sitter(tab) == "Delegate Scribble" and shows(tab, "#job .average", model.average(faces))
  expect shows(tab, "#job .company .subject", faces[2])
  draw(tab, [(:forehead, -2), (:chin_length, -1)])
  var drawn = copy faces[2]
  drawn.set(:forehead, 63)
  drawn.set(:chin_length, 254)
  expect shows(tab, "#job .hers", drawn)
  tab.click("File it")
  expect marks(tab) == ["Caught: low forehead", "Timid: short chin", "Missed: short hair"]
  expect score(tab) == 66

  tab.click("Invent a new crowd")
  expect tab.texts(css("#clippings li > :is(b, small, span)")) == [
    "Delegate Scribble", "in the campaign team", "Score 66. It runs.",
    "Senator Paperclip", "in the Assembly", "Score 100. It runs.",
  ]
  tab.click("Download Senator Paperclip")
  [file] = tab.downloads() else panic("there should be one download")
  expect file.name == "senator-paperclip.svg"
  expect file.text() == picture_file.svg(good_drawing(), "Senator Paperclip, who doesn't exist")
}

test "every way to change the crowd or the subject ends a job or a critique, and says why" {
  set_time_limit(120s)
  (button, reason) = each(
    (css("#scene-lookalikes"), "You changed the crowd"),
    (Text("Mayor Doodle"), "You changed the essay's subject"),
    (Text("Show me another face"), "You changed the essay's subject"),
    (Text("Invent a new crowd"), "You invented a new crowd"),
  )

  is_filed = each(false, true)
  tab = first_job()
  if is_filed { tab.click("File it") }
  tab.click(button)
  outcome = if is_filed { "I've closed that critique." } else { "that job was dropped, unmarked." }
  expect tab.has_text(css("#job-message"), "{reason}, so {outcome}")
  expect tab.count(css(".board, .critique")) == 0 and tab.is_visible("Take a job")
  expect tab.count(css("#clippings li")) == Int(is_filed)
}

test "choosing the same crowd or subject again leaves the job open" {
  tab = first_job()
  draw(tab, good_likeness)
  tab.click(css("#scene-assembly"))
  tab.click(css("#crowd [aria-pressed=true]"))
  expect shows(tab, ".board .hers", good_drawing())
}

test "a sitter who becomes the subject is dropped, and the next seat sits" {
  tab = first_job()
  tab.click("Senator Paperclip")
  expect tab.count(css("#clippings li")) == 0
  take_job(tab)
  expect sitter(tab) == "Senator Clipboard"
}

test "the subject never sits, and a former subject does" {
  tab = open_tab("/")
  tab.click("Senator Paperclip")
  for _ in 0..5 { file_job(tab, []) }
  names = tab.texts(css("#clippings .name"))
  expect names[4] == "Senator Clipboard" and names[0] == "Minister Easel"
}
