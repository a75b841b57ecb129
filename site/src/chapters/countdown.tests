import test_tabs { css, role, wait }
import ./job_steps {
  draw, first_job, good_likeness, marks, pick_feature, score, sitter, slider, take_job,
}
import ./screen_steps { open_still_window }

with test_tabs

test "each job has its own sixty seconds, and is then filed once, as it stands" {
  set_time_limit(120s)
  tab = first_job()
  draw(tab, good_likeness)
  wait(40s)
  expect tab.texts(role(:timer)) == ["20 seconds left"]
  tab.click("File it")
  take_job(tab)
  expect tab.texts(role(:timer)) == ["60 seconds left"]
  draw(tab, [(:jaw_width, 3), (:ear_size, -2)])
  pick_feature(tab, :smile)
  wait(59s)
  expect tab.texts(role(:timer)) == ["1 second left"] and sitter(tab) == "Senator Clipboard"
  wait(1s)
  expect marks(tab) == ["Caught: broad jaw", "Caught: small ears", "Missed: wide mouth"]
  expect score(tab) == 79 and tab.is_visible("2 of 2 ran.")
  wait(5m)
  expect score(tab) == 79 and tab.is_visible("2 of 2 ran.")
}

test "the clock turns red with ten seconds left" {
  set_time_limit(120s)
  tab = first_job()
  wait(49s)
  expect tab.texts(role(:timer)) == ["11 seconds left"] and tab.count(css(".clock .red")) == 0
  wait(1s)
  expect tab.texts(css(".clock .red")) == ["10 seconds left"]
}

test "a job with no clock stays open, even after one whose clock was still running" {
  set_time_limit(120s)
  tab = first_job()
  tab.click(each("File it", "Invent a new crowd"))
  take_job(tab, has_clock: false)
  wait(5m)
  expect tab.is_visible("File it") and tab.count(role(:timer)) == 0
}

test "the clock runs on in a hidden tab" {
  set_time_limit(120s)
  tab = first_job()
  tab.hide()
  wait(60s)
  tab.show()
  expect tab.is_visible("0 of 1 ran.")
}

test "at zero she's shown the verdict, if she's at the job" {
  set_time_limit(120s)
  (width, height) = each((340, 560), (1280, 800))
  tab = open_still_window(width, height)
  take_job(tab)
  draw(tab, good_likeness)
  wait(60s)
  expect tab.is_focused(css("#job-message"))
  expect tab.bounding_box(css("aside")).height < tab.bounding_box(css("#job-message")).y < 200.0
}

test "at zero the focus and the page stay where they are, if she's elsewhere" {
  set_time_limit(240s)
  (width, height) = each((390, 780), (1280, 1300))
  place = each("The top three", "Draw someone else")
  tab = open_still_window(width, height)
  take_job(tab)
  draw(tab, good_likeness)
  tab.focus(place)
  before = tab.bounding_box(place).y
  wait(61s)
  expect tab.is_visible("1 of 1 ran.") and tab.is_focused(place)

  // A page scrolls by whole pixels.
  expect (tab.bounding_box(place).y - before).abs() < 1.0
}

test "at zero the page stays where it is, if she has scrolled away and left the focus behind" {
  set_time_limit(240s)
  place = each(css("#lineup h2"), css("#closing h2"))
  tab = open_still_window(390, 780)
  take_job(tab)
  draw(tab, good_likeness)
  tab.scroll_by(slider(:forehead), 0.0, tab.bounding_box(place).y - 300.0)
  wait(1s)
  before = tab.bounding_box(place).y
  expect tab.is_focused(slider(:forehead)) and 0.0 < before < 780.0
  wait(60s)
  expect tab.is_visible("1 of 1 ran.") and not tab.is_focused(css("#job-message"))
  expect (tab.bounding_box(place).y - before).abs() < 1.0
}
