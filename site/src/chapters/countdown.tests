// A job's clock. Where the screen and the focus are when it runs out is in zero.tests.
import test_tabs { css, role, wait }
import ./job_steps { draw, first_job, good_likeness, marks, pick_feature, score, sitter, take_job }

with test_tabs

test "each job has its own sixty seconds, and is then filed once, as it stands" {
  set_time_limit(120s)
  tab = first_job()
  draw(tab, good_likeness)
  wait(40s)
  expect tab.texts(role(:timer)) == ["20 seconds left"]
  tab.click("File it")
  take_job(tab)
  expect tab.texts(role(:timer)) == ["60 seconds left"]
  draw(tab, [(:jaw_width, 3), (:ear_size, -2)])
  pick_feature(tab, :smile)
  wait(59s)
  expect tab.texts(role(:timer)) == ["1 second left"] and sitter(tab) == "Senator Clipboard"
  wait(1s)
  expect marks(tab) == ["Caught: broad jaw", "Caught: small ears", "Missed: wide mouth"]
  expect score(tab) == 79 and tab.is_visible("2 of 2 ran.")
  wait(5m)
  expect score(tab) == 79 and tab.is_visible("2 of 2 ran.")
}

test "the clock turns red with ten seconds left" {
  set_time_limit(120s)
  tab = first_job()
  wait(49s)
  expect tab.texts(role(:timer)) == ["11 seconds left"] and tab.count(css(".clock .red")) == 0
  wait(1s)
  expect tab.texts(css(".clock .red")) == ["10 seconds left"]
}

test "a job with no clock stays open, even after one whose clock was still running" {
  set_time_limit(120s)
  tab = first_job()
  tab.click(each("File it", "Invent a new crowd"))
  take_job(tab, has_clock: false)
  wait(5m)
  expect tab.is_visible("File it") and tab.count(role(:timer)) == 0
}

test "the clock runs on in a hidden tab" {
  set_time_limit(120s)
  tab = first_job()
  tab.hide()
  wait(60s)
  tab.show()
  expect tab.is_visible("0 of 1 ran.")
}
