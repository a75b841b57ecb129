// What she sees when a change of crowd or subject ends a job or a critique.
import test_tabs { BrowserTab, css }
import ./job_steps { file_job, message }
import ./screen_steps { is_in_sight, is_still_at, open_window, scroll_bottom_to, top_of }

with test_tabs

fn second_job(width: Int, height: Int) -> BrowserTab {
  tab = open_window(width, height)
  tab.click("No clock")
  file_job(tab, [])
  tab.click("Take a job")
  tab
}

test "near the foot of a job, she sees that the bar has dropped it" {
  set_time_limit(120s)
  (width, height, foot) = each((390, 780, 200), (1280, 720, 345))
  tab = second_job(width, height)
  scroll_bottom_to(tab, css("#job"), foot)
  tab.type("Compare with", "the campaign team")
  expect message(tab) == "You changed the crowd, so that job was dropped, unmarked."
  expect is_in_sight(tab, css("#job-message"), height)
  expect tab.is_focused("Compare with") and tab.is_visible("0 of 1 ran.")
}

test "once the job's sheet is out of sight, her clipping stays where it was" {
  set_time_limit(120s)
  tab = second_job(390, 780)
  scroll_bottom_to(tab, css("#job"), each(-20, 50))
  before = top_of(tab, css("#clippings li"))
  tab.type("Compare with", "the campaign team")
  expect message(tab) == "You changed the crowd, so that job was dropped, unmarked."
  expect is_still_at(tab, css("#clippings li"), before)
}
