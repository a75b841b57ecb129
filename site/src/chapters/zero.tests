// What she sees, and where the focus is, when the clock ends a job.
import test_tabs { BrowserTab, css, wait }
import ./job_steps { file_job }
import ./screen_steps { is_in_sight, is_still_at, open_window, scroll, scroll_top_to, top_of }

with test_tabs

fn job_after(filed_count: Int, width: Int, height: Int) -> BrowserTab {
  tab = open_window(width, height)
  for _ in 0..filed_count { file_job(tab, []) }
  tab.click("Take a job")
  tab
}

fn wait_for_zero(tab: BrowserTab) {
  wait(61s)
  expect tab.count(css(".critique")) == 1
}

test "the clipping's button that she tapped keeps the focus and its height" {
  set_time_limit(120s)
  button = "Download Senator Clipboard"
  tab = job_after(2, 390, 780)
  scroll_top_to(tab, button, 368)
  tab.tap(button)
  wait_for_zero(tab)
  expect tab.is_focused(button) and is_still_at(tab, button, 368.0)
  expect is_in_sight(tab, css("#clippings li:nth-child(2) svg"), 780)
  expect tab.texts(css("#clippings .name"))
    == ["Mayor Scribble", "Senator Clipboard", "Senator Paperclip"]
  expect tab.is_visible("0 of 3 ran.")
}

test "when the oldest clipping comes down, its focus goes to the oldest that's left" {
  set_time_limit(120s)
  (width, height) = each((390, 780), (1280, 720))
  tab = job_after(6, width, height)
  tab.click("Download Senator Paperclip")
  wait_for_zero(tab)
  expect tab.texts(css("#clippings .name")) == [
    "Minister Inkwell", "Governor Thumbtack", "Judge Crayon", "Minister Protractor",
    "Mayor Scribble", "Senator Clipboard",
  ]
  expect tab.is_visible("0 of 7 ran.") and tab.is_focused("Download Senator Clipboard")
  expect is_in_sight(tab, "Download Senator Clipboard", height)
}

test "a clipping's focus doesn't pull her back from the foot of the page" {
  set_time_limit(120s)
  (filed_count, tapped) = each((2, "Senator Clipboard"), (6, "Senator Paperclip"))
  tab = job_after(filed_count, 390, 780)
  tab.tap("Download {tapped}")
  scroll(tab, 5000.0)
  before = top_of(tab, css(".colophon"))
  wait_for_zero(tab)
  expect is_still_at(tab, css(".colophon"), before) and is_in_sight(tab, css(".colophon"), 780)
  expect tab.is_focused("Download Senator Clipboard")
}
