// What she sees when a change of crowd or subject ends a job or a critique.
import test_tabs { BrowserTab, css }
import ./job_steps { file_job, job_message, take_job }
import ./screen_steps {
  bottom_of, draw_layout, is_in_sight, is_still_at, layout_count, open_still_window, open_window,
  scroll_bottom_to, scroll_top_to, top_of,
}

with test_tabs

test "on a phone, she sees why the bar has ended a job or a critique" {
  set_time_limit(120s)
  tab = open_still_window(340, 560)
  for _ in 0..2 { file_job(tab, []) }
  if each(false, true) { take_job(tab) }
  expect not tab.overflows_horizontally(css("html"))
  tab.focus(css("#job button.primary"))
  expect tab.bounding_box(css("#job-message")).y < 0.0
  tab.type("Compare with", "the campaign team")
  expect tab.bounding_box(css("aside")).height < tab.bounding_box(css("#job-message")).y < 200.0
  expect tab.is_focused("Compare with")
}

test "near the foot of a job, she sees that the bar has dropped it" {
  set_time_limit(120s)
  (width, height, foot) = each((390, 780, 200), (1280, 720, 345))
  tab = open_window(width, height)
  take_job(tab, after_filing: 1, has_clock: false)
  scroll_bottom_to(tab, css("#job"), foot)
  tab.type("Compare with", "the campaign team")
  expect job_message(tab) == "You changed the crowd, so that job was dropped, unmarked."
  expect is_in_sight(tab, css("#job-message"), height)
  expect tab.is_focused("Compare with") and tab.is_visible("0 of 1 ran.")
}

test "once the job's sheet is out of sight, her clipping stays where it was" {
  set_time_limit(120s)
  tab = open_window(390, 780)
  take_job(tab, after_filing: 1, has_clock: false)
  scroll_bottom_to(tab, css("#job"), each(-20, 50))
  before = top_of(tab, css("#clippings li"))
  tab.type("Compare with", "the campaign team")
  expect job_message(tab) == "You changed the crowd, so that job was dropped, unmarked."
  expect is_still_at(tab, css("#clippings li"), before)
}

// Makes the change, and expects her to be shown the message or else to keep her place.
fn expect_message_or_place(tab: BrowserTab, height: Int, change: fn()) {
  bar = bottom_of(tab, css("aside"))
  is_past_message = top_of(tab, css("#job-message")) < bar
  is_past_sheet = bottom_of(tab, css("#job")) <= bar
  watched = css(if is_past_sheet { "#clippings" } else { "#job-message" })
  before = top_of(tab, watched)
  change()
  expect job_message(tab).starts_with("You ") and tab.count(css(":focus")) == 1
  if is_past_message and not is_past_sheet {
    expect is_in_sight(tab, css("#job-message"), height)
  } else {
    expect is_still_at(tab, watched, before)
  }
}

test "in any window and at any scroll, she sees why the bar ended it, or keeps her place" {
  set_time_limit(240s)
  layout = draw_layout(each(0..layout_count))
  (height, percent) = (layout.height, layout.percent)
  tab = open_window(layout.width, height)
  take_job(tab, after_filing: 1, has_clock: false)
  for is_filed in [false, true] {
    // The message is on the screen, then the sheet's foot is, and then that's about to go or gone.
    for turn, scene in ["the campaign team", "the lookalike contest", "the Assembly"] {
      if is_filed { tab.click("File it") }
      match turn {
        0 => scroll_top_to(tab, css("#job-message"), height * percent / 200)
        1 => scroll_bottom_to(tab, css("#job"), height * percent / 100)
        else => scroll_bottom_to(tab, css("#job"), 80 - 3 * percent)
      }

      expect_message_or_place(tab, height, () => tab.type("Compare with", scene))
      expect tab.is_focused("Compare with")
      take_job(tab)
    }
  }
}

test "it's the same when she presses a key on a button that she has scrolled away from" {
  set_time_limit(240s)
  button = each(css("#scene-lookalikes"), Text("Mayor Doodle"), Text("Invent a new crowd"))
  tab = open_window(390, 780)
  take_job(tab, after_filing: 1, has_clock: false)
  tab.focus(button)
  scroll_bottom_to(tab, css("#job"), each(200, 50))
  expect_message_or_place(tab, 780, () => tab.press("enter"))
}

test "a lineup that the bar clears along with the job stays where it was" {
  set_time_limit(120s)
  tab = open_window(390, 780)
  take_job(tab, after_filing: 1, has_clock: false)
  scroll_top_to(tab, css("#lineup .wall"), -20)
  before = top_of(tab, css("#lineup .wall"))
  tab.type("Compare with", "the lookalike contest")
  expect is_still_at(tab, css("#lineup .wall"), before)
}
