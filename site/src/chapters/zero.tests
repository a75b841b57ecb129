// What she sees, and where the focus is, when the clock ends a job.
import test_tabs { BrowserTab, css, role, wait }
import ../reading { first_crowd }
import ./job_steps {
  draw, file_job, good_likeness, job_message, marks, pick_feature, sitter, slider, take_job,
}
import ./lineup_steps { choose_face, line_up, line_up_button, lineup_message }
import ./screen_steps {
  draw_layout, is_in_sight, is_still_at, layout_count, open_mouse_window, open_still_window,
  open_window, scroll, scroll_top_to, top_of,
}

with test_tabs

fn wait_for_zero(tab: BrowserTab) {
  wait(61s)
  expect tab.count(css(".critique")) == 1
}

test "at zero she's shown the verdict, if she's at the job" {
  set_time_limit(120s)
  (width, height) = each((340, 560), (1280, 800))
  tab = open_still_window(width, height)
  take_job(tab)
  draw(tab, good_likeness)
  wait(60s)
  expect tab.is_focused(css("#job-message"))
  expect tab.bounding_box(css("aside")).height < tab.bounding_box(css("#job-message")).y < 200.0
}

test "at zero the focus and the page stay where they are, if she's elsewhere" {
  set_time_limit(240s)
  (width, height) = each((390, 780), (1280, 1300))
  place = each("The top three", "Draw someone else")
  tab = open_still_window(width, height)
  take_job(tab)
  draw(tab, good_likeness)
  tab.focus(place)
  before = tab.bounding_box(place).y
  wait(61s)
  expect tab.is_visible("1 of 1 ran.") and tab.is_focused(place)

  // A page scrolls by whole pixels.
  expect (tab.bounding_box(place).y - before).abs() < 1.0
}

test "at zero the page stays where it is, if she has scrolled away and left the focus behind" {
  set_time_limit(240s)
  place = each(css("#lineup h2"), css("#closing h2"))
  tab = open_still_window(390, 780)
  take_job(tab)
  draw(tab, good_likeness)
  tab.scroll_by(slider(:forehead), 0.0, tab.bounding_box(place).y - 300.0)
  wait(1s)
  before = tab.bounding_box(place).y
  expect tab.is_focused(slider(:forehead)) and 0.0 < before < 780.0
  wait(60s)
  expect tab.is_visible("1 of 1 ran.") and not tab.is_focused(css("#job-message"))
  expect (tab.bounding_box(place).y - before).abs() < 1.0
}

test "the clipping's button that she tapped keeps the focus and its height" {
  set_time_limit(120s)
  button = "Download Senator Clipboard"
  tab = open_window(390, 780)
  take_job(tab, after_filing: 2)
  scroll_top_to(tab, button, 368)
  tab.tap(button)
  wait_for_zero(tab)
  expect tab.is_focused(button) and is_still_at(tab, button, 368.0)
  expect is_in_sight(tab, css("#clippings li:nth-child(2) svg"), 780)
  expect tab.texts(css("#clippings .name"))
    == ["Mayor Scribble", "Senator Clipboard", "Senator Paperclip"]
  expect tab.is_visible("0 of 3 ran.")
}

test "when the oldest clipping comes down, its focus goes to the oldest that's left" {
  set_time_limit(120s)
  (width, height) = each((390, 780), (1280, 720))
  tab = open_window(width, height)
  take_job(tab, after_filing: 6)
  tab.click("Download Senator Paperclip")
  wait_for_zero(tab)
  expect tab.texts(css("#clippings .name")) == [
    "Minister Inkwell", "Governor Thumbtack", "Judge Crayon", "Minister Protractor",
    "Mayor Scribble", "Senator Clipboard",
  ]
  expect tab.is_visible("0 of 7 ran.") and tab.is_focused("Download Senator Clipboard")
  expect is_in_sight(tab, "Download Senator Clipboard", height)
}

test "a clipping's focus doesn't pull her back from the foot of the page" {
  set_time_limit(120s)
  (filed_count, tapped) = each((2, "Senator Clipboard"), (6, "Senator Paperclip"))
  tab = open_window(390, 780)
  take_job(tab, after_filing: filed_count)
  tab.tap("Download {tapped}")
  scroll(tab, 5000.0)
  before = top_of(tab, css(".colophon"))
  wait_for_zero(tab)
  expect is_still_at(tab, css(".colophon"), before) and is_in_sight(tab, css(".colophon"), 780)
  expect tab.is_focused("Download Senator Clipboard")
}

fn clipping_button(number: Int, label: Str) -> Text {
  css("#clippings li:nth-child({number}) button", text: label)
}

test "any clipping's focused button that's in sight keeps its height, in any window" {
  set_time_limit(240s)
  seed = each(0..layout_count)
  (layout, label) = (draw_layout(seed), if seed % 4 < 2 { "Line it up" } else { "Download" })
  tab = open_window(layout.width, layout.height)
  take_job(tab, after_filing: 5)

  // The wall is full for the second job, so a sixth clipping comes down.
  for number in [1 + seed % 5, 6 - seed / 2 % 3] {
    tab.focus(clipping_button(number, label))
    top = 56 + (layout.height - 104) * layout.percent / 100
    scroll_top_to(tab, css(":focus"), top)
    before = top_of(tab, css(":focus"))
    wait_for_zero(tab)
    expect tab.is_focused(clipping_button(min(number + 1, 6), label))
    expect is_still_at(tab, css(":focus"), before)
    take_job(tab)
  }
}

// Waits for zero, and expects her to see the verdict or else to keep her place.
fn expect_verdict_or_place(tab: BrowserTab, height: Int) {
  parts = ["#lineup", "#deadline", "#job", "#clippings", "#deadline > p:last-child", "#closing"]
  watched = parts.last_where(part => top_of(tab, css(part)) <= F64(height) / 2.0) else "#lineup"
  before = top_of(tab, css(watched))
  wait_for_zero(tab)
  expect tab.count(css(":focus")) == 1

  // The job's own sheet is replaced, so there's no place on it to keep.
  if not is_in_sight(tab, css("#job-message"), height) {
    expect watched != "#job" and is_still_at(tab, css(watched), before)
  }
}

// Puts the middle of the screen somewhere from above the job to below the clippings.
fn scroll_through_chapter(tab: BrowserTab, height: Int, percent: Int) {
  (top, bottom) = (top_of(tab, css("#deadline")), top_of(tab, css("#closing")) + 200.0)
  scroll(tab, top + (bottom - top) * F64(percent) / 100.0 - F64(height) / 2.0)
}

test "wherever she scrolls from a slider, there's a focus, and she has the verdict or her place" {
  set_time_limit(240s)
  layout = draw_layout(each(0..layout_count))
  tab = open_window(layout.width, layout.height)
  take_job(tab, after_filing: 2)
  pick_feature(tab, :hair_length)
  tab.focus(slider(:hair_length))
  scroll_through_chapter(tab, layout.height, layout.percent)
  expect_verdict_or_place(tab, layout.height)
}

// She has picked two features of her third job, and then answered a clipping's round.
fn job_left_for_lineup(width: Int, height: Int) -> BrowserTab {
  tab = open_window(width, height)
  take_job(tab, after_filing: 2)
  pick_feature(tab, :hair_length)
  pick_feature(tab, :face_width)
  tab.tap(line_up_button("Senator Paperclip"))
  wait(2s)
  tab.tap("No. 1")
  tab
}

// Drags the first slider's thumb from 0, by this share of its track.
fn drag_by_finger(tab: BrowserTab, share: F64) {
  track = tab.bounding_box(slider(:hair_length))
  tab.finger_down(slider(:hair_length), track.width / 2.0, track.height / 2.0)
  tab.finger_move(slider(:hair_length), track.width * (0.5 + share), track.height / 2.0)
}

test "after a trip to the lineup, a drag by finger brings her back to the job" {
  set_time_limit(120s)
  tab = job_left_for_lineup(390, 780)
  scroll_top_to(tab, slider(:hair_length), 300)
  drag_by_finger(tab, 0.24)
  tab.finger_up()
  expect tab.value(slider(:hair_length)) == "2"
  wait_for_zero(tab)
  expect job_message(tab) == "Spiked. The score is under 50."
  expect is_in_sight(tab, css("#job-message"), 780) and tab.is_focused(css("#job-message"))
  expect sitter(tab) == "The sitter, Mayor Scribble"
  expect marks(tab)[0] == "Stock: ordinary hair length"
}

test "if she stays at the lineup, so do the focus and the scroll" {
  set_time_limit(120s)
  tab = job_left_for_lineup(390, 780)
  before = top_of(tab, css("#lineup-message"))
  wait_for_zero(tab)
  expect tab.is_focused(css("#lineup-message")) and top_of(tab, css("#lineup-message")) == before
}

test "an open job runs on, and is filed at zero without disturbing the round" {
  set_time_limit(240s)
  (width, height) = each((390, 780), (1280, 1600))
  tab = open_mouse_window(width, height)
  file_job(tab, good_likeness)
  take_job(tab)
  wait(10s)
  line_up(tab, "Senator Paperclip")
  before = tab.bounding_box(css("#lineup-message")).y
  wait(49s)
  expect tab.texts(role(:timer)) == ["1 second left"] and tab.is_visible("1 of 1 ran.")
  wait(1s)
  expect tab.is_visible("1 of 2 ran.")
  wait(1s)
  expect tab.is_focused(css("#lineup-message"))
  expect tab.bounding_box(css("#lineup-message")).y == before
  choose_face(tab, first_crowd()[0])
  expect lineup_message(tab) == "Yes, it's Senator Paperclip. That was your clipping."
}

type Gesture = drag | drag_and_hold | drag_within_notch | tap_track | tap_feature

test "whatever her finger does to the job, the page holds still, and she's taken to the verdict" {
  set_time_limit(240s)
  (width, height) = each((390, 780), (667, 340))
  gesture = Gesture.all[each(0..5)]
  tab = job_left_for_lineup(width, height)
  control = if gesture == :tap_feature {
    css("#job button", text: "Chin length")
  } else {
    slider(:hair_length)
  }

  scroll_top_to(tab, control, height / 2)
  before = top_of(tab, css("#job"))
  match gesture {
    :drag | :drag_and_hold => drag_by_finger(tab, -0.4)
    :drag_within_notch => drag_by_finger(tab, 0.05)
    :tap_track | :tap_feature => tab.tap(control)
  }

  if gesture is :drag | :drag_within_notch { tab.finger_up() }
  wait(1s)
  expect top_of(tab, css("#job")) == before
  wait_for_zero(tab)
  expect is_in_sight(tab, css("#job-message"), height) and tab.is_focused(css("#job-message"))
}

test "a focus outside the job stays there, and wherever she is she has the verdict or her place" {
  set_time_limit(240s)
  seed = each(0..layout_count)
  (layout, focus) =
    (draw_layout(seed), css(if seed % 2 == 0 { "#lineup-message" } else { "aside select" }))
  tab = open_window(layout.width, layout.height)
  take_job(tab, after_filing: 2)
  tab.focus(focus)
  scroll_through_chapter(tab, layout.height, layout.percent)
  expect_verdict_or_place(tab, layout.height)
  expect tab.is_focused(focus)
}
