// Where a round's sketch is on the screen. A test's steps only see where a scroll ends, so
// slow/glance.py watches the frames in between.
import test_tabs { BrowserTab, css, wait }
import ./job_steps { file_job }
import ./lineup_steps { line_up, line_up_button }
import ./screen_steps {
  Layout, bottom_of, draw_layout, is_in_sight, is_still_at, layout_count, open_mouse_window,
  open_window, scroll_bottom_to, scroll_top_to, top_of,
}

with test_tabs

fn expect_sketch_in_sight(tab: BrowserTab, window_height: Int) {
  for pause in [0ms, 50ms, 450ms, 950ms] {
    wait(pause)
    expect is_in_sight(tab, css(".sketch svg"), window_height)
    expect tab.is_focused(css("#lineup-message"))

    // `is_in_sight` forgives part of a pixel at the foot of the screen, and a sketch gets no slack.
    expect bottom_of(tab, css(".sketch svg")) <= F64(window_height)
  }

  wait(100ms)
}

test "on a phone held sideways, each stranger's sketch is in sight after the last answer" {
  set_time_limit(120s)
  height = each(375, 340)
  tab = open_window(667, height)
  tab.click("Test my sketch")
  wait(2s)
  for _ in 0..2 {
    scroll_bottom_to(tab, css(".wall"), height)
    tab.click("No. 1")
    tab.click("Try a stranger")
    expect_sketch_in_sight(tab, height)
  }
}

test "a sketch comes out from under the bar when its button is near the top of the screen" {
  set_time_limit(120s)
  tab = open_window(1280, 720)
  scroll_top_to(tab, "Try a stranger", 130)
  expect is_still_at(tab, "Try a stranger", 130.0)
  tab.click(each("Try a stranger", "Test my sketch"))
  expect_sketch_in_sight(tab, 720)
}

test "with a mouse, a clipping's sketch is in sight for the whole glance" {
  set_time_limit(240s)
  (width, height) = each((390, 780), (340, 560), (667, 340), (1280, 800))
  tab = open_mouse_window(width, height)
  file_job(tab, [])
  expect not tab.overflows_horizontally(css("html"))
  line_up(tab, "Senator Paperclip")
  expect_sketch_in_sight(tab, height)
}

const starters: List<Text> = [
  "Test my sketch",
  "Try a stranger",
  line_up_button("Senator Paperclip"),
]

// Starts every kind of round, with its button `percent` of the way from the bar to the foot of the
// screen.
fn play_each_round(layout: Layout) {
  Layout { width, height, percent } = layout
  tab = open_window(width, height)
  file_job(tab, [])
  for button in starters {
    scroll_top_to(tab, button, 56 + (height - 104) * percent / 100)
    before = top_of(tab, css(".briefing"))
    had_room = 64.0 <= before and bottom_of(tab, css(".briefing")) <= F64(height - 4)
    tab.click(button)
    expect_sketch_in_sight(tab, height)
    if had_room { expect top_of(tab, css(".briefing")) == before }
    tab.click("No. 1")
  }
}

test "every round's sketch is in sight, in any window" {
  set_time_limit(240s)
  play_each_round(draw_layout(each(0..layout_count)))
}

// The sketch is at its tallest just under 640 wide.
test "every round's sketch is in sight in the lowest windows" {
  set_time_limit(240s)
  play_each_round(Layout { width: each(320, 639), height: 340, percent: each(0, 100) })
}
