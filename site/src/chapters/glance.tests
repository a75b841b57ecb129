// Where a round's sketch is on the screen. A test's steps only see where a scroll ends, so
// slow/glance.py watches the frames in between.
import test_tabs { BrowserTab, css, wait }
import ./screen_steps { is_in_sight, open_window, scroll_bottom_to, scroll_top_to, top_of }

with test_tabs

fn expect_sketch_in_sight(tab: BrowserTab, window_height: Int) {
  for pause in [0ms, 50ms, 450ms, 950ms] {
    wait(pause)
    expect is_in_sight(tab, css(".sketch svg"), window_height)
    expect tab.is_focused(css("#lineup-message"))
  }

  wait(100ms)
}

test "on a phone held sideways, each stranger's sketch is in sight after the last answer" {
  set_time_limit(120s)
  height = each(375, 340)
  tab = open_window(667, height)
  tab.click("Test my sketch")
  wait(2s)
  for _ in 0..2 {
    scroll_bottom_to(tab, css(".wall"), height)
    tab.click("No. 1")
    tab.click("Try a stranger")
    expect_sketch_in_sight(tab, height)
  }
}

test "a sketch comes out from under the bar when its button is near the top of the screen" {
  set_time_limit(120s)
  tab = open_window(1280, 720)
  scroll_top_to(tab, "Try a stranger", 130)
  expect (top_of(tab, "Try a stranger") - 130.0).abs() < 1.0
  tab.click(each("Try a stranger", "Test my sketch"))
  expect_sketch_in_sight(tab, 720)
}
