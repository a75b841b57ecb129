// Helpers for opening a window, scrolling, and asking what's on the screen.
import random
import test_tabs { BrowserTab, css, open_blank_tab, open_tab, wait }

// A window, and a percentage that a test turns into a scroll position.
pub data Layout { width: Int, height: Int, percent: Int }

// A run in Chromium takes seconds, so a test draws this many layouts, and not a parameter's 200.
pub const layout_count = 12

// Phones upright, phones sideways and larger windows come by turns. The percentages are spread so
// that each part of the range has one.
pub fn draw_layout(seed: Int) -> Layout {
  var dice = random.new(seed)
  (width, height) = match seed % 3 {
    0 => (320 + dice.below(180), 500 + dice.below(450))
    1 => (500 + dice.below(450), 340 + dice.below(160))
    else => (700 + dice.below(1200), 600 + dice.below(600))
  }

  Layout { width, height, percent: (100 * seed + dice.below(100)) / layout_count }
}

// A window of a phone's size has a touch screen, which makes the bar and the buttons taller.
pub fn open_window(width: Int, height: Int) -> BrowserTab {
  tab = open_blank_tab()
  if min(width, height) < 500 { tab.add_touch_screen() }
  tab.resize(width, height)
  tab.visit("/")
  tab
}

// This has a mouse, whatever its size.
pub fn open_mouse_window(width: Int, height: Int) -> BrowserTab {
  tab = open_tab("/")
  tab.resize(width, height)
  tab
}

// A still tab or window has a mouse and reduced motion, so nothing glides.
pub fn open_still_tab() -> BrowserTab {
  tab = open_tab("/")
  tab.set_reduced_motion(true)
  tab
}

pub fn open_still_window(width: Int, height: Int) -> BrowserTab {
  tab = open_still_tab()
  tab.resize(width, height)
  tab
}

pub fn top_of(tab: BrowserTab, target: Str) -> F64 { tab.bounding_box(target).y }

pub fn bottom_of(tab: BrowserTab, target: Str) -> F64 {
  box = tab.bounding_box(target)
  box.y + box.height
}

// Wholly on the screen, and below the bar.
pub fn is_in_sight(tab: BrowserTab, target: Str, window_height: Int) -> Bool {
  top_of(tab, target) >= bottom_of(tab, css("aside"))
    and bottom_of(tab, target).floor() <= F64(window_height)
}

// A page scrolls by whole pixels, which is worth half of one. And at 320 wide, chapter 5 is a line
// taller while a test measures than while the page runs, which is rounded off before and after.
pub fn is_still_at(tab: BrowserTab, target: Str, top: F64) -> Bool {
  (top_of(tab, target) - top).abs() <= 1.5
}

// The wheel turns over the bar, since that's in reach from every chapter.
pub fn scroll(tab: BrowserTab, distance: F64) {
  tab.scroll_by(css("aside"), 0.0, distance)
  wait(500ms)
}

pub fn scroll_top_to(tab: BrowserTab, target: Str, height: Int) {
  tab.hover(css("aside"))
  scroll(tab, top_of(tab, target) - F64(height))
}

pub fn scroll_bottom_to(tab: BrowserTab, target: Str, height: Int) {
  tab.hover(css("aside"))
  scroll(tab, bottom_of(tab, target) - F64(height))
}
