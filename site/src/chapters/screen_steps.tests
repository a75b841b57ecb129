// Helpers for scrolling, and for asking what's on the screen.
import test_tabs { BrowserTab, css, open_blank_tab, wait }

// A window of a phone's size has a touch screen, which makes the bar and the buttons taller.
pub fn open_window(width: Int, height: Int) -> BrowserTab {
  tab = open_blank_tab()
  if min(width, height) < 500 { tab.add_touch_screen() }
  tab.resize(width, height)
  tab.visit("/")
  tab
}

pub fn top_of(tab: BrowserTab, target: Str) -> F64 { tab.bounding_box(target).y }

pub fn bottom_of(tab: BrowserTab, target: Str) -> F64 {
  box = tab.bounding_box(target)
  box.y + box.height
}

// Wholly on the screen, and below the bar.
pub fn is_in_sight(tab: BrowserTab, target: Str, window_height: Int) -> Bool {
  top_of(tab, target) >= bottom_of(tab, css("aside"))
    and bottom_of(tab, target).floor() <= F64(window_height)
}

// The wheel turns over the bar, since that's in reach from every chapter.
pub fn scroll(tab: BrowserTab, distance: F64) {
  tab.scroll_by(css("aside"), 0.0, distance)
  wait(500ms)
}

pub fn scroll_top_to(tab: BrowserTab, target: Str, height: Int) {
  tab.hover(css("aside"))
  scroll(tab, top_of(tab, target) - F64(height))
}

pub fn scroll_bottom_to(tab: BrowserTab, target: Str, height: Int) {
  tab.hover(css("aside"))
  scroll(tab, bottom_of(tab, target) - F64(height))
}
