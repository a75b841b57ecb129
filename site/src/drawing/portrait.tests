// These run in Chromium, where the pointer can only reach a line that isn't cropped.
import test_tabs { BrowserTab, css }
import ../chapters/screen_steps { open_still_tab, open_still_window }
import ../face { Feature }
import ./ruler { lines_in }

with test_tabs

// Points at the top, the bottom and the sides of the line that's drawn over a figure's portrait.
fn expect_uncropped(tab: BrowserTab, figure: Str, overlay: Str) {
  path = tab.attribute(css("{figure} {overlay}"), "d") else panic("nothing is drawn over it")
  points = lines_in(path).flat_map(line => line)
  (across, down) = (points.sorted_by(point => point.x), points.sorted_by(point => point.y))
  for point in [across[0], across[points.size - 1], down[0], down[points.size - 1]] {
    tab.point_at(css("{figure} .portrait"), point.x, point.y)
    expect tab.count(css("{figure} {overlay}:hover")) == 1
  }
}

test "the average's tall hair is traced in full over a drawing with a low crown" {
  set_time_limit(120s)
  tab = open_still_tab()
  tab.type("Compare with", "the campaign team")
  tab.type("Exaggeration", "200")
  tab.click("Trace the average over it")
  expect_uncropped(tab, ".easel", ".tracing")
}

test "a tall tracing keeps out of the text above it" {
  set_time_limit(120s)
  tab = open_still_window(390, 780)
  tab.type("Compare with", "the campaign team")
  tab.type("Exaggeration", "200")
  tab.click("Trace the average over it")
  expect tab.bounding_box(css(".easel .tracing")).y >= tab.bounding_box(css(".easel")).y
}

test "the caliper for hair shows beside a sketch that fills its paper" {
  set_time_limit(120s)
  tab = open_still_tab()
  tab.click("Senator Paperclip")
  tab.focus(css("#strokes button", text: "Hair length"))
  expect_uncropped(tab, "#strokes .some", ".caliper")
}

test "no subject's caricature crops the tracing, and no feature's caliper is cropped" {
  set_time_limit(240s)
  tab = open_still_tab()
  tab.type("Compare with", "the campaign team")
  tab.type("Exaggeration", "200")
  tab.click("Trace the average over it")

  // The sixteen features are shared out among the subjects.
  for seat in 0..24 {
    tab.click(css("#crowd .tile:nth-child({seat + 1})"))
    expect_uncropped(tab, ".easel", ".tracing")
    tab.focus(css("#strokes button", text: Feature.all[seat % 16].label))
    expect_uncropped(tab, "#strokes .some", ".caliper")
  }
}
