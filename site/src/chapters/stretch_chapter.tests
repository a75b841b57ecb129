import test_tabs { BrowserTab, css, open_tab, wait }
import ../caricature { exaggerate }
import ../crowd { average_of }
import ../reading { easel, first_crowd, shows }
import ./screen_steps { open_still_tab }

with test_tabs

fn chin_row(tab: BrowserTab) -> List<Text> { tab.texts(css("#stretch tbody tr:last-child > *")) }

test "the slider stretches each difference, and passes through the average" {
  tab = open_tab("/")
  tab.click("See the measurements, in millimeters")
  for (amount, chin) in [(150, "62.9"), (-50, "45.3"), (-100, "40.9"), (-200, "32.1")] {
    tab.type("Exaggeration", "{amount}")
    expect chin_row(tab) == ["Chin length", "40.9", "49.7", chin]
    expect shows(tab, "#stretch .easel", exaggerate(easel(), average_of(first_crowd()), amount))
  }

  expect tab.texts(css("#stretch output")) == ["−200%"]
  expect tab.is_visible("The opposite of Minister Easel. Every difference is reversed.")
}

test "the commentary changes at the average, at the portrait and past +150%" {
  tab = open_tab("/")
  for (amount, commentary) in [
    (-101, "Past the average, and each difference has changed sides."),
    (-100, "The average. There's nothing of Minister Easel left."),
    (-99, "Flattery. Minister Easel is fading into the crowd."),
    (-1, "Flattery. Minister Easel is fading into the crowd."),
    (1, "A caricature. It's less accurate, and more like Minister Easel."),
    (150, "A caricature. It's less accurate, and more like Minister Easel."),
    (151, "The editor will call, but it still couldn't be anyone else."),
  ] {
    tab.type("Exaggeration", "{amount}")
    expect tab.texts(css("#stretch .verdict")) == [commentary]
  }
}

test "back at zero, every feature is exactly as it was, even one that hit its limit" {
  tab = open_tab("/")

  // Gluepot's hair is 4.6 mm long, so it soon can't get any shorter.
  tab.click("Judge Gluepot")
  tab.type("Exaggeration", "200")
  expect tab.has_text(css(".limits"), "hair length")
  for amount in [-200, 37, -133, 0] { tab.type("Exaggeration", "{amount}") }
  expect shows(tab, "#stretch .easel", first_crowd()[21])
  expect tab.is_visible("A straight portrait: 16 of 16 measurements are exactly as they were.")
  expect not tab.has_text(css("#stretch"), "any further")
}

test "a stop glides to its exact amount, and the last one pressed wins" {
  tab = open_tab("/")
  tab.click("Too far")
  wait(50ms)
  tab.click(css(".stops button", text: "Average"))
  wait(1s)
  expect tab.value("Exaggeration") == "-100"
  expect shows(tab, "#stretch .easel", average_of(first_crowd()))
}

test "with reduced motion, a stop is reached at once" {
  set_time_limit(120s)
  tab = open_still_tab()
  tab.click("Too far")
  expect tab.value("Exaggeration") == "200" and tab.texts(css("#stretch output")) == ["+200%"]
  expect tab.texts(css(".stops [aria-pressed=true]")) == ["Too far"]
}

test "taking hold of the slider ends a glide" {
  tab = open_tab("/")
  tab.click("Opposite")
  wait(50ms)
  tab.type("Exaggeration", "40")
  wait(1s)
  expect tab.value("Exaggeration") == "40"
}

// The subject is 2.04 and 2.00 standard deviations out, which the map draws as 60 and 58.9.
test "the map's ring follows the drawing" {
  tab = open_tab("/")
  for (amount, x, y) in [(0, "160", "141.1"), (100, "220", "82.3"), (-100, "100", "200")] {
    tab.type("Exaggeration", "{amount}")
    expect tab.attribute(css(".pen-tip"), "cx") == x and tab.attribute(css(".pen-tip"), "cy") == y
  }

  expect tab.texts(css(".map text"))[..2] == ["long hair →", "narrow face →"]
}

test "each stop previews the face that it leads to" {
  tab = open_tab("/")
  for place, amount in [-200, -100, 0, 100, 200] {
    preview = exaggerate(easel(), average_of(first_crowd()), amount)
    expect shows(tab, ".stops button:nth-child({place + 1})", preview)
  }
}
