import test_tabs { css, open_tab, wait }
import ./caricature { exaggerate }
import ./chapters/screen_steps { open_still_tab, open_still_window }
import ./crowd { average_of }
import ./drawing/sketch
import ./reading { easel, first_crowd, shows }

with test_tabs

test "the opening runs from the opposite face to the caricature" {
  tab = open_tab("/")
  average = average_of(first_crowd())
  expect shows(tab, "#opening figure:nth-child(1)", exaggerate(easel(), average, -200))
  expect shows(tab, "#opening figure:nth-child(2)", average)
  expect shows(tab, "#opening figure:nth-child(3)", easel())
  expect shows(tab, "#opening figure:nth-child(4)", exaggerate(easel(), average, 120))
}

test "a portrait has its paints and its paper" {
  tab = open_tab("/")
  portrait = "#opening .star .portrait"
  drawn = exaggerate(easel(), average_of(first_crowd()), 120)
  expect tab.attribute(css(portrait), "viewBox") == sketch.view_box(drawn)
  expect tab.count(css("{portrait} > path")) == sketch.layers(drawn).size
  for index, layer in sketch.layers(drawn) {
    expect tab.attribute(css("{portrait} > path:nth-child({index + 1})"), "fill")
      == layer.paint.color
  }
}

test "any member can be the subject, and the next after the last is the first" {
  tab = open_tab("/")
  expect tab.count(css("#crowd .tile")) == 24
  tab.click("Judge Sharpener")
  expect tab.texts(css("#crowd [aria-pressed=true]")) == ["Judge Sharpener"]
  expect shows(tab, "#crowd [aria-pressed=true]", first_crowd()[23])
  expect shows(tab, "#opening figure:nth-child(3)", first_crowd()[23])
  tab.click("Show me another face")
  expect tab.texts(css("#opening b")) == ["Senator Paperclip"]
}

test "a new crowd has new faces" {
  tab = open_tab("/")
  tab.click("Invent a new crowd")
  expect not shows(tab, "#opening figure:nth-child(3)", easel())
  expect tab.texts(css("#crowd [aria-pressed=true]")) == tab.texts(css("#opening b"))
}

test "the links move down the page, and keep the reader's choices" {
  tab = open_tab("/")
  tab.click("Mayor Doodle")
  tab.click("Start the lesson")
  tab.click("Draw someone else")
  expect tab.address().ends_with("#crowd") and tab.texts(css("#opening b")) == ["Mayor Doodle"]
}

test "the Tab key marks every feature that the pointer can, in every list" {
  set_time_limit(120s)
  (before, list, caliper) = each(
    ("#average input", "#guess .features", "#guess .subject .caliper"),
    ("#verdict", ".ranking", "#guess .subject .caliper"),
    ("#scene-lookalikes", "#strokes .features", "#strokes .caliper"),
  )

  tab = open_tab("/")
  if list == ".ranking" { tab.click("Just tell me") }
  var pointed = List<Text?>()
  for place in 1..=16 {
    tab.hover(css("{list} > :nth-child({place})"))
    pointed.push(tab.attribute(css(caliper), "d"))
  }

  expect Set.of(pointed).size == 16
  tab.hover(css("h1"))
  unmarked = tab.count(css(caliper))
  tab.focus(css(before))
  for line in pointed {
    tab.press("tab")
    expect tab.count(css(caliper)) == 1 and tab.attribute(css(caliper), "d") == line
  }

  tab.press("tab")
  expect tab.count(css(caliper)) == unmarked
}

test "a button that's under the bar comes out when the keyboard gets to it" {
  set_time_limit(120s)
  tab = open_still_tab()
  chin = css("#strokes button", text: "Chin length")
  tab.focus("The top three")
  tab.scroll_by("The top three", 0.0, tab.bounding_box(chin).y - 4.0)
  wait(1s)
  expect tab.bounding_box(chin).overlaps(tab.bounding_box(css("aside")))
  tab.press("shift+tab")
  expect tab.is_focused(chin)
  expect not tab.bounding_box(chin).overlaps(tab.bounding_box(css("aside")))
}

test "the page stays where it is when the bar gets the focus" {
  set_time_limit(120s)
  tab = open_still_tab()
  tab.focus("The top three")
  before = tab.bounding_box("The top three")
  tab.focus("Compare with")
  expect tab.bounding_box("The top three") == before
}

test "the bar never covers the focus on the way back up the page" {
  set_time_limit(240s)
  tab = open_still_window(each(340, 1280), 700)
  tab.focus("Draw someone else")
  var stops = 0
  while tab.count(css("main :focus")) == 1 {
    expect not tab.bounding_box(css(":focus")).overlaps(tab.bounding_box(css("aside")))
    tab.press("shift+tab")
    stops += 1
  }

  expect tab.is_focused("Compare with") and stops > 70
}

test "the essay fits a small phone" {
  set_time_limit(120s)
  tab = open_still_window(340, 700)
  expect not tab.overflows_horizontally(css("html"))
  tab.click(css("#scene-lookalikes"))
  tab.click("Just tell me")
  tab.click("See the measurements, in millimeters")
  tab.click("Try a stranger")
  wait(2s)
  tab.click("No. 1")
  expect not tab.overflows_horizontally(css("html"))
}

test "nothing that a reader does at random breaks the page" {
  set_time_limit(120s)
  open_tab("/").run_random_steps(150)
}
