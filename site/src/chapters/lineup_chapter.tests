// Chapter 8's rounds, scores and words. Where the sketch is on the screen is in glance.tests, and
// the rounds that start from a clipping are in clipping_rounds.tests.
import test_tabs { BrowserTab, css, open_tab, wait }
import ../caricature { exaggerate, with_stock_nose }
import ../cast { Scene, faces_of }
import ../crowd { average_of, rank }
import ../face { Face }
import ../model
import ../reading { doodle_seat, easel, first_crowd, people_in, shows }
import ./job_steps { file_job }
import ./lineup_steps {
  choose_face, choose_next_to, count_named, line_up, line_up_button, lineup_message, no_scores,
  number_of, numbers_of, scoreboard, unhurried,
}

with test_tabs

test "the sketch shows for a moment, and then the subject is in the lineup once" {
  tab = open_tab("/")
  tab.click("The bottom three")
  tab.click("Test my sketch")
  chosen = rank(easel(), first_crowd()).last_items(3).list()
  expect shows(tab, ".sketch", exaggerate(easel(), average_of(first_crowd()), 120, chosen: chosen))
  wait(1400ms)
  expect tab.count(css(".wall button")) == 0 and tab.is_disabled("Try a stranger")
  wait(200ms)
  expect tab.count(css(".wall button")) == 6 and tab.count(css(".sketch svg")) == 0
  expect not tab.has_text(css(".wall"), "Easel") and tab.count(css(".culprit")) == 0

  choose_face(tab, easel())
  expect lineup_message(tab) == "Yes, it's Minister Easel. That was your own sketch."
  expect tab.count(css(".sketch svg")) == 1 and scoreboard(tab) == no_scores
}

test "the message follows each round from the glance to the answer, and then names the style" {
  set_time_limit(120s)
  tab = open_tab("/")
  expect lineup_message(tab) == "The sketch is face down. Turn it over when you're ready."
  for turn, ending in [
    "That was a full caricature.",
    "That was a stock nose.",
    "I pushed only three features.",
    "That was a straight portrait.",
    "That was a full caricature.",
  ] {
    tab.click("Try a stranger")
    expect lineup_message(tab) == "Look quickly…"
    wait(2s)
    expect lineup_message(tab) == "Who was that?"
    tab.click("No. {turn + 1}")
    expect lineup_message(tab).ends_with(ending)
  }
}

test "a wrong answer shows who it was, and can't be changed" {
  tab = open_tab("/")
  tab.click(unhurried)
  tab.click("Test my sketch")
  choose_next_to(tab, easel())
  picked = tab.texts(css(".mistaken"))[0]
  expect lineup_message(tab)
    == "No, you picked {picked}. It was Minister Easel. That was your own sketch."
  expect tab.texts(css(".culprit")) == ["Minister Easel"] and tab.is_disabled(css(".culprit"))
}

fn sketch_for(turn: Int, face: Face, crowd: [Face]) -> Face {
  match turn % 4 {
    0 => model.stretched(face, crowd, 120)
    1 => with_stock_nose(face, 200)
    2 => model.stretched(face, crowd, 120, chosen: model.ranking(face, crowd)[..3])
    else => face
  }
}

test "strangers from the current crowd are drawn in each style by turns, and scored by style" {
  set_time_limit(120s)
  scene = Scene.all[each(0..4)]
  people = people_in(scene)
  crowd = faces_of(people)
  tab = open_tab("/")
  tab.type("Compare with", scene.label)
  tab.click(unhurried)
  var places = Set<Int>(), previous = easel()
  for turn, should_win in [true, false, true, false, true, true] {
    tab.click("Try a stranger")
    [stranger] = people.filter(it => shows(tab, ".sketch", sketch_for(turn, it.face, crowd))) else {
      panic("the sketch isn't of one member")
    }

    expect stranger.face != easel() and stranger.face != previous
    previous = stranger.face
    places.add(number_of(tab, stranger.face))
    if should_win { choose_face(tab, stranger.face) } else { choose_next_to(tab, stranger.face) }
    expect lineup_message(tab).starts_with(if should_win { "Yes" } else { "No" })
    expect tab.texts(css(".culprit")) == [stranger.name]
    expect tab.count(css(".mistaken")) == if should_win { 0 } else { 1 }
    expect count_named(tab, people) == 6
  }

  expect scoreboard(tab) == ["2 of 2", "1 of 2", "1 of 1", "0 of 1"]
  expect places.size > 1
}

test "the reader's own sketch and its lineup are of their subject, in the current crowd" {
  scene = Scene.all[each(0..4)]
  people = people_in(scene, subject: doodle_seat)
  tab = open_tab("/")
  tab.click("Mayor Doodle")
  tab.type("Compare with", scene.label)
  tab.click(unhurried)
  tab.click("Test my sketch")
  expect shows(tab, ".sketch", sketch_for(2, people[doodle_seat].face, faces_of(people)))
  choose_face(tab, people[doodle_seat].face)
  expect lineup_message(tab) == "Yes, it's Mayor Doodle. That was your own sketch."
  expect count_named(tab, people) == 6
}

test "the reader's subject doesn't always stand in the same place" {
  tab = open_tab("/")
  tab.click(unhurried)
  var places = Set<Int>()
  for _ in 0..6 {
    tab.click("Test my sketch")
    places.add(number_of(tab, easel()))
    choose_face(tab, easel())
  }

  expect places.size > 1
}

test "a round is dropped with its subject" {
  tab = open_tab("/")
  tab.click(unhurried)
  tab.click("Test my sketch")
  expect tab.count(css(".wall button")) == 6
  tab.click(each("Mayor Doodle", "Invent a new crowd"))
  expect tab.count(css(".wall button")) == 0 and tab.count(css(".sketch svg")) == 0
}

test "changing the crowd in mid-round drops the round, and the next is from the new crowd" {
  tab = open_tab("/")
  tab.click("Try a stranger")
  wait(each(1s, 2s))
  tab.type("Compare with", "the lookalike contest")
  wait(2s)
  expect tab.count(css(".wall button")) == 0 and scoreboard(tab)[0] == "–"

  tab.click("Test my sketch")
  wait(2s)
  expect people_in(:lookalikes).sum(person => numbers_of(tab, person.face).size) == 6
  expect numbers_of(tab, easel()).size == 1
}

test "chapter 8 doesn't promise six from the crowd when the sitter is from another" {
  set_time_limit(120s)
  tab = open_tab("/")
  file_job(tab, [])
  tab.type("Compare with", "the campaign team")
  line_up(tab, "Senator Paperclip")
  wait(2s)
  expect not tab.has_text(css("#lineup"), "six people from the campaign team")
  expect not tab.has_text(css("#lineup"), "Senator")
    and not tab.has_text(css("#lineup"), "Assembly")
  choose_face(tab, first_crowd()[0])
  expect lineup_message(tab) == "Yes, it's Senator Paperclip. That was your clipping."
  expect tab.texts(css(".wall .placard")).sorted() == [
    "Delegate Blotter", "Delegate Clipboard", "Delegate Pastel", "Delegate Scribble",
    "Delegate Thumbtack", "Senator Paperclip",
  ]
}

// How many the chapter says are from this crowd: the last number before the crowd is named.
fn promised_from(tab: BrowserTab, scene: Scene) -> Int {
  (before, after) = tab.texts(css("#lineup > p"))[0].cut_text("from {scene.label}")
  expect after is not none
  numbers: List<Text> = ["none", "one", "two", "three", "four", "five", "six"]
  counts = before.words().list().filter_map(word => numbers.find(word))
  counts.last() else panic("the chapter gives no number")
}

test "chapter 8's words are true of every kind of round, and the same for each until she picks" {
  set_time_limit(120s)
  scene = Scene.all[each(0..4)]
  tab = open_tab("/")
  file_job(tab, [])
  tab.type("Compare with", scene.label)
  var wordings = Set<List<Text>>()
  for button in [line_up_button("Senator Paperclip"), "Test my sketch", "Try a stranger"] {
    tab.click(button)
    wait(2s)
    wordings.add(tab.texts(css("#lineup")))
    promised = promised_from(tab, scene)
    tab.click("No. 1")
    expect count_named(tab, people_in(scene)) >= promised
  }

  expect wordings.size == 1
}
