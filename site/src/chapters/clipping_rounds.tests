// Rounds that start from a clipping. The page's owner gave these names and figures, for the crowds
// that the page opens on.
import test_tabs { BrowserTab, css, open_tab, wait }
import ../cast { Scene }
import ../face { Face }
import ../model
import ../reading { doodle_seat, easel, first_crowd, people_in, shows }
import ./job_steps {
  backward_drawing, backward_likeness, delegate_likeness, file_job, good_drawing, good_likeness,
}
import ./lineup_steps {
  choose_face, count_named, line_up, line_up_button, lineup_message, no_scores, numbers_of,
  scoreboard, unhurried,
}

with test_tabs

const paperclips_lineup: List<Text> = [
  "Governor Thumbtack", "Judge Charcoal", "Mayor Doodle", "Senator Clipboard", "Senator Paperclip",
  "Senator Pastel",
]

fn with_good_clipping() -> BrowserTab {
  tab = open_tab("/")
  file_job(tab, good_likeness)
  tab
}

// Who in the first Assembly is in the lineup, going by their faces.
fn members_standing(tab: BrowserTab) -> List<Text> {
  people_in(:assembly)
    .filter(it => not numbers_of(tab, it.face).is_empty())
    .map(it => it.name)
    .sorted()
}

fn expect_full_glance(tab: BrowserTab, sketch: Face) {
  expect tab.is_focused(css("#lineup-message"))
  wait(1450ms)
  expect shows(tab, ".sketch", sketch) and tab.count(css(".wall button")) == 0
  wait(100ms)
  expect tab.count(css(".sketch svg")) == 0 and tab.count(css(".wall button")) == 6
}

test "a clipping is played as a round, which changes nothing in chapter 9 or the scores" {
  set_time_limit(120s)
  tab = with_good_clipping()
  chapter = tab.texts(css("#deadline"))
  tab.press_in(line_up_button("Senator Paperclip"), each("enter", "space"))
  expect_full_glance(tab, good_drawing())
  expect members_standing(tab) == paperclips_lineup
  choose_face(tab, first_crowd()[0])
  expect lineup_message(tab) == "Yes, it's Senator Paperclip. That was your clipping."
  expect scoreboard(tab) == no_scores and tab.texts(css("#deadline")) == chapter
  expect tab.count(css(".critique")) == 1 and tab.is_visible("1 of 1 ran.")
  expect shows(tab, "#clippings", good_drawing())
}

test "a spiked drawing can be lined up again and again, face up, with its sitter anywhere" {
  set_time_limit(120s)
  tab = open_tab("/")
  file_job(tab, backward_likeness)
  tab.click(unhurried)
  line_up(tab, "Senator Paperclip")
  wait(5s)
  expect shows(tab, ".sketch", backward_drawing()) and members_standing(tab) == paperclips_lineup
  choose_face(tab, first_crowd()[doodle_seat])
  expect lineup_message(tab)
    == "No, you picked Mayor Doodle. It was Senator Paperclip. That was your clipping."

  var places = Set<List<Int>>()
  for _ in 0..6 {
    line_up(tab, "Senator Paperclip")
    places.add(numbers_of(tab, first_crowd()[0]))
    choose_face(tab, first_crowd()[0])
    expect lineup_message(tab) == "Yes, it's Senator Paperclip. That was your clipping."
  }

  expect places.size > 1 and tab.texts(css("#clippings .outcome")) == ["Score 0. Spiked."]
  expect scoreboard(tab) == no_scores and tab.is_visible("0 of 1 ran.")
}

test "one clipping's round replaces another's, and has a full glance of its own" {
  set_time_limit(120s)
  tab = with_good_clipping()
  file_job(tab, [(:jaw_width, 3), (:ear_size, -2)])
  line_up(tab, "Senator Clipboard")
  wait(2s)
  expect members_standing(tab) == [
    "Governor Thumbtack", "Judge Charcoal", "Judge Stencil", "Minister Easel", "Senator Clipboard",
    "Senator Paperclip",
  ]

  is_in_mid_glance = each(false, true)
  if is_in_mid_glance {
    line_up(tab, "Senator Clipboard")
    wait(1s)
  }

  line_up(tab, "Senator Paperclip")
  expect_full_glance(tab, good_drawing())
  expect members_standing(tab) == paperclips_lineup
}

test "a stranger's round is replaced unscored, and the other rounds go on as before" {
  set_time_limit(120s)
  tab = with_good_clipping()
  tab.click("Try a stranger")
  wait(each(1s, 2s))
  line_up(tab, "Senator Paperclip")
  expect_full_glance(tab, good_drawing())
  tab.click("No. 1")
  expect scoreboard(tab) == no_scores

  tab.click("Try a stranger")
  wait(2s)
  tab.click("No. 1")
  expect lineup_message(tab).ends_with("That was a full caricature.")
  scores: List<Text> = ["{Int(lineup_message(tab).starts_with("Yes"))} of 1", "–", "–", "–"]
  expect scoreboard(tab) == scores

  tab.click("Test my sketch")
  top = model.ranking(easel(), first_crowd())
  expect_full_glance(tab, model.stretched(easel(), first_crowd(), 120, chosen: top[..3]))
  choose_face(tab, easel())
  expect lineup_message(tab) == "Yes, it's Minister Easel. That was your own sketch."
  expect scoreboard(tab) == scores
}

test "a delegate's clipping is lined up among the campaign team" {
  set_time_limit(120s)
  tab = open_tab("/")
  tab.type("Compare with", "the campaign team")
  file_job(tab, delegate_likeness)
  line_up(tab, "Delegate Paperclip")
  delegate = people_in(:campaign_team)[0].face
  var drawn = copy delegate
  drawn.set(:jaw_width, 471)
  drawn.set(:nose_length, 120)
  drawn.set(:brow_height, 271)
  expect_full_glance(tab, drawn)
  choose_face(tab, delegate)
  expect lineup_message(tab) == "Yes, it's Delegate Paperclip. That was your clipping."
  expect tab.texts(css(".wall .placard")).sorted() == [
    "Delegate Foolscap", "Delegate Gouache", "Delegate Notepad", "Delegate Paperclip",
    "Delegate Stapler", "Delegate Stencil",
  ]
}

test "a sitter from an earlier crowd stands once, with five from the current one" {
  set_time_limit(120s)
  scene = Scene.all[each(1..4)]
  tab = with_good_clipping()
  tab.type("Compare with", scene.label)
  line_up(tab, "Senator Paperclip")
  expect_full_glance(tab, good_drawing())
  choose_face(tab, first_crowd()[0])
  expect lineup_message(tab) == "Yes, it's Senator Paperclip. That was your clipping."
  expect count_named(tab, people_in(scene)) == 5
}

test "a clipping can be lined up after a new subject or a new crowd, which drop its round" {
  set_time_limit(120s)
  tab = with_good_clipping()
  line_up(tab, "Senator Paperclip")
  wait(1s)
  tab.click(each("Senator Paperclip", "Mayor Doodle", "Invent a new crowd"))
  expect tab.count(css(".sketch svg")) == 0
  wait(2s)
  expect tab.count(css(".wall button")) == 0

  line_up(tab, "Senator Paperclip")
  expect_full_glance(tab, good_drawing())
  choose_face(tab, first_crowd()[0])
  expect lineup_message(tab) == "Yes, it's Senator Paperclip. That was your clipping."
}

// The new contestant is rolled from the same dice as the sitter, and so is very like them.
test "a contestant doesn't meet their namesake from the next subject's contest" {
  set_time_limit(120s)
  tab = open_tab("/")
  tab.type("Compare with", "the lookalike contest")
  file_job(tab, [])
  tab.click("Show me another face")
  tab.click(unhurried)
  line_up(tab, "Contestant Paperclip")
  choose_face(tab, people_in(:lookalikes)[0].face)
  expect lineup_message(tab) == "Yes, it's Contestant Paperclip. That was your clipping."
  expect Set.of(tab.texts(css(".wall .placard"))).size == 6
}

test "a round keeps its drawing when its clipping comes off the wall" {
  set_time_limit(120s)
  tab = with_good_clipping()
  tab.click(unhurried)
  line_up(tab, "Senator Paperclip")
  for _ in 0..6 { file_job(tab, []) }
  expect not tab.is_visible(line_up_button("Senator Paperclip"))
  expect shows(tab, ".sketch", good_drawing()) and members_standing(tab) == paperclips_lineup
}
