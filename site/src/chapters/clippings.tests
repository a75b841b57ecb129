import test_tabs { css, open_tab }
import ../drawing/picture_file
import ../reading { first_crowd, shows }
import ./job_steps { file_job, good_drawing, good_likeness, sitter, take_job }
import ./lineup_steps { no_scores, scoreboard }

with test_tabs

test "each clipping has its own drawing, sitter, crowd, score, verdict and download" {
  tab = open_tab("/")
  file_job(tab, good_likeness)
  file_job(tab, [])
  expect tab.texts(css("#clippings li > :is(b, small, span)")) == [
    "Senator Clipboard", "in the Assembly", "Score 0. Spiked.",
    "Senator Paperclip", "in the Assembly", "Score 100. It runs.",
  ]
  expect shows(tab, "#clippings li:nth-child(1)", first_crowd()[1])
  expect shows(tab, "#clippings li:nth-child(2)", good_drawing()) and tab.is_visible("1 of 2 ran.")

  tab.click("Download Senator Paperclip")
  [file] = tab.downloads() else panic("there should be one download")
  expect file.name == "senator-paperclip.svg"
  expect file.text() == picture_file.svg(good_drawing(), "Senator Paperclip, who doesn't exist")
}

test "six clippings hang, the seats wrap round, and no other chapter changes" {
  set_time_limit(120s)
  tab = open_tab("/")
  the_rest = css("aside, #opening, .chapter:not(#deadline)")
  before = tab.texts(the_rest)
  var sitters = List<Text>()
  for number in 1..=24 {
    take_job(tab)
    sitters.push(sitter(tab))
    tab.click("File it")
    expect tab.texts(css("#clippings .name")) == sitters.last_items(6).reversed()
    expect tab.is_visible("0 of {number} ran.")
  }

  expect sitters[..7] == [
    "Senator Paperclip", "Senator Clipboard", "Mayor Scribble", "Minister Protractor",
    "Judge Crayon", "Governor Thumbtack", "Minister Inkwell",
  ]
  expect sitters[22..] == ["Judge Sharpener", "Senator Paperclip"]
  expect tab.texts(the_rest) == before and tab.texts(css("aside a")) == ["Minister Easel"]
  expect tab.texts(css("#guess h3")) == ["0 of 3 picked"]
  expect scoreboard(tab) == no_scores
}

test "a reload clears the clippings, and starts again from the first seat" {
  tab = open_tab("/")
  file_job(tab, [])
  tab.reload()
  expect tab.is_visible("Whatever you file will hang here.")
  take_job(tab)
  expect sitter(tab) == "Senator Paperclip"
}
