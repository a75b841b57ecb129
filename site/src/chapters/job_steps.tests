// Helpers for working a job on the page.
import test_tabs { BrowserTab, css, open_tab }
import ../face { Face, Feature }
import ../helpers { Pushes }
import ../reading { first_crowd }

// Senator Paperclip's top three, each pushed two notches the right way.
pub const good_likeness: Pushes = [(:hair_length, 2), (:face_width, 2), (:forehead, -2)]

// The same three, each pushed three notches the wrong way.
pub const backward_likeness: Pushes = [(:hair_length, -3), (:face_width, -3), (:forehead, 3)]

pub fn paperclip_with(changes: [(Feature, Int)]) -> Face {
  var made = first_crowd()[0]
  for (feature, value) in changes { made.set(feature, value) }
  made
}

pub fn good_drawing() -> Face {
  paperclip_with([(:hair_length, 1446), (:face_width, 1654), (:forehead, 95)])
}

pub fn backward_drawing() -> Face {
  paperclip_with([(:hair_length, 396), (:face_width, 1229), (:forehead, 420)])
}

// Delegate Paperclip's top three, for the first job in the campaign team.
pub const delegate_likeness: Pushes = [(:jaw_width, -2), (:nose_length, -2), (:brow_height, 2)]

// `after_filing` is how many jobs she first files untouched.
pub fn take_job(tab: BrowserTab, after_filing: Int = 0, has_clock: Bool = true) {
  if not has_clock { tab.click("No clock") }
  for _ in 0..after_filing { file_job(tab, []) }
  tab.click("Take a job")
}

pub fn first_job() -> BrowserTab {
  tab = open_tab("/")
  take_job(tab)
  tab
}

pub fn slider(feature: Feature) -> Text { css("#push-{feature.name} input") }

pub fn pick_feature(tab: BrowserTab, feature: Feature) {
  tab.click(css("#job button", text: feature.label))
}

pub fn draw(tab: BrowserTab, pushes: Pushes) {
  for (feature, notches) in pushes {
    pick_feature(tab, feature)
    tab.type(slider(feature), "{notches}")
  }
}

pub fn sitter(tab: BrowserTab) -> Text { tab.texts(css("#job .sitter figcaption")).join("") }

pub fn file_job(tab: BrowserTab, pushes: Pushes) {
  take_job(tab)
  draw(tab, pushes)
  tab.click("File it")
}

pub fn job_message(tab: BrowserTab) -> Text { tab.texts(css("#job-message")).join("") }

pub fn score(tab: BrowserTab) -> Int? { tab.texts(css(".job-score")).join("").to_int() }

pub fn marks(tab: BrowserTab) -> List<Text> {
  (stamps, traits) = (tab.texts(css("#job .stamp")), tab.texts(css("#job .trait")))
  List.filled_by(stamps.size, row => "{stamps[row]}: {traits[row]}")
}
