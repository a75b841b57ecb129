// Keeps the reader's place on the screen when a job ends and the page changes height. A browser
// does that itself only if the element that it happens to be following stays on the page.
import browser
import page

// The essay's headings, paragraphs and sheets, and the main parts of each sheet.
const landmark_selector = ":is(.chapter, .plate, .stack, .note ol) > *"

// A focus in the bar doesn't scroll, and one in the job goes when the job does.
const lasting_focus = "main :focus:not(#job, #job *)"

data Landmark { element: Element, top: F64 }

// The landmarks are in the page's order, and end with the one that she's looking at. There's a
// `focus_top` if the focus is in sight.
pub type Place { pub readonly focus_top: F64?, landmarks: List<Landmark> }

pub fn Place.here() -> Place {
  level = eye_level()
  landmarks = document.query_selector_all(landmark_selector)
    .map(element => Landmark { element, top: element.get_bounding_client_rect().y })
  Place {
    focus_top: if is_in_sight(lasting_focus) { box_of(lasting_focus).y } else { none },
    landmarks: landmarks.filter(it => it.top <= level),
  }
}

pub fn Place.restore(self) {
  shift = @shift().round()

  // Even a scroll of nothing would stop a glide.
  if shift != 0.0 { window.scroll_by(top: shift, behavior: :instant) }
}

// How far the focus has moved down, or else the nearest landmark that's left.
fn Place.shift(self) -> F64 {
  if @focus_top is some(top) and page.rect(lasting_focus) is some(box) { return box.y - top }
  landmark = @landmarks.last_where(it => it.element.is_connected) else return 0.0
  landmark.element.get_bounding_client_rect().y - landmark.top
}

// She's taken to be looking at the middle of the screen, or at the job's message if that's in sight
// above it.
fn eye_level() -> F64 {
  if is_past_job_message() { return middle_of_screen() }
  min(middle_of_screen(), box_of("#job-message").y)
}

// Call this just before a job is dropped or a critique is closed. The sentence that says why is far
// shorter than either, and would be left above the window.
pub action keep_through_upset() {
  restart if running

  sheet = box_of("#job")
  was_sheet_showing = sheet.y + sheet.height > bar_height()
  place = Place.here()
  await next_draw()
  place.restore()
  if was_sheet_showing { go_back_to_job_message() }
}

pub fn go_back_to_job_message() {
  if not is_past_job_message() { return }
  document.element("#job").scroll_into_view(block: :start, behavior: :instant)
}

fn is_past_job_message() -> Bool { box_of("#job-message").y < bar_height() }

pub fn is_job_at_middle_of_screen() -> Bool {
  box_of("#job").y <= middle_of_screen() < box_of("#clippings").y
}

// Whether it's there, with its middle on the screen and below the bar.
pub fn is_in_sight(selector: Str) -> Bool {
  box = page.rect(selector) else return false
  bar_height() < box.y + box.height / 2.0 < F64(Window.size().1)
}

fn box_of(selector: Str) -> page.Rect { page.rect(selector) else panic("it isn't on the page") }

fn bar_height() -> F64 { box_of("aside").height }

fn middle_of_screen() -> F64 { F64(Window.size().1) / 2.0 }
