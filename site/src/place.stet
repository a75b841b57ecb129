// Where the focus and the scroll go when a job starts or ends. The page changes height then, and a
// browser keeps her place only if the element that it happens to be following stays on the page.
//
// The page only tells this file what's happening, through its four `pub` functions. She's brought
// to the job's message in one of three ways, by how far she asked for it:
//
// - She pressed "Take a job" or "File it": `glide_to_message`.
// - The clock ran out while she was at the job: `nudge_to_message`.
// - What she was looking at vanished while her focus was elsewhere: `jump_back_to_message`.
import browser
import page
import ./face { Feature }
import ./newsroom { Stage, most_clippings }

const sheet_id = "job"
const message_id = "job-message"

const bar = "aside"
const sheet = "#{sheet_id}"
const message = "#{message_id}"
const her_drawing = "{sheet} .hers"
const clippings = "#clippings"
const focused_job_control = "{sheet} .board :focus"
const focus_outside_job = ":focus:not({sheet}, {sheet} *)"

// A focus in the bar doesn't scroll, and one in the job goes when the job does.
const lasting_focus = "main {focus_outside_job}"

// The essay's headings, paragraphs and sheets, and the main parts of each sheet.
const any_landmark = ":is(.chapter, .plate, .stack, .note ol) > *"

// The button that she pressed is about to go, and she'll want all that replaces it. So the sheet
// glides to the top of the screen, as it would for a link.
pub fn glide_to_message() {
  Window.focus(message_id)
  Window.scroll_to(sheet_id)
}

// She didn't ask to be moved, so the page goes only as far as it takes to show the message.
fn nudge_to_message() {
  Window.scroll_into_view(message_id)
  Window.focus(message_id)
}

// What's left of the sheet may be far above the screen, and a glide would show her the wrong part
// of the essay first. Her focus is on something that's still there, so it's left alone.
fn jump_back_to_message() {
  if not is_past_message() { return }
  document.element(sheet).scroll_into_view(block: :start, behavior: :instant)
}

// The focus is what says that she's at the job, and a finger's drag doesn't move it.
pub fn focus_slider(feature: Feature) {
  document.element("#push-{feature.name} input").focus(prevent_scroll: true)
}

// Call this just before the clock files a job. She may be anywhere in the essay by now. If she has
// left the focus on one of the job's controls, it passes to the sheet by way of its tabindex.
pub fn keep_through_zero() {
  if is_at_job() { return nudge_to_message() }
  place = Place.here()
  is_place_on_sheet = is_sheet_at_middle_of_screen() and place.focus_top is none
  move_focus_off_oldest_clipping()
  restore_after_draw(place, needs_message: is_place_on_sheet)
}

// Call this just before a change of crowd or subject drops a job or closes a critique.
pub fn keep_through_upset(stage: Stage) {
  if stage is :open(_) | :filed(_) {
    restore_after_draw(Place.here(), needs_message: not is_past_sheet())
  }
}

// She `needs_message` if she may have been looking at the job's sheet, which has been replaced.
action restore_after_draw(place: Place, needs_message: Bool) {
  overlap if running

  await next_draw()
  place.restore()
  if needs_message { jump_back_to_message() }
}

// Filing a job takes down the oldest of six, so the same button of the next oldest gets its focus.
fn move_focus_off_oldest_clipping() {
  index = buttons_of_clipping(most_clippings).find_where(it => it.matches(":focus")) else return
  buttons_of_clipping(most_clippings - 1)[index].focus(prevent_scroll: true)
}

fn buttons_of_clipping(number: Int) -> List<Element> {
  document.query_selector_all("{clippings} li:nth-child({number}) button")
}

data Landmark { element: Element, top: F64 }

// The landmarks are in the page's order, and end with the one that she's looking at. There's a
// `focus_top` if the middle of the focused control is showing.
type Place { focus_top: F64?, landmarks: List<Landmark> }

fn Place.here() -> Place {
  level = eye_level()
  landmarks = document.query_selector_all(any_landmark)
    .map(element => Landmark { element, top: element.get_bounding_client_rect().y })
  Place {
    focus_top: if is_middle_showing(lasting_focus) { box_of(lasting_focus).y } else { none },
    landmarks: landmarks.filter(it => it.top <= level),
  }
}

fn Place.restore(self) {
  shift = @shift().round()

  // Even a scroll of nothing would stop a glide.
  if shift != 0.0 { window.scroll_by(top: shift, behavior: :instant) }
}

// How far the focus has moved down, or else the nearest landmark that's left.
fn Place.shift(self) -> F64 {
  if @focus_top is some(top) and page.rect(lasting_focus) is some(box) { return box.y - top }
  landmark = @landmarks.last_where(it => it.element.is_connected) else return 0.0
  landmark.element.get_bounding_client_rect().y - landmark.top
}

// She's taken to be looking at the middle of the screen, or at the job's message if that's showing
// above it.
fn eye_level() -> F64 {
  if is_past_message() { return middle_of_screen() }
  min(middle_of_screen(), box_of(message).y)
}

fn is_at_job() -> Bool {
  if page.exists(focus_outside_job) { return false }
  is_sheet_at_middle_of_screen()
    or is_middle_showing(her_drawing)
    or is_middle_showing(focused_job_control)
}

fn is_past_message() -> Bool { box_of(message).y < bar_height() }

fn is_past_sheet() -> Bool {
  box = box_of(sheet)
  box.y + box.height <= bar_height()
}

// The gap between the sheet and the clippings counts as the sheet's.
fn is_sheet_at_middle_of_screen() -> Bool {
  box_of(sheet).y <= middle_of_screen() < box_of(clippings).y
}

// Whether it's there, with its middle on the screen and below the bar. Its edges may be cut off.
fn is_middle_showing(selector: Str) -> Bool {
  box = page.rect(selector) else return false
  bar_height() < box.y + box.height / 2.0 < F64(Window.size().1)
}

fn box_of(selector: Str) -> page.Rect { page.rect(selector) else panic("it isn't on the page") }

fn bar_height() -> F64 { box_of(bar).height }

fn middle_of_screen() -> F64 { F64(Window.size().1) / 2.0 }
