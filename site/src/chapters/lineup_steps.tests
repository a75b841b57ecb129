// Helpers for playing the lineup on the page.
import test_tabs { BrowserTab, css }
import ../face { Face, Person }
import ../reading { shows }

pub const unhurried = "No hurry: leave the sketch face up"
pub const no_scores: List<Text> = ["–", "–", "–", "–"]

pub fn line_up_button(sitter: Str) -> Text { "Line it up: your drawing of {sitter}" }

pub fn line_up(tab: BrowserTab, sitter: Str) { tab.click(line_up_button(sitter)) }

// The numbers, from 1, under which this face stands.
pub fn numbers_of(tab: BrowserTab, face: Face) -> List<Int> {
  [1, 2, 3, 4, 5, 6].filter(number => shows(tab, ".wall button:nth-child({number})", face))
}

pub fn number_of(tab: BrowserTab, face: Face) -> Int {
  [number] = numbers_of(tab, face) else panic("that face isn't there exactly once")
  number
}

pub fn choose_face(tab: BrowserTab, face: Face) { tab.click("No. {number_of(tab, face)}") }

pub fn choose_next_to(tab: BrowserTab, face: Face) {
  tab.click("No. {number_of(tab, face) % 6 + 1}")
}

// How many of these people have a placard, once the round is over.
pub fn count_named(tab: BrowserTab, people: [Person]) -> Int {
  names = tab.texts(css(".wall .placard"))
  people.count(person => names.has(person.name))
}

pub fn lineup_message(tab: BrowserTab) -> Text { tab.texts(css("#lineup-message"))[0] }

pub fn scoreboard(tab: BrowserTab) -> List<Text> { tab.texts(css(".scores dd")) }
