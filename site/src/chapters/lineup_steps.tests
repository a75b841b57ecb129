// Helpers for playing the lineup on the page.
import test_tabs { BrowserTab, css }
import ../face { Face, Person }
import ../reading { shows }

pub const unhurried = "No hurry: leave the sketch face up"

// The numbers, from 1, under which this face stands.
pub fn numbers_of(tab: BrowserTab, face: Face) -> List<Int> {
  [1, 2, 3, 4, 5, 6].filter(number => shows(tab, ".wall button:nth-child({number})", face))
}

// How many of these people have a placard, once the round is over.
pub fn count_named(tab: BrowserTab, people: [Person]) -> Int {
  names = tab.texts(css(".wall .placard"))
  people.count(person => names.has(person.name))
}

pub fn message(tab: BrowserTab) -> Text { tab.texts(css("#lineup-message"))[0] }
