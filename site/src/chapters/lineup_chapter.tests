import test_tabs { BrowserTab, css, open_tab, wait }
import ../caricature { exaggerate, with_stock_nose }
import ../cast { assembly, gather }
import ../crowd { average_of, rank }
import ../face { Face }
import ../reading { easel, first_crowd, shows }

with test_tabs

const unhurried = "No hurry: leave the sketch face up"

// The numbers, from 1, under which this face stands.
fn numbers_of(tab: BrowserTab, face: Face) -> List<Int> {
  [1, 2, 3, 4, 5, 6].filter(number => shows(tab, ".wall button:nth-child({number})", face))
}

fn message(tab: BrowserTab) -> Text { tab.texts(css("#lineup-message"))[0] }

test "the sketch shows for a moment, and then the subject is in the lineup once" {
  tab = open_tab("/")
  tab.click("The bottom three")
  tab.click("Test my sketch")
  chosen = rank(easel(), first_crowd()).last_items(3).list()
  expect shows(tab, ".sketch", exaggerate(easel(), average_of(first_crowd()), 120, chosen: chosen))
  wait(1400ms)
  expect tab.count(css(".wall button")) == 0 and tab.is_disabled("Try a stranger")
  wait(200ms)
  expect tab.count(css(".wall button")) == 6 and tab.count(css(".sketch svg")) == 0
  expect not tab.has_text(css(".wall"), "Easel") and tab.count(css(".culprit")) == 0

  [number] = numbers_of(tab, easel()) else panic("the subject isn't there exactly once")
  tab.click("No. {number}")
  expect message(tab) == "Yes, it's Minister Easel. That was your own sketch."
  expect tab.count(css(".sketch svg")) == 1 and tab.texts(css(".scores dd")) == ["–", "–", "–", "–"]
}

test "a wrong answer shows who it was, and can't be changed" {
  tab = open_tab("/")
  tab.click(unhurried)
  tab.click("Test my sketch")
  right = numbers_of(tab, easel())[0]
  tab.click("No. {right % 6 + 1}")
  picked = tab.texts(css(".mistaken"))[0]
  expect message(tab) == "No, you picked {picked}. It was Minister Easel. That was your own sketch."
  expect tab.texts(css(".culprit")) == ["Minister Easel"] and tab.is_disabled(css(".culprit"))
}

fn sketch_for(turn: Int, face: Face) -> Face {
  average = average_of(first_crowd())
  match turn % 4 {
    0 => exaggerate(face, average, 120)
    1 => with_stock_nose(face, 200)
    2 => exaggerate(face, average, 120, chosen: rank(face, first_crowd())[..3])
    else => face
  }
}

test "strangers are drawn in each style by turns, and scored by style" {
  tab = open_tab("/")
  tab.click(unhurried)
  var places = Set<Int>()
  for turn, should_win in [true, false, true, false, true, true] {
    tab.click("Try a stranger")
    [stranger] = first_crowd().filter(face => shows(tab, ".sketch", sketch_for(turn, face))) else {
      panic("the sketch isn't of one member")
    }

    [number] = numbers_of(tab, stranger) else panic("the stranger isn't there exactly once")
    expect stranger != easel()
    places.add(number)
    tab.click("No. {if should_win { number } else { number % 6 + 1 }}")
  }

  expect tab.texts(css(".scores dd")) == ["2 of 2", "1 of 2", "1 of 1", "0 of 1"]
  expect places.size > 1
}

test "changing the crowd in mid-round drops the round, and the next is from the new crowd" {
  tab = open_tab("/")
  tab.click("Try a stranger")
  wait(each(1s, 2s))
  tab.type("Compare with", "the lookalike contest")
  wait(2s)
  expect tab.count(css(".wall button")) == 0 and tab.texts(css(".scores dd"))[0] == "–"

  tab.click("Test my sketch")
  wait(2s)
  expect gather(1, :lookalikes, assembly(1), 5).sum(person => numbers_of(tab, person.face).size)
    == 6
  expect numbers_of(tab, easel()).size == 1
}
