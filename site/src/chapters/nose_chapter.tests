// The figures here were worked out from the first crowd's measurements with a separate calculator.
import test_tabs { css, open_tab }
import ../caricature { exaggerate, with_stock_nose }
import ../cast { faces_of }
import ../crowd { average_of }
import ../reading { easel, first_crowd, people_in, shows }
import ../witness { Witness }

with test_tabs

test "with no push, both drawings are the portrait, and everyone is recognized" {
  tab = open_tab("/")
  tab.type("How hard to push", "0")
  expect shows(tab, "#own-differences .evidence", easel())
  expect shows(tab, "#stock-nose .evidence", easel())
  expect tab.texts(css("#nose .verdict b")) == ["Right.", "Right."]
  expect tab.texts(css("#nose .tally b")) == ["24 of 24", "24 of 24"]
}

test "pushed hard, the caricature keeps its likeness and the stock nose loses it" {
  tab = open_tab("/")
  tab.type("How hard to push", "150")
  expect shows(
    tab,
    "#own-differences .evidence",
    exaggerate(easel(), average_of(first_crowd()), 150),
  )
  expect shows(tab, "#stock-nose .evidence", with_stock_nose(easel(), 150))
  expect tab.texts(css("#nose .answer")) == ["“That's Minister Easel.”", "“That's Judge Crayon.”"]
  expect tab.texts(css("#nose .verdict b")) == ["Right.", "Wrong."]
  expect tab.texts(css("#own-differences .subject .percent")) == ["100%"]
  expect tab.texts(css("#stock-nose .name")) == ["Judge Crayon", "Judge Stencil", "Minister Easel"]
  expect tab.texts(css("#stock-nose .percent")) == ["32%", "30%", "6%"]
  expect tab.texts(css("#nose .tally b")) == ["24 of 24", "12 of 24"]
}

test "the witness and the row of others are from the current crowd" {
  tab = open_tab("/")
  tab.type("Compare with", "the budget committee")
  tab.type("How hard to push", "150")
  committee = people_in(:budget_committee)
  suspects = Witness(faces_of(committee)).suspects(with_stock_nose(easel(), 150))
  expect tab.texts(css("#stock-nose .name"))[..2]
    == suspects[..2].map(it => committee[it.seat].name)
  expect tab.texts(css("#own-differences .tally b")) == ["24 of 24"]
  expect shows(tab, "#stock-nose .others > :first-child", with_stock_nose(committee[6].face, 150))
}

test "the essay allows for an ordinary nose that's recognized under the stock one" {
  tab = open_tab("/")
  tab.click("Judge Charcoal")
  tab.click("Just tell me")
  tab.type("How hard to push", "200")
  expect tab.is_visible("ordinary nose length") and tab.is_visible("ordinary nose width")
  expect tab.texts(css("#stock-nose .verdict b")) == ["Right."]
  expect tab.has_text(css("#nose"), "whose nose was larger than average already")
}
