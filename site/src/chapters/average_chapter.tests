import test_tabs { css, open_tab }
import ../drawing/sketch
import ../face { Face, Feature }
import ../reading { first_crowd, shows }

with test_tabs

test "the average is of just the sheets on the pile" {
  tab = open_tab("/")
  size = each(1, 2, 24)
  tab.type("Sheets on the pile", "{size}")

  var expected = Face.usual()
  for feature in Feature.all {
    mean = first_crowd()[..size].sum(face => F64(face.of(feature))) / F64(size)
    expected.set(feature, mean.round_half_ceiling().to_int_clamped())
  }

  expect shows(tab, "#average .result", expected)
  expect shows(tab, "#average .newest", first_crowd()[size - 1])
  expect tab.count(css("#average .tracing")) == size
  expect tab.attribute(css("#average .tracing:last-child"), "d")
    == sketch.tracing(first_crowd()[size - 1])
}

test "a pile of one sheet is captioned in the singular" {
  tab = open_tab("/")
  tab.type("Sheets on the pile", "1")
  expect tab.texts(css("#average figcaption"))
    == ["On top: Senator Paperclip", "1 tracing", "The average of 1"]
}
