import test_tabs { css, open_tab }
import ../caricature { exaggerate }
import ../crowd { average_of }
import ../drawing/sketch
import ../reading { easel, first_crowd, shows }
import ./guess_steps { guess_features }

with test_tabs

test "the note and its download have the reader's own sketch" {
  tab = open_tab("/")
  guess_features(tab, ["Chin length"])
  tab.click("My guess from earlier")
  drawn = exaggerate(easel(), average_of(first_crowd()), 120, chosen: [:chin_length])
  expect shows(tab, "#closing", drawn)
  expect tab.has_text(css("#closing ol"), "Here: long hair, narrow face and wide mouth.")

  tab.click("Download the sketch")
  [file] = tab.downloads() else panic("there should be one download")
  picture = file.text()
  expect file.name == "minister-easel.svg" and picture.starts_with("<svg xmlns=")
  paths = sketch.layers(drawn).map(layer => "<path d='{layer.path}' fill='{layer.paint.color}'/>")
  expect picture.contains(paths.join("")) and picture.contains(sketch.view_box(drawn))
}
