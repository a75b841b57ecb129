// Helpers for reading the page back.
import test_tabs { BrowserTab, css }
import ./cast
import ./crowd { Crowd }
import ./drawing/sketch
import ./face { Face }

// The crowd that the page opens on, and Minister Easel's face in it.
pub fn first_crowd() -> Crowd { cast.faces_of(cast.assembly(1)) }

pub fn easel() -> Face { first_crowd()[5] }

// Whether the portrait inside `place` is this face, line for line.
pub fn shows(tab: BrowserTab, place: Str, face: Face) -> Bool {
  for index, layer in sketch.layers(face) {
    if tab.attribute(css("{place} .portrait > path:nth-child({index + 1})"), "d") != layer.path {
      return false
    }
  }

  true
}
