// Helpers for reading the page back, and the crowds to expect on it.
import test_tabs { BrowserTab, css }
import ./cast { Cast, Scene, Seat, assembly, faces_of, gather }
import ./crowd { Crowd }
import ./drawing/sketch
import ./face { Face }

// The page opens on the crowds of this seed, with Minister Easel as the subject.
const opening_seed = 1
pub const easel_seat: Seat = 5

// Mayor Doodle is the subject wherever a test wants another.
pub const doodle_seat: Seat = 10

// The people whom the page shows in a scene.
pub fn people_in(scene: Scene, seed: Int = opening_seed, subject: Seat = easel_seat) -> Cast {
  gather(seed, scene, assembly(seed), subject)
}

pub fn faces_in(scene: Scene, seed: Int = opening_seed, subject: Seat = easel_seat) -> Crowd {
  faces_of(people_in(scene, seed: seed, subject: subject))
}

pub fn first_crowd() -> Crowd { faces_in(:assembly) }

pub fn easel() -> Face { first_crowd()[easel_seat] }

// Whether the portrait inside `place` is this face, line for line.
pub fn shows(tab: BrowserTab, place: Str, face: Face) -> Bool {
  for index, layer in sketch.layers(face) {
    if tab.attribute(css("{place} .portrait > path:nth-child({index + 1})"), "d") != layer.path {
      return false
    }
  }

  true
}
