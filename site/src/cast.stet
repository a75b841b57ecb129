// Invents the crowds. Every feature of every face is a separate roll of the dice, so features never
// come in the bundles that would make a type, and there's nothing here to copy a real face from.
import random
import ./crowd { Crowd, crowd_size, rank }
import ./face { Face, Feature, Person }

pub type Seat = Int where 0 <= it < crowd_size
pub type Cast = List<Person> where it.size == crowd_size

pub table Scene    | label: Str              | title: Str   | description: Str {
  assembly         | "the Assembly"          | "Member"     | "A bit of everything."
  campaign_team    | "the campaign team"     | "Delegate"   | "All grins and hairspray."
  budget_committee | "the budget committee"  | "Auditor"    | "Nobody here has smiled since spring."
  lookalikes       | "the lookalike contest" | "Contestant" | "They've all copied your subject's top three."
}

// How far a scene's faces lean from the usual, in tenths of a millimeter.
table habit(scene: Scene, feature: Feature) -> Int {
  :campaign_team    | :smile       => 85
  :campaign_team    | :hair_height => 140
  :campaign_team    | :brow_height => 50
  :budget_committee | :smile       => -85
  :budget_committee | :brow_slant  => -65
  :budget_committee | :hair_height => -70
  _                 | _            => 0
}

// A crowd may share a mood or a hairdresser, but never a build of face.
claim every scene: Scene {
  every feature: Feature {
    habit(scene, feature) == 0 or feature is :smile | :brow_slant | :brow_height | :hair_height
  }
}

const titles: List<Text> = ["Mayor", "Senator", "Judge", "Minister", "Governor", "Speaker"]

// They're named for things on a drawing desk, so that no name suggests a person or a people.
const surnames: List<Text> = [
  "Inkwell", "Blotter", "Foolscap", "Thumbtack", "Paperclip", "Gouache", "Smudge", "Doodle",
  "Stapler", "Crayon", "Easel", "Eraser", "Gluepot", "Stencil", "Notepad", "Nib",
  "Sharpener", "Protractor", "Clipboard", "Lightbox", "Pastel", "Charcoal", "Gridline", "Scribble",
]

pub fn faces_of(cast: Cast) -> Crowd { cast.map(person => person.face) }

pub fn assembly(seed: Int) -> Cast { invent(seed, :assembly, Face.usual()) }

// The crowd in a scene. Whoever has `seat` in the Assembly has it here too, with the same face.
pub fn gather(seed: Int, scene: Scene, members: Cast, seat: Seat) -> Cast {
  claim result[seat] == members[seat]

  if scene == :assembly { return members }
  var cast = invent(seed, scene, typical_face(scene, members, seat))
  cast[seat] = members[seat]
  cast
}

fn typical_face(scene: Scene, members: Cast, seat: Seat) -> Face {
  var typical = Face.usual()
  for feature in Feature.all { typical.set(feature, feature.usual + habit(scene, feature)) }
  if scene == :lookalikes {
    subject = members[seat].face
    for feature in rank(subject, faces_of(members))[..3] {
      typical.set(feature, subject.of(feature))
    }
  }

  typical
}

fn invent(seed: Int, scene: Scene, typical: Face) -> Cast {
  var names = surnames, name_dice = random.new(seed)
  name_dice.shuffle(edit names)

  var dice = random.stream(seed, 1 + Int(scene))
  List.filled_by(crowd_size, seat => {
    title = if scene == :assembly { dice.choice(titles) else scene.title } else { scene.title }
    Person { name: "{title} {names[seat]}", face: invent_face(edit dice, typical) }
  })
}

// The bell curve's far tails are cut off, to leave room for exaggeration.
const wildest_roll = 2.6

fn invent_face(edit dice: random.Rng, typical: Face) -> Face {
  var invented = typical
  for feature in Feature.all {
    roll = dice.normal().clamp(-wildest_roll, wildest_roll)
    invented.set(
      feature,
      typical.of(feature) + (roll * F64(feature.scatter)).round().to_int_clamped(),
    )
  }

  invented
}
