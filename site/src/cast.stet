// Invents the crowds. Every feature of every face is a separate roll of the dice, so features never
// come in the bundles that would make a type, and there's nothing here to copy a real face from.
import random
import ./crowd { Crowd, crowd_size, rank, top_three }
import ./face { Face, Feature, Person }

pub type Seat = Int where 0 <= it < crowd_size
pub type Cast = List<Person> where it.size == crowd_size

// A crowd shares one title, except that the Assembly's members each have one of `assembly_titles`.
pub table Scene    | label: Str              | title: Str?  | description: Str {
  assembly         | "the Assembly"          | none         | "A bit of everything."
  campaign_team    | "the campaign team"     | "Delegate"   | "All grins and hairspray."
  budget_committee | "the budget committee"  | "Auditor"    | "Nobody here has smiled since spring."
  lookalikes       | "the lookalike contest" | "Contestant" | "They've all copied your subject's top three."
}

// How far a scene's faces lean from the usual, in tenths of a millimeter.
table habit(scene: Scene, feature: Feature) -> Int {
  :campaign_team    | :smile       => 85
  :campaign_team    | :hair_height => 140
  :campaign_team    | :brow_height => 50
  :budget_committee | :smile       => -85
  :budget_committee | :brow_slant  => -65
  :budget_committee | :hair_height => -70
  _                 | _            => 0
}

// A habit may be a mood or a hairdresser, but never a build of face.
claim every scene: Scene {
  every feature: Feature {
    habit(scene, feature) == 0 or feature is :smile | :brow_slant | :brow_height | :hair_height
  }
}

const assembly_titles: List<Text> = ["Mayor", "Senator", "Judge", "Minister", "Governor", "Speaker"]

// They're named for things on a drawing desk, so that no name suggests a person or a people.
const surnames: List<Text> = [
  "Inkwell", "Blotter", "Foolscap", "Thumbtack", "Paperclip", "Gouache", "Smudge", "Doodle",
  "Stapler", "Crayon", "Easel", "Eraser", "Gluepot", "Stencil", "Notepad", "Nib",
  "Sharpener", "Protractor", "Clipboard", "Lightbox", "Pastel", "Charcoal", "Gridline", "Scribble",
]

pub fn faces_of(cast: Cast) -> Crowd {
  claim result.size == cast.size
  claim every seat, person in cast { result[seat] == person.face }

  cast.map(person => person.face)
}

// The dice reach 2.6 scatters to either side, to the nearest tenth of a millimeter. That leaves no
// slack, so a crowd that leaned even slightly could roll a face outside this.
spec fn is_rolled_around(center: Int, value: Int, feature: Feature) -> Bool {
  10 * (value - center).abs() <= 26 * feature.scatter + 5
}

pub fn assembly(seed: Int) -> Cast {
  claim every person in result {
    every feature: Feature {
      is_rolled_around(feature.usual, person.face.of(feature), feature)
    }
  }

  invent(seed, :assembly, Face.usual())
}

// The crowd in a scene. Whoever has `seat` in the Assembly has it here too, with the same face.
pub fn gather(seed: Int, scene: Scene, members: Cast, seat: Seat) -> Cast {
  claim result[seat] == members[seat]
  claim if scene == :assembly { result == members }

  // A crowd at work may share a mood or a hairdresser, but never a build of face.
  claim if scene is :campaign_team | :budget_committee {
    every other, person in result {
      every feature: Feature {
        other == seat
          or feature is :smile | :brow_slant | :brow_height | :hair_height
          or is_rolled_around(feature.usual, person.face.of(feature), feature)
      }
    }
  }

  // Lookalikes share the subject's top three features, and nothing else.
  spec subject = members[seat].face
  spec copied = rank(subject, faces_of(members))[..3]
  claim if scene == :lookalikes {
    every other, person in result {
      every feature: Feature {
        center = if copied.has(feature) { subject.of(feature) } else { feature.usual }
        other == seat or is_rolled_around(center, person.face.of(feature), feature)
      }
    }
  }

  if scene == :assembly { return members }
  face = members[seat].face
  mimicked = if scene == :lookalikes { top_three(face, faces_of(members)) } else { [] }
  var cast = invent(seed, scene, typical_face(scene, face, mimicked))
  cast[seat] = members[seat]
  cast
}

fn typical_face(scene: Scene, subject: Face, copied: [Feature]) -> Face {
  claim every feature: Feature {
    result.of(feature)
      == if copied.has(feature) {
        Int(subject.of(feature))
      } else {
        feature.usual + habit(scene, feature)
      }
  }

  var typical = Face.usual()
  for feature in Feature.all {
    own = Int(subject.of(feature))
    typical.set(
      feature,
      if copied.has(feature) { own } else { feature.usual + habit(scene, feature) },
    )
  }

  typical
}

fn invent(seed: Int, scene: Scene, typical: Face) -> Cast {
  claim every person in result {
    every feature: Feature {
      is_rolled_around(typical.of(feature), person.face.of(feature), feature)
    }
  }

  var names = surnames, name_dice = random.new(seed)
  name_dice.shuffle(edit names)

  var dice = random.stream(seed, 1 + Int(scene))
  List.filled_by(crowd_size, seat => {
    title = scene.title else dice.choice(assembly_titles) else panic("there are titles")
    Person { name: "{title} {names[seat]}", face: invent_face(edit dice, typical) }
  })
}

fn invent_face(edit dice: random.Rng, typical: Face) -> Face {
  claim every feature: Feature {
    is_rolled_around(typical.of(feature), result.of(feature), feature)
  }

  var invented = typical
  for feature in Feature.all {
    invented.set(feature, typical.of(feature) + roll(edit dice, feature))
  }

  invented
}

const wildest_roll_percent = 260

fn roll(edit dice: random.Rng, feature: Feature) -> Int {
  claim is_rolled_around(0, result, feature)

  // The bell curve's far tails are cut off, to leave room for exaggeration.
  reach = (wildest_roll_percent * feature.scatter + 50) / 100
  (dice.normal() * F64(feature.scatter)).round().to_int_clamped(-reach, reach)
}
