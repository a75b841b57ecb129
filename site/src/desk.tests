// Every figure has to be measured in the crowd that's chosen. So these tests read each chapter back
// in all four crowds, with a subject other than the first, and compare it with the plain model.
import test_tabs { BrowserTab, css, open_tab }
import ./cast { Cast }
import ./chapters/guess_steps { guess_features }
import ./crowd { Crowd }
import ./drawing/calipers
import ./drawing/layer_order { LayerName }
import ./drawing/sketch
import ./model
import ./reading { doodle_seat, faces_in, first_crowd, people_in, shows }

with test_tabs

data Lesson { tab: BrowserTab, cast: Cast, crowd: Crowd, face: Face, order: List<Feature> }

fn lesson_in(place: Scene) -> Lesson {
  tab = open_tab("/")
  tab.click("Mayor Doodle")
  tab.type("Compare with", place.label)
  company = people_in(place, subject: doodle_seat)
  members = cast.faces_of(company)
  face = members[doodle_seat]
  Lesson { tab, cast: company, crowd: members, face, order: model.ranking(face, members) }
}

fn Lesson.score(self, feature: Feature) -> F64 { model.score(@face, @crowd, feature) }

fn Lesson.phrases(self, features: [Feature]) -> List<Text> {
  features.map(feature => words.describe(@face, @crowd, feature))
}

// The page rounds a position to a tenth, from a score that's good to a thousandth.
fn is_at(tab: BrowserTab, place: Str, axis: Str, position: F64) -> Bool {
  written = tab.attribute(css(place), axis)?.to_float() else return false
  (written - position).abs() < 0.1
}

fn millimeters(face: Face, feature: Feature) -> Text { (F64(face.of(feature)) / 10.0).to_fixed(1) }

test "the opening and the pile are of the current crowd" {
  set_time_limit(120s)
  Lesson { tab, cast: company, crowd: members, face, .. } = lesson_in(Scene.all[each(0..4)])
  for place, amount in [-200, -100, 0, 120] {
    expect shows(
      tab,
      "#opening figure:nth-child({place + 1})",
      model.stretched(face, members, amount),
    )
  }

  expect shows(tab, "aside", face)
  tab.type("Sheets on the pile", "3")
  expect shows(tab, "#average .result", model.average(members[..3]))
  expect shows(tab, "#average .newest", members[2])
  expect tab.texts(css("#average .newest figcaption")) == ["On top: {company[2].name}"]
}

test "the guess is marked against the current crowd" {
  lesson = lesson_in(Scene.all[each(0..4)])
  Lesson { tab, crowd: members, face, order, .. } = lesson
  center = model.average(members)
  expect shows(tab, "#guess figure.subject", face) and shows(tab, "#guess .average", center)
  expect tab.attribute(css("#guess .tracing"), "d") == sketch.tracing(center)

  for place in [0, 2, 3] { guess_features(tab, [order[place].label]) }
  tab.click("Check my eye")
  expect tab.texts(css("#verdict"))
    == ["What stands out: {words.listed(lesson.phrases(order[..3]))}. You found 2 of the three."]
  expect tab.count(css("#guess .subject .caliper")) == 3
  for feature in order[..3] {
    expect tab.attribute(css("#guess .average [data-feature={feature.name}]"), "d")
      == calipers.path(center, feature)
  }
}

test "a mark stays as it was given in every crowd, while the ranking follows the crowd" {
  set_time_limit(120s)
  home = Scene.all[each(0..4)]
  Lesson { tab, face, order, .. } = lesson_in(home)
  (places, button, found) = each(
    ([0, 1, 2].list(), "Check my eye", some(3)),
    ([1, 15].list(), "Just tell me", some(1)),
    ([15].list(), "Just tell me", some(0)),
    ([], "Just tell me", none),
  )

  guessed = places.map(place => order[place])
  for feature in guessed { guess_features(tab, [feature.label]) }
  tab.click(button)
  for visited in Scene.all[..] + [home] {
    tab.click(css("#scene-{visited.name}"))
    members = faces_in(visited, subject: doodle_seat)
    ranked = model.ranking(face, members)
    phrases = ranked.map(feature => words.describe(face, members, feature))
    opening = if visited == home { "You" } else { "In {home.label}, you" }
    mark = found.map(count => " {opening} found {count} of the three.") else ""
    expect tab.texts(css("#verdict")) == ["What stands out: {words.listed(phrases[..3])}.{mark}"]
    expect tab.texts(css(".ranking .phrase")) == phrases
    expect tab.texts(css(".phrase:has(+ .guessed)"))
      == ranked.filter(it => guessed.has(it)).map(it => words.describe(face, members, it))
  }
}

test "the ranking's order, figures and dots are from the current crowd" {
  lesson = lesson_in(Scene.all[each(0..4)])
  Lesson { tab, crowd: members, face, order, .. } = lesson
  center = model.average(members)
  tab.click("Just tell me")
  expect tab.texts(css(".ranking .phrase")) == lesson.phrases(order)
  expect tab.texts(css(".ranking .score"))
    == order.map(feature => "{lesson.score(feature).abs().to_fixed(1)}×")
  expect tab.texts(css(".ranking .millimeters"))
    == order.map(feature => words.difference(face.of(feature) - center.of(feature)))

  for place, feature in order {
    row = ".ranking li:nth-child({place + 1})"
    first_score = model.score(members[0], members, feature)
    expect is_at(tab, "{row} .subject", "cx", 100.0 + 30.0 * lesson.score(feature))
    expect is_at(tab, "{row} .member:first-child", "cx", 100.0 + 30.0 * first_score)
  }
}

test "the slider stretches from the current crowd's average, and comes back exactly" {
  set_time_limit(120s)
  Lesson { tab, crowd: members, face, .. } = lesson_in(Scene.all[each(0..4)])
  center = model.average(members)
  tab.click("See the measurements, in millimeters")
  tab.click("Trace the average over it")
  expect tab.attribute(css("#stretch .tracing"), "d") == sketch.tracing(center)
  expect shows(tab, ".stops button:nth-child(4)", model.stretched(face, members, 100))
  for amount in [200, -200, -100, 37, 0] {
    tab.type("Exaggeration", "{amount}")
    drawing = model.stretched(face, members, amount)
    expect shows(tab, "#stretch .easel", drawing)
    expect tab.texts(css("#stretch tbody tr > *")) == Feature.all.flat_map(feature => {
      [Text(feature.label)].list() + [center, face, drawing].map(it => millimeters(it, feature))
    })

    stopped = Feature.all.filter(feature => {
      wanted = face.of(feature) + (face.of(feature) - center.of(feature)) * amount / 100
      wanted < feature.least or wanted > feature.most
    })

    expect tab.has_text(css("#stretch"), "any further") == not stopped.is_empty()
    expect stopped.all(feature => tab.has_text(css(".limits"), feature.label.lower_ascii()))
  }

  expect shows(tab, "#stretch .easel", face)
}

test "the map is of the current crowd" {
  lesson = lesson_in(Scene.all[each(0..4)])
  Lesson { tab, crowd: members, face, order, .. } = lesson
  (across, up) = (order[0], order[1])
  expect tab.texts(css(".map text"))[..2] == lesson.phrases(order[..2]).map(it => "{it} →")

  tab.type("Exaggeration", "80")
  scale = 60.0 / max(lesson.score(across).abs(), 2.0)
  for (dot, marked) in [
    (".map circle.subject", face),
    (".map circle.center", model.average(members)),
    (".map .member:first-of-type", members[0]),
    (".map .pen-tip", model.stretched(face, members, 80)),
  ] {
    right = model.score(marked, members, across) * scale.copysign(lesson.score(across))
    above = model.score(marked, members, up) * scale.copysign(lesson.score(up))
    expect is_at(tab, dot, "cx", 100.0 + right) and is_at(tab, dot, "cy", 200.0 - above)
  }
}

test "the witness is shown, and remembers, the current crowd" {
  Lesson { tab, cast: company, crowd: members, face, .. } = lesson_in(Scene.all[each(0..4)])
  tab.type("How hard to push", "150")
  expect shows(tab, "#own-differences .evidence", model.stretched(face, members, 150))
  expect shows(
    tab,
    "#own-differences .others > :first-child",
    model.stretched(members[doodle_seat + 1], members, 150),
  )

  drawing = caricature.with_stock_nose(face, 150)
  best = company.sorted_by(person => -model.likeness(drawing, person.face, members))[0]
  percent = (100.0 * model.likeness(drawing, best.face, members)).to_fixed(0)
  expect tab.texts(css("#stock-nose .answer")) == ["“That's {best.name}.”"]
  expect tab.texts(css("#stock-nose .percent"))[0] == "{percent}%"
  expect shows(tab, "#stock-nose li:first-child", best.face)
}

test "the three features, the note and its download are from the current crowd" {
  set_time_limit(120s)
  place = Scene.all[each(0..4)]
  lesson = lesson_in(place)
  Lesson { tab, crowd: members, face, order, .. } = lesson
  expect tab.has_text(css("#closing ol"), "Today that's {place.label}.")
  expect shows(tab, "#strokes .all", model.stretched(face, members, 120))
  for (button, chosen) in [("The bottom three", order[13..]), ("The top three", order[..3])] {
    tab.click(button)
    drawing = model.stretched(face, members, 120, chosen: chosen)
    expect shows(tab, "#strokes .some", drawing) and shows(tab, "#closing", drawing)
    expect tab.has_text(css("#strokes .verdict"), words.listed(lesson.phrases(chosen)))
    expect tab.texts(css("#strokes .verdict b")) == ["{model.share(face, members, chosen)}%"]
    expect tab.has_text(css("#closing ol"), "Here: {words.listed(lesson.phrases(order[..3]))}.")
    tab.hover(css("#strokes button", text: chosen[0].label))
    expect tab.attribute(css("#strokes .caliper"), "d") == calipers.path(drawing, chosen[0])

    tab.click("Download the sketch")
    picture = tab.downloads().last()?.text() else panic("nothing was downloaded")
    expect sketch.layers(drawing).all(layer => picture.contains(layer.path))
  }
}

test "each card keeps to its own crowd, whichever is current" {
  Lesson { tab, face, .. } = lesson_in(Scene.all[each(0..4)])
  for place in Scene.all {
    members = faces_in(place, subject: doodle_seat)
    top = model.ranking(face, members)
    expect shows(tab, "#scene-{place.name}", model.stretched(face, members, 120))
    expect tab.texts(css("#scene-{place.name} .phrase"))
      == [0, 1, 2].map(i => "{i + 1}. {words.describe(face, members, top[i])}")
  }
}

test "the Assembly's top feature is followed into the current crowd" {
  Lesson { tab, face, order, .. } = lesson_in(Scene.all[each(1..4)])
  top = model.ranking(face, first_crowd())[0]
  place = order.find(top) else panic("unranked")
  expect tab.has_text(
    css("#scene .verdict"),
    if place == 0 {
      "{top.label} still comes first."
    } else {
      "{top.label} drops from first place to number {place + 1} of 16."
    },
  )
}

// A portrait's eyes and brows are enough to tell faces apart.
fn eyes_in(tab: BrowserTab, place: Str) -> Text {
  number = Int(LayerName.eyes_and_brows) + 1
  tab.attribute(css("{place} .portrait > path:nth-child({number})"), "d")
    else panic("there's no face")
}

// The new seed is a secret of the page's, so this compares one chapter with another.
test "inventing a crowd replaces every scene, in every chapter" {
  place = Scene.all[each(0..4)]
  tab = lesson_in(place).tab
  before = eyes_in(tab, ".company > :first-child")
  tab.click("Invent a new crowd")
  expect eyes_in(tab, ".company > :first-child") != before
  expect eyes_in(tab, ".company .subject") == eyes_in(tab, "#crowd [aria-pressed=true]")
  expect eyes_in(tab, "#scene-{place.name}") == eyes_in(tab, "#opening .star")
  expect eyes_in(tab, "#average .result") == eyes_in(tab, "#guess .average")
}
