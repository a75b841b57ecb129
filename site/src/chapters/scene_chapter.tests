import test_tabs { css, open_tab }
import ../caricature { exaggerate }
import ../cast { Scene }
import ../crowd { average_of, rank }
import ../reading { easel, faces_in, shows }

with test_tabs

test "each card caricatures the same face against its own crowd" {
  tab = open_tab("/")
  for scene in Scene.all {
    average = average_of(faces_in(scene))
    expect shows(tab, "#scene-{scene.name}", exaggerate(easel(), average, 120))
  }

  expect tab.texts(css("#scene-assembly .phrase"))
    == ["1. long hair", "2. narrow face", "3. wide mouth"]
  expect tab.has_text(css("#scene-budget_committee"), "happier look")
  expect not tab.has_text(css("#scene-lookalikes"), "long hair")
}

test "another crowd changes the average and the ranking, and leaves the subject alone" {
  tab = open_tab("/")
  tab.click("Just tell me")
  tab.click(css("#scene-lookalikes"))
  contest = faces_in(:lookalikes)
  expect tab.value("Compare with") == "lookalikes"
  expect shows(tab, "#average .result", average_of(contest))
  expect shows(tab, ".company > :first-child", contest[0])
  expect shows(tab, ".company .subject", easel()) and shows(tab, "#stretch .easel", easel())

  place = rank(easel(), contest).find(:hair_length) else panic("unranked")
  expect place > 10 and tab.texts(css(".ranking .phrase"))[place] == "ordinary hair length"
  expect tab.has_text(
    css("#scene .verdict"),
    "Hair length drops from first place to number {place + 1} of 16",
  )
}

test "the verdict describes the crowd, and says where the Assembly's first feature stands" {
  tab = open_tab("/")
  expect tab.texts(css("#scene .verdict"))
    == ["A bit of everything. First on the list here: long hair."]
  tab.click(css("#scene-budget_committee"))
  expect tab.texts(css("#scene .verdict")) == [
    "Nobody here has smiled since spring. Hair length drops from first place to number 2 of 16.",
  ]
}

test "the bar changes the crowd from anywhere" {
  tab = open_tab("/")
  tab.type("Compare with", "the campaign team")
  expect tab.texts(css("#scene [aria-pressed=true] b")) == ["In the campaign team"]
}
