import ./desk { conflict, story_about }
import ./links { same, under }
import ./names { name }

test "the lost reach is listed as conflicts were declared, with each subject's first spelling" {
  var desk = Desk()
  for (editor, subject) in [("cy", "Nestlé"), ("bo", "purina"), ("al", "food"), ("cy", "Nes-tlé")] {
    _ = desk.declare(conflict(editor, subject))
  }

  _ = desk.add_story(story_about("pets", ["Dog Chow"]))
  _ = desk.link([under("nestlé", "food"), under("purina", "nestle"), same("purina", "dogchow")])
  expect lost_reach(desk, desk.links.without(name("purina"), name("nestle"))) == [
    "cy's conflict with nes-tlé would no longer reach: dog-chow, purina.",
    "al's conflict with food would no longer reach: dog-chow, purina.",
  ]
}

test "the list counts an unreleased story once, and names just the editors on the desk" {
  var desk = Desk()
  bo = desk.add_editor(name("bo"))
  for editor in ["José", "Jose"] { _ = desk.add_editor(name(editor)) }
  for editor in ["José", "away"] { _ = desk.declare(conflict(editor, "US Steel")) }
  _ = desk.add_story(story_about("mills", ["USSteel", "U.S. Steel"]))
  out = desk.add_story(story_about("tariffs", ["US Steel", "trade"]))
  desk.assign(out, bo)
  desk.finish_editing(out)
  desk.write_headline(out, "Big news")
  desk.release(out, Moment.epoch())
  _ = desk.link([same("X", "ussteel"), same("ussteel", "USX")])
  expect subject_list(desk).trim_end() == """
    SUBJECT   STORIES  BARS        LINKS
    trade     0        -           -
    us-steel  1        jose, josé  same as usx, x
    usx       0        jose, josé  same as us-steel
    x         0        jose, josé  same as us-steel
    """
}
