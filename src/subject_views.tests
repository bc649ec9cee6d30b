import ./desk { conflict, story_about }
import ./links { same, under }
import ./names { name }

test "the lost reach is listed as conflicts were declared, with each subject's first spelling" {
  var desk = Desk()
  for (editor, subject) in [("cy", "Nestlé"), ("bo", "purina"), ("al", "food"), ("cy", "Nes-tlé")] {
    _ = desk.declare(conflict(editor, subject))
  }

  _ = desk.add_story(story_about("pets", ["Dog Chow"]))
  _ = desk.link([under("nestlé", "food"), under("purina", "nestle"), same("purina", "dogchow")])
  expect lost_reach(desk, desk.links.without(name("purina"), name("nestle"))) == """
    cy's conflict with nes-tlé would no longer reach: dog-chow, purina.
    al's conflict with food would no longer reach: dog-chow, purina.
    """
}
