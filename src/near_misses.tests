import ./desk { conflict, story_about }
import ./links { under }
import ./names { name }
import ./views

fn warnings(desk: Desk, id: Id<Story>, editors: [Name]) -> List<Text> {
  find(desk, editors, [id]).map(miss => views.near_miss(miss))
}

test "a warning has the editor's own name, their first near conflict and its first subject" {
  var desk = Desk()
  editors = ["zoe", "jose", "al"].map(editor => name(editor))
  for subject in ["parks", "steel", "board"] { _ = desk.declare(conflict("José", subject)) }
  _ = desk.declare(conflict("zoe", "Steel Board Vote"))
  id = desk.add_story(story_about("mills", ["Steel Board", "US Steel"]))
  other = desk.add_story(story_about("vote", ["School Board", "Steel Tariffs", "US Steel"]))
  expect warnings(desk, id, editors) == [
    "jose may have a conflict with steel-board, having declared steel.",
    "zoe may have a conflict with steel-board, having declared steel-board-vote.",
  ]
  expect warnings(desk, other, editors)
    == ["jose may have a conflict with steel-tariffs, having declared steel."]
}

test "a reached subject is near by any of its spellings, and a broader one isn't reached" {
  var desk = Desk()
  ann = name("ann")
  _ = desk.declare(conflict("ann", "schoolboard"))
  vote = desk.add_story(story_about("vote", ["county", "school"]))
  expect warnings(desk, vote, [ann]).is_empty()
  _ = desk.link([under("School Board", "County Hall")])
  expect warnings(desk, vote, [ann])
    == ["ann may have a conflict with school, having declared schoolboard."]
}
