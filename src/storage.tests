import ./desk { conflict, story_about }
import ./names { name }
import ./stories { at }

fn busy_desk() -> Desk {
  var desk = Desk()
  ann = desk.add_editor(name("ann"))
  _ = desk.add_editor(name("bo"))
  _ = desk.declare(conflict("bo", "taxes"))
  budget = desk.add_story(story_about("budget", ["taxes"], embargo: at(30)))
  storm = desk.add_story(story_about("storm", ["weather"], embargo: at(10)))
  for id in [budget, storm] {
    desk.assign(id, ann)
    desk.finish_editing(id)
    desk.write_headline(id, "Big \"news\"")
  }

  desk.send_back(budget, "too long")
  desk.release(storm, at(20))
  desk
}

test "a desk reads back as it was saved" {
  loaded = decode(encode(busy_desk()))
  expect loaded.stories.values == busy_desk().stories.values
  expect loaded.conflicts == busy_desk().conflicts
  expect views.editor_list(loaded) == views.editor_list(busy_desk())
}

test "a file that breaks a rule is refused" {
  (from, to) = each(
    (`"editor": "ann"`, `"editor": "bo"`),        // He has a conflict.
    (`"editor": "ann"`, `"editor": "cy"`),        // She isn't on the desk.
    (`"state": "headline"`, `"state": "filed"`),  // It has an editor.
    (`"slug": "storm"`, `"slug": "Budget"`),      // That slug is taken.
    ("T00:20", "T00:09"),                         // It was released under embargo.
    (`"embargo"`, `"embrago"`),
  )
  saved = encode(busy_desk())
  expect saved.contains(from)
  expect decode(saved.replace(from, to)) fails _
}
