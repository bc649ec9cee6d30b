import ./desk { conflict, story_about }
import ./names { name }
import ./stories { at }

test "waiting stories are ranked by deadline and then slug, whatever their embargoes" {
  var desk = Desk()
  late = desk.add_story(story_about("arts", ["film"], due: 5_000_000))
  tied_second = desk.add_story(story_about("zoo", ["parks"], due: 30))
  tied_first = desk.add_story(story_about("budget", ["taxes"], due: 30, embargo: at(900)))
  early = desk.add_story(story_about("storm", ["weather"], due: -10))
  expect waiting(desk) == [early, tied_first, tied_second, late]

  ann = desk.add_editor(name("ann"))
  desk.assign(early, ann)
  expect waiting(desk) == [tied_first, tied_second, late]
  _ = desk.remove_editor(ann)
  expect waiting(desk).first() == early
}

expect waiting(Desk()).is_empty()

test "any part of a slug finds its story" {
  var desk = Desk()
  city = desk.add_story(story_about("city budget", ["taxes"], due: 20))
  state = desk.add_story(story_about("state budget", ["taxes"], due: 10))
  expect matching(desk, name("UDG")) == [state, city]
  expect matching(desk, name("ty bu")) == [city]
  expect matching(desk, name("storm")).is_empty()
}

test "the least busy editor comes first, and a barred one isn't offered" {
  var desk = Desk()
  ann = desk.add_editor(name("ann"))
  bo = desk.add_editor(name("bo"))
  _ = desk.add_editor(name("cy"))
  _ = desk.declare(conflict("cy", "taxes"))
  desk.assign(desk.add_story(story_about("storm", ["weather"])), ann)
  budget = desk.add_story(story_about("budget", ["taxes"]))
  expect editors_for(desk, budget) == [bo, ann]
}
