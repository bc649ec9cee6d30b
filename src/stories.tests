import ./names { name }

pub fn at(minute: Int) -> Moment { Moment.epoch() + 1m * minute }

fn story_in(state: State, embargo: Moment? = none) -> Story {
  var story = Story(name("budget"), "AP", [name("taxes")], at(60), embargo)
  if Int(state) >= 1 { story.start_editing() }
  if Int(state) >= 2 { story.finish_editing(name("ann")) }
  if Int(state) >= 3 { story.write_headline("Taxes rise", name("bo")) }
  if Int(state) >= 4 { story.release(at(50)) }
  story
}

test "a story goes through every state in order" {
  state = each(State.all)
  expect story_in(state).state == state
}

test "a step can't be skipped or repeated" {
  state = each(State.all)
  var story = story_in(state)
  if state is not :filed { expect story.start_editing() fails :wrong_state(_) }
  if state is not :editing {
    expect story.finish_editing(name("cy")) fails :wrong_state(_)
  }

  if state is not :headline {
    expect story.write_headline("Again", name("cy")) fails :wrong_state(_)
  }

  if state is not :ready { expect story.release(at(50)) fails :wrong_state(_) }
  expect story == story_in(state)
}

test "an embargo holds until the moment that it lifts" {
  var story = story_in(:ready, embargo: at(30))
  expect story.release(at(30) - 1ms) fails Refusal.embargoed(at(30))
  story.release(at(30))
  expect story.released_at == at(30)
}

test "a send-back returns a story one step, and keeps the note" {
  var story = story_in(:ready)
  for note in ["too long", "check the sum", "needs a source"] { story.send_back(note) }
  expect story.send_backs == [
    SendBack { returned_to: :headline, note: "too long" },
    SendBack { returned_to: :editing, note: "check the sum" },
    SendBack { returned_to: :filed, note: "needs a source" },
  ]
}

test "a story can't be sent back from either end" {
  var story = story_in(each(State.filed, State.released))
  expect story.send_back("no") fails :wrong_state(_)
}
