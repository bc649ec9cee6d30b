// The commands that move a story through its states. Each makes sure that the move can be made
// before it asks anything, and the desk checks again as it makes it.
part of session

fn Session.assign_next(edit self) -> Text {
  waiting = ranking.waiting(@desk)
  if waiting.is_empty() { return "No story is waiting for an editor." }
  @assign(@pick_story("Next story?", waiting))
}

fn Session.assign(edit self, id: Id<Story>) -> Text {
  @desk.stories.at(id).check_unreleased()
  var barred = List<Name>()
  for editor in @desk.editors.values {
    bar = @desk.first_bar(editor.name, id) else continue
    dialog.say(views.barred(bar))
    barred.push(editor.name)
  }

  slug = @desk.stories.at(id).slug
  editors = ranking.editors_for(@desk, id)
  if editors.is_empty() {
    fail Mistake { message: "No editor on the desk can take {slug}." }
  }

  offered = editors.map(editor => @desk.editors.at(editor).name)
  for miss in near_misses.find(@desk, offered, [id]) { dialog.say(views.near_miss(miss)) }
  editor = @pick_editor("Editor for {slug}?", editors, barred)
  @desk.assign(id, editor)
  views.position(@desk, id)
}

fn Session.finish_editing(edit self, id: Id<Story>) -> Text {
  @desk.finish_editing(id)
  views.position(@desk, id)
}

fn Session.write_headline(edit self, id: Id<Story>) -> Text {
  _ = @desk.check_step(id, :headline)
  headline = @ask_text("Headline for {@desk.stories.at(id).slug}:")
  @desk.write_headline(id, headline)
  views.position(@desk, id)
}

fn Session.release(edit self, id: Id<Story>) -> Text {
  @desk.check_release(id, Clock.now())
  slug = @desk.stories.at(id).slug
  dialog.say(@show(id))
  if not @dialog.confirm("Release {slug}?") { return "{slug} was not released." }

  // The clock is read again, since it may have been corrected while the question was open.
  @desk.release(id, Clock.now())
  views.position(@desk, id)
}

fn Session.send_back(edit self, id: Id<Story>) -> Text {
  _ = @desk.stories.at(id).previous_state()
  note = @ask_text("Note on {@desk.stories.at(id).slug}:")
  @desk.send_back(id, note)
  views.position(@desk, id)
}
