// The commands that are about editors.
part of session

fn Session.join(edit self, operand: Str) -> Text {
  name = @name_from(operand, "Name:", :new_name)
  _ = @desk.add_editor(name)
  subjects = @desk.conflicts_of(name)
  reminder = if subjects.is_empty() { "" } else { " Still barred from: {names.join(subjects)}." }
  "{name} has joined the desk.{reminder}"
}

fn Session.leave(edit self, editor: Id<Editor>) -> Text {
  name = @desk.editors.at(editor).name
  freed = @desk.remove_editor(editor)
  (["{name} has left the desk."] + views.freed(@desk, freed)).join("\n")
}

fn Session.hand_over(edit self, from: Id<Editor>) -> Text {
  // However the command ends, no story moves, and none is left without an editor.
  claim identical(@desk.stories, (old @desk).stories)
  claim every id: Id<Story> {
    if (old @desk).editor_of(id) is not none { @desk.editor_of(id) is not none }
  }

  // A story only changes hands if it was the first editor's, and it goes to the one who was named.
  claim every id: Id<Story> {
    @desk.editor_of(id) == (old @desk).editor_of(id)
      or ((old @desk).editor_of(id) == from
        and last Session.name_from(_, "", "To:") returned typed
        and @desk.editor_of(id) is some(editor)
        and @desk.editors.at(editor).name == typed)
  }

  name = @desk.editors.at(from).name
  if @desk.stories_of(from).is_empty() { return "{name} has no stories." }
  to = @choose_editor("", "To:")
  if to == from { return "{name} already has those stories." }
  handover = @desk.hand_over(from, to)
  misses = near_misses.find(@desk, [@desk.editors.at(to).name], handover.given)
  views.handed_over(@desk, name, handover, misses).join("\n")
}

fn Session.declare_conflicts(edit self, editor: Id<Editor>) -> Text {
  // Each subject that's given is declared for this editor.
  claim if succeeds {
    last Session.ask_subjects returned given and every subject in given {
      @desk.conflicts.has(Conflict { editor: (old @desk).editors.at(editor).name, subject })
    }
  }

  name = @desk.editors.at(editor).name
  subjects = @ask_subjects()
  freed = subjects.flat_map(subject => @desk.declare(Conflict { editor: name, subject }))
  declared = "{name} is barred from: {names.join(@desk.conflicts_of(name))}."
  ([declared] + views.freed(@desk, freed)).join("\n")
}

// Only a whole name will do, since a part of one may be the whole name of someone who's away.
fn Session.choose_editor(edit self, operand: Str, question: Str = "Editor:") -> Id<Editor> {
  typed = @name_from(operand, question, :editor)
  @desk.find_editor(typed) else fail Mistake { message: views.no_such_editor(@desk, typed) }
}

fn Session.pick_editor(
  edit self,
  question: Str,
  editors: [Id<Editor>],
  barred: [Name],
) -> Id<Editor> {
  rows = editors.map(editor => views.editor_row(@desk, editor))
  editors[@dialog.pick(question, rows, barred)]
}
