// The stories, the editors, and who has which story. Every change goes through a method here.
import idmap { Groups, Id, IdMap }
import ./names { Name }
import ./stories { Story }

pub data Editor { name: Name }

// A conflict is kept by the editor's name and not their id, so that it's still there when someone
// leaves the desk and joins again.
pub data Conflict { editor: Name, subject: Name }

pub type Desk {
  pub readonly stories: IdMap<Story> = IdMap.new(),
  pub readonly editors: IdMap<Editor> = IdMap.new(),
  pub readonly conflicts: List<Conflict> = [],
  // Groups gives a story at most one editor.
  assignments: Groups<Editor, Story> = Groups.new(),
}
  // Every assignment finds its story, and an editor who is on the desk.
  claim @assignments.joins(@editors, @stories)
  // No editor has a story on a subject that they have declared a conflict with.
  claim every id: Id<Story> {
    if @assignments.owner_of(id) is some(editor) {
      is_impartial(@editors.at(editor), @stories.at(id), @conflicts)
    }
  }
  // A conflict is never forgotten.
  claim every method {
    every conflict in old @conflicts { @conflicts.has(conflict) }
  }

spec fn is_impartial(editor: Editor, story: Story, conflicts: [Conflict]) -> Bool {
  every conflict in conflicts {
    conflict.editor != editor.name or not story.subjects.has(conflict.subject)
  }
}

// Why the desk refuses a change.
pub type Refusal = slug_taken(Name) | already_joined(Name) | barred(Conflict)

pub fn Desk.new() -> Desk { Desk {} }

pub fn Desk.find_story(self, slug: Name) -> Id<Story>? {
  @stories.id_at(try @stories.values.find_where(story => story.slug == slug))
}

pub fn Desk.find_editor(self, name: Name) -> Id<Editor>? {
  @editors.id_at(try @editors.values.find_where(editor => editor.name == name))
}

pub fn Desk.editor_of(self, id: Id<Story>) -> Id<Editor>? { @assignments.owner_of(id) }

pub fn Desk.stories_of(self, editor: Id<Editor>) -> [Id<Story>] { @assignments.members_of(editor) }

// Returns a conflict that bars this editor from this story, if there is one.
pub fn Desk.conflict_between(self, editor: Id<Editor>, id: Id<Story>) -> Conflict? {
  name = @editors.at(editor).name
  subjects = @stories.at(id).subjects
  try @conflicts.first_where(conflict => conflict.editor == name and subjects.has(conflict.subject))
}

pub fn Desk.add_story(edit self, take story: Story) -> Id<Story> {
  if @find_story(story.slug) is not none { fail Refusal.slug_taken(story.slug) }
  @stories.add(story)
}

pub fn Desk.add_editor(edit self, name: Name) -> Id<Editor> {
  if @find_editor(name) is not none { fail Refusal.already_joined(name) }
  @editors.add(Editor { name })
}

// Returns the stories that the editor had. Each keeps its state, and needs another editor.
pub fn Desk.remove_editor(edit self, editor: Id<Editor>) -> List<Id<Story>> {
  freed = @assignments.remove_owner(editor)
  _ = @editors.remove(editor)
  freed
}

// Takes the editor off their stories on this subject, and returns those. Each keeps its state.
pub fn Desk.declare(edit self, conflict: Conflict) -> List<Id<Story>> {
  freed = @stories.ids().filter(id => {
    @editor_of(id) is some(editor)
      and @editors.at(editor).name == conflict.editor
      and @stories.at(id).subjects.has(conflict.subject)
  })

  for done, id in freed {
    invariant every other: Id<Story> {
      @assignments.owner_of(other)
        == if freed[..done].has(other) { none } else { (old @assignments).owner_of(other) }
    }

    _ = @assignments.remove_member(id)
  }

  @conflicts.push_unique(conflict)
  freed
}

// Gives the story to this editor, in place of any that it had. That starts a filed story's editing.
pub fn Desk.assign(edit self, id: Id<Story>, editor: Id<Editor>) {
  require @stories.has(id), @editors.has(editor)

  // Only a conflict or a release stops an assignment.
  claim succeeds
    == ((old @stories).at(id).state is not :released
      and is_impartial((old @editors).at(editor), (old @stories).at(id), old @conflicts))
  claim if succeeds { @editor_of(id) == editor } else { identical(self, old self) }

  @stories.at(id).check_unreleased()
  if @conflict_between(editor, id) is some(conflict) { fail Refusal.barred(conflict) }
  if @stories.at(id).state is :filed { @stories.at(id).start_editing() }
  @assignments.put(editor, id)
}
