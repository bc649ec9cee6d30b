// Finds where a conflict doesn't reach a story, but does reach a subject that's near one of the
// story's. That only gets a warning.
import idmap { Id }
import ./desk { Desk }
import ./names { Name }
import ./stories { Story }

// The editor's conflict with `declared` reaches something that's near the story's `subject`.
pub data NearMiss { editor: Name, story: Id<Story>, subject: Name, declared: Name }

// A subject that an editor has declared, and the letters of all that it reaches.
data Reach { declared: Name, letters: Set<Text> }

// One of a story's subjects, and the others that are near it.
data Neighbors { subject: read Name, near: [Name] }

// Gives each editor at most one for each story, in name order. It has their first such conflict,
// and the story's first subject for it. A menu asks about many editors and a handover about many
// stories, so it takes them all at once, and searches the links and subjects no more than it must.
pub fn find(desk: Desk, editors: [Name], ids: [Id<Story>]) -> List<NearMiss> {
  near = find_near(desk, editors, ids)
  var found = List<NearMiss>()
  for editor in editors.sorted() {
    reaches = desk.conflicts_of(editor)
      .map(declared => Reach { declared, letters: desk.links.reach(declared) })
    for id in ids {
      around = neighbors_of(desk.stories.at(id), near)
      for reach in reaches {
        subject = around.first_where(one => reach.has_any(one.near))?.subject else continue
        found.push(NearMiss { editor, story: id, subject, declared: reach.declared })
        break
      }
    }
  }

  found
}

fn neighbors_of(story: Story, near: Map<Name, List<Name>>) -> List<Neighbors> {
  var found = List<Neighbors>()
  for subject in story.subjects {
    if not near[subject].is_empty() { found.push(Neighbors { subject, near: near[subject] }) }
  }

  found
}

fn Reach.has_any(self, subjects: [Name]) -> Bool {
  subjects.any(subject => @letters.has(subject.letters))
}

// Finds what's near each subject of these stories, out of all that the editors' conflicts reach.
// Each spelling on the desk is tried, since they may not agree on where the words end.
fn find_near(desk: Desk, editors: [Name], ids: [Id<Story>]) -> Map<Name, List<Name>> {
  reached = desk.links.reach_of_any(editors.flat_map(editor => desk.conflicts_of(editor)))
  spellings = desk.subjects().filter(subject => reached.has(subject.letters))
  subjects = Set.of(ids.flat_map(id => desk.stories.at(id).subjects))
  Map.of(subjects.keys(), subject => (subject, spellings.filter(one => one.is_near(subject))))
}
