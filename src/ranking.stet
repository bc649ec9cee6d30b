// The orders that stories and editors are shown in. A menu has the likeliest choice first.
import idmap { Id }
import ./desk { Desk, Editor, is_impartial }
import ./names { Name }
import ./stories { Story }

// Returns every story, earliest deadline first. Stories with the same deadline are in slug order.
pub fn by_deadline(desk: Desk) -> List<Id<Story>> {
  desk.stories.ids().sorted_by(id => (desk.stories.at(id).deadline, desk.stories.at(id).slug))
}

pub fn by_slug(desk: Desk, ids: [Id<Story>]) -> List<Id<Story>> {
  ids.sorted_by(id => desk.stories.at(id).slug)
}

// Returns the stories that need an editor. An embargo holds the release, and not the editing.
pub fn waiting(desk: Desk) -> List<Id<Story>> {
  claim every id: Id<Story> {
    result.has(id)
      == (desk.stories.get(id) is some(story)
        and story.state is not :released
        and desk.editor_of(id) is none)
  }

  claim every i in 1..result.size {
    desk.stories.at(result[i - 1]).deadline <= desk.stories.at(result[i]).deadline
  }

  by_deadline(desk).filter(id => {
    desk.stories.at(id).state is not :released and desk.editor_of(id) is none
  })
}

// Returns the stories whose slugs have this part in them, earliest deadline first.
pub fn matching(desk: Desk, part: Name) -> List<Id<Story>> {
  by_deadline(desk).filter(id => desk.stories.at(id).slug.spelling.contains(part.spelling))
}

// Returns the editors who have no conflict with the story, those with the fewest stories first.
pub fn editors_for(desk: Desk, story: Id<Story>) -> List<Id<Editor>> {
  require desk.stories.has(story)

  claim every id: Id<Editor> {
    result.has(id)
      == (desk.editors.get(id) is some(editor)
        and is_impartial(editor, desk.stories.at(story), desk.conflicts, desk.links))
  }

  desk.editors.ids()
    .filter(editor => desk.first_bar(desk.editors.at(editor).name, story) is none)
    .sorted_by(editor => (desk.stories_of(editor).size, desk.editors.at(editor).name))
}
