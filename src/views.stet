// The text that's shown for stories, editors and refusals.
import idmap { Id }
import unicode
import ./desk { Desk, Editor, Refusal }
import ./names { Name }
import ./stories { Story }

pub fn editor_list(desk: Desk) -> Text {
  if desk.editors.size() == 0 { return "No editors are on the desk." }
  var rows: List<List<Text>> = [["EDITOR", "STORIES", "CONFLICTS"]]
  for editor in desk.editors.ids().sorted_by(id => desk.editors.at(id).name) {
    name = desk.editors.at(editor).name
    rows.push([
      "{name}",
      names_or_dash(slugs(desk, desk.stories_of(editor))),
      names_or_dash(desk.conflicts_of(name)),
    ])
  }

  unicode.format_table(rows, [])
}

pub fn editor_row(desk: Desk, editor: Id<Editor>) -> List<Text> {
  ["{desk.editors.at(editor).name}", desk.stories_of(editor).size.with_noun("story", "stories")]
}

// Returns a line, to go after a reply, for each story that has just lost its editor.
pub fn freed_lines(desk: Desk, freed: [Id<Story>]) -> Text {
  slugs(desk, freed).map(slug => "\n{slug} needs another editor.").join("")
}

pub fn desk_refusal(refusal: Refusal) -> Text {
  match refusal {
    :slug_taken(slug) => "There's already a story called {slug}."
    :already_joined(name) => "{name} is already on the desk."
    :barred(conflict) => "{conflict.editor} has a conflict with {conflict.subject}."
    :no_editor => "That story needs an editor first."
  }
}

fn slugs(desk: Desk, ids: [Id<Story>]) -> List<Name> {
  ids.map(id => desk.stories.at(id).slug).sorted()
}

fn names_or_dash(list: [Name]) -> Text {
  if list.is_empty() { "-" } else { names.join(list) }
}
