// An older version took private-use characters for letters, and saved them in names. Without them,
// two names may be the same, a name may be empty, and a conflict may reach further.
import idmap { Id }
import system
import ./desk { Bar, Conflict, Desk }
import ./links { Link }
import ./names { Name }
import ./stories { Story }
import ./views

// Returns the desk with its names as they would be typed today. It loses no story and no conflict.
pub fn respell(take older: Desk) -> Desk {
  outdated = every_name(older).filter(name => name.has_private_use())
  if outdated.is_empty() { return older }
  for name in outdated {
    if name.is_only_private_use() { tell("A name with no letters is now {name.respelled()}.") }
  }

  var desk = Desk()
  for editor in older.editors.values {
    name = editor.name.respelled()
    _ = desk.add_editor(name) catch _ { tell("Two editors called {name} are now one.") }
  }

  for conflict in older.conflicts {
    (editor, subject) = (conflict.editor.respelled(), conflict.subject.respelled())
    _ = desk.declare(Conflict { editor, subject })
  }

  add_stories(edit desk, older)
  for id, bar in desk.link(older.links.all.filter_map(respelled_link)) {
    tell_taken_off(desk, id, bar)
  }

  desk
}

fn every_name(desk: Desk) -> List<Name> {
  editors = desk.editors.values.map(editor => editor.name)
  declarers = desk.conflicts.map(conflict => conflict.editor)
  on_stories = desk.stories.values
    .flat_map(story => [some(story.slug), story.edited_by, story.headline_by])
    .filter_map(name => name)
  Set.of(editors + declarers + on_stories + desk.subjects()).keys()
}

fn add_stories(edit desk: Desk, older: Desk) {
  // A slug that needs no respelling stays with its story.
  var taken = Set.of(older.stories.values.map(story => story.slug))
  for older_id in older.stories.ids() {
    story = older.stories.at(older_id)
    slug = if story.slug.has_private_use() { free_slug(story.slug, taken) } else { story.slug }
    taken.add(slug)
    id = desk.add_story(story.respelled(slug))
    had = older.editor_of(older_id) else continue
    editor = desk.find_editor(older.editors.at(had).name.respelled()) else panic("they were added")
    if desk.first_bar(desk.editors.at(editor).name, id) is some(bar) {
      tell_taken_off(desk, id, bar)
    } else {
      desk.assign(id, editor)
    }
  }
}

fn free_slug(older: Name, taken: Set<Name>) -> Name {
  wanted = older.respelled()
  var slug = wanted, number = 1
  while taken.has(slug) {
    number += 1
    slug = names.parse("{wanted} {number}") else panic("it has a digit")
  }

  if slug != wanted { tell("A second story called {wanted} is now {slug}.") }
  slug
}

// Returns none if its two subjects are now the same, so that it has nothing to add.
fn respelled_link(link: Link) -> Link? {
  (subject, other) = (link.subject.respelled(), link.other.respelled())
  if subject.is_like(other) { none } else { Link { subject, relation: link.relation, other } }
}

// Says that an editor has lost a story, to a conflict that an older version missed.
pub fn tell_taken_off(desk: Desk, id: Id<Story>, bar: Bar) {
  tell(views.taken_off(desk, id, bar).join(" "))
}

fn tell(news: Str) { Log.line("copydesk: {system.unquoted_line(news)}") }
