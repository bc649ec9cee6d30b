// Turns a saved file back into a desk. It's rebuilt by the desk's own methods, so all its rules are
// checked again.
//
// What an older version could have saved is forgiven:
// - It has no links, or no record of who edited a story or wrote its headline.
// - A story's editor has a conflict with it that's only punctuated or accented differently, which
//   that version missed. The editor is taken off the story.
// - A name has private-use characters, which that version took for letters. They're dropped. Two
//   editors may then become one, a slug may need a number, a name may have to be spelled by its
//   code, a link may be dropped, and a conflict may reach further and take an editor off a story.
//
// Anything else is damage, and the desk doesn't open:
// - The file isn't a SavedDesk in JSON, or a story or a link breaks its own rules.
// - Two editors have the same name, or two stories the same slug.
// - A story has an editor who isn't on the desk, or has one though it's only filed.
// - A released story has an editor, unless a missed conflict takes them off it.
// - A story's editor has a conflict that's spelled just as the story and the editor are, or one
//   that reaches it by the saved links.
part of storage

data BadAssignment {}

// Writes a line to standard error for each editor who's taken off a story, and for each name that
// clashes or has no letters left.
fn load(contents: [u8]) -> Desk uses Log {
  respell(decode(contents)) catch e {
    why = match e {
      json.Error(problem) => "{problem}"
      Refusal(refusal) => views.desk_refusal(refusal)
      stories.Refusal(_) | BadAssignment(_) => "a story has an editor that it can't have"
    }

    fail error.other("desk.json is damaged: {system.unquoted_line(why)}")
  }
}

// Returns the desk with its names as they were saved, since damage is judged by those.
fn decode(contents: [u8]) -> Desk uses Log {
  saved = json.decode_saved<SavedDesk>(contents)
  var desk = Desk()
  for name in saved.editors { _ = desk.add_editor(name) }
  for conflict in saved.conflicts { _ = desk.declare(conflict) }
  for entry in saved.stories {
    id = desk.add_story(entry.story)
    name = entry.editor else continue
    editor = desk.find_editor(name) else fail BadAssignment {}
    check_assignment(desk, id, name)
    assign_unless_barred(edit desk, id, editor)
  }

  // The links come last, so that each conflict's reach is found once and not for every story.
  if desk.link(saved.links).values().first() is some(bar) { fail Refusal.barred(bar) }
  desk
}

// Fails if the story is only filed, or if even an older version would have seen the conflict.
fn check_assignment(desk: Desk, id: Id<Story>, editor: Name) {
  story = desk.stories.at(id)
  if story.state is :filed { fail BadAssignment {} }
  is_exact = story.subjects.any(subject => desk.conflicts.has(Conflict { editor, subject }))
  if is_exact and desk.first_bar(editor, id) is some(bar) {
    story.check_unreleased()
    fail Refusal.barred(bar)
  }
}

// A conflict that an older version missed is treated as any other that turns up late.
fn assign_unless_barred(edit desk: Desk, id: Id<Story>, editor: Id<Editor>) {
  match desk.first_bar(desk.editors.at(editor).name, id) {
    some(bar) => tell_taken_off(desk, id, bar)
    none => desk.assign(id, editor)
  }
}

fn tell_taken_off(desk: Desk, id: Id<Story>, bar: Bar) {
  tell(views.taken_off(desk, id, bar).join(" "))
}

fn tell(news: Str) uses Log { Log.line("copydesk: {system.unquoted_line(news)}") }

// Returns the desk with its names as they would be typed today. It loses no story and no conflict.
fn respell(take older: Desk) -> Desk uses Log {
  outdated = every_name(older).filter(has_private_use)
  if outdated.is_empty() { return older }
  for name in outdated {
    if is_only_private_use(name) { tell("A name with no letters is now {respelled(name)}.") }
  }

  var desk = Desk()
  for editor in older.editors.values {
    name = respelled(editor.name)
    _ = desk.add_editor(name) catch _ { tell("Two editors called {name} are now one.") }
  }

  for conflict in older.conflicts {
    (editor, subject) = (respelled(conflict.editor), respelled(conflict.subject))
    _ = desk.declare(Conflict { editor, subject })
  }

  add_respelled_stories(edit desk, older)
  for id, bar in desk.link(older.links.all.filter_map(respelled_link)) {
    tell_taken_off(desk, id, bar)
  }

  desk
}

fn every_name(desk: Desk) -> List<Name> {
  editors = desk.editors.values.map(editor => editor.name)
  declarers = desk.conflicts.map(conflict => conflict.editor)
  on_stories = desk.stories.values
    .flat_map(story => [some(story.slug), story.edited_by, story.headline_by])
    .filter_map(name => name)
  Set.of(editors + declarers + on_stories + desk.subjects()).keys()
}

fn add_respelled_stories(edit desk: Desk, older: Desk) {
  // A slug that needs no respelling stays with its story.
  var taken = Set.of(older.stories.values.map(story => story.slug))
  for older_id in older.stories.ids() {
    story = older.stories.at(older_id)
    slug = if has_private_use(story.slug) { free_slug(story.slug, taken) } else { story.slug }
    taken.add(slug)
    id = desk.add_story(respelled_story(story, slug))
    had = older.editor_of(older_id) else continue
    editor = desk.find_editor(respelled(older.editors.at(had).name)) else panic("they were added")
    assign_unless_barred(edit desk, id, editor)
  }
}

fn free_slug(older: Name, taken: Set<Name>) -> Name {
  wanted = respelled(older)
  var slug = wanted, number = 1
  while taken.has(slug) {
    number += 1
    slug = names.parse("{wanted} {number}") else panic("it has a digit")
  }

  if slug != wanted { tell("A second story called {wanted} is now {slug}.") }
  slug
}

fn respelled_story(story: Story, slug: Name) -> Story {
  subjects = Set.of(story.subjects.map(respelled)).keys()
  story.renamed(slug, subjects, story.edited_by.map(respelled), story.headline_by.map(respelled))
}

// Returns none if its two subjects are now the same, so that it has nothing to add.
fn respelled_link(link: Link) -> Link? {
  (subject, other) = (respelled(link.subject), respelled(link.other))
  if subject.is_like(other) { none } else { Link { subject, relation: link.relation, other } }
}

// Returns the name as it would be read if it were typed today. If that would leave nothing, its
// private-use characters are spelled by their numbers, as in uf8ff.
fn respelled(name: Name) -> Name {
  if not has_private_use(name) { return name }
  saved = name.spelling
  typed = if is_only_private_use(name) { saved.chars.map(spelled_out).join("") } else { saved }
  names.parse(typed) else panic("it has a letter")
}

fn has_private_use(name: Name) -> Bool { name.spelling.chars.any(names.is_private_use) }

fn is_only_private_use(name: Name) -> Bool {
  has_private_use(name) and names.parse(name.spelling)?.letters is none | some("")
}

fn spelled_out(c: Char) -> Text {
  if names.is_private_use(c) { "u{Int(c).hex(4)}" } else { "{c}" }
}
