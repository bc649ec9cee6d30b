import ./stories { at }
import ./names { name }

test "a file that breaks a rule is refused" {
  (from, to) = each(
    (`"editor": "ann"`, `"editor": "bo"`),        // He has a conflict.
    (`"editor": "ann"`, `"editor": "cy"`),        // She isn't on the desk.
    (`"state": "headline"`, `"state": "filed"`),  // It has an editor.
    (`"slug": "storm"`, `"slug": "Budget"`),      // That slug is taken.
    ("T00:20", "T00:09"),                         // It was released under embargo.
    ("économie", "parks"),                        // Her conflict reaches her story.
    ("économie", "Taxés"),                        // It's under itself.
    (`"embargo"`, `"embrago"`),
  )
  saved = encode(busy_desk())
  expect saved.contains(from)
  expect load(saved.replace(from, to)) fails _
}

// These are different names to an older version, but today the first three are the same.
table Older   | saved: Str   | today: Str {
  plain       | "ab"         | "ab"
  logo_first  | "\u{f8ff}ab" | "ab"
  logo_last   | "ab\u{f0d2}" | "ab"
  logo_inside | "c\u{f8ff}d" | "c-d"
  logo_alone  | "\u{f8ff}"   | "uf8ff"
  numbered    | "ab-2"       | "ab-2"
}

fn Older.read_back(self) -> Name { Name.read(@saved) else panic("an older version took it") }

type OlderStep =
  | conflict(editor: Older, subject: Older)
  | link(Older, links.Relation, Older)
  | story(slug: Older, subject: Older, editor: Older)

fn older_desk(steps: [OlderStep]) -> Desk {
  var desk = Desk()
  editors = Older.all.map(editor => desk.add_editor(editor.read_back()))
  for step in steps {
    match step {
      :conflict(editor, subject) =>
        _ = desk.declare(Conflict { editor: editor.read_back(), subject: subject.read_back() })
      :link(subject, relation, other) => if subject != other {
        _ = desk.link([Link { subject: subject.read_back(), relation, other: other.read_back() }])
      }
      :story(slug, subject, editor) => {
        id = desk.add_story(
          Story(slug.read_back(), "AP", [subject.read_back()], at(60), at(30))
        ) catch _ {
          continue
        }

        desk.assign(id, editors[Int(editor)]) catch Refusal(_) { continue }
        desk.finish_editing(id)
      }
    }
  }

  desk
}

fn today(saved: Name) -> Name {
  name(Older.all.first_where(one => one.saved == saved.spelling)?.today else panic("it's listed"))
}

test "any older desk opens, with all its stories, conflicts and bars" (steps: List<OlderStep>) {
  older = older_desk(steps)
  loaded = load(encode(older))
  expect not encode(loaded).chars.any(c => c is '\u{f8ff}' | '\u{f0d2}')
  expect loaded.conflicts
    == Set.of(older.conflicts.map(one => Conflict {
      editor: today(one.editor),
      subject: today(one.subject),
    })).keys()

  expect loaded.stories.size() == older.stories.size()
  for index, older_id in older.stories.ids() {
    id = loaded.stories.ids()[index]
    (was, now) = (older.stories.at(older_id), loaded.stories.at(id))
    expect now.slug.spelling.starts_with(today(was.slug).spelling)
    if was.slug == today(was.slug) { expect now.slug == was.slug }
    expect (now.state, now.embargo) == (was.state, was.embargo)
    expect now.subjects == was.subjects.map(today) and now.edited_by == was.edited_by.map(today)
    for editor in older.editors.ids() {
      older_name = older.editors.at(editor).name
      same_editor = loaded.find_editor(today(older_name)) else panic("they stay")
      is_barred = loaded.first_bar(today(older_name), id) is not none
      if older.first_bar(older_name, older_id) is not none { expect is_barred }
      if older.editor_of(older_id) == editor {
        expect loaded.editor_of(id) == if is_barred { none } else { some(same_editor) }
      }
    }
  }
}
