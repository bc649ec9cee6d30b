// The text that shows how far conflicts reach, in the same shapes as views.stet.
import unicode
import ./desk { Desk }
import ./links { Links }
import ./names { Name }
import ./views

data Row {
  stories: Int = 0,
  barred: List<Name> = [],
  same: List<Name> = [],
  under: List<Name> = [],
}

pub fn subject_list(desk: Desk) -> Text {
  shown = first_spellings(desk)
  if shown.is_empty() { return "No subjects are on the desk." }
  var rows = Map.of(shown.keys(), letters => (letters, Row {}))
  for story in desk.stories.values {
    if story.state is :released { continue }
    for letters in Set.of(story.subjects.map(subject => subject.letters)) {
      rows[letters].stories += 1
    }
  }

  for editor in desk.editors.values {
    for declared in desk.conflicts_of(editor.name) {
      for letters in desk.links.reach(declared) { rows[letters].barred.push_unique(editor.name) }
    }
  }

  for link in desk.links.all {
    (subject, other) = (link.subject.letters, link.other.letters)
    match link.relation {
      :under => rows[subject].under.push(shown[other])
      :same => {
        rows[subject].same.push(shown[other])
        rows[other].same.push(shown[subject])
      }
    }
  }

  heading: List<List<Text>> = [["SUBJECT", "STORIES", "BARS", "LINKS"]]
  unicode.format_table(heading + rows.map((letters, row) => row.cells(shown[letters])), [])
}

fn Row.cells(self, subject: Name) -> List<Text> {
  var linked = List<Text>()
  if not @same.is_empty() { linked.push("same as {names.join(@same.sorted())}") }
  if not @under.is_empty() { linked.push("under {names.join(@under.sorted())}") }
  [
    "{subject}",
    "{@stories}",
    views.names_or_dash(@barred.sorted()),
    if linked.is_empty() { "-" } else { linked.join("; ") },
  ]
}

// Has a line for each conflict that would reach less, if these were the only links.
pub fn lost_reach(desk: Desk, kept: Links) -> List<Text> {
  shown = first_spellings(desk)
  lines = desk.conflicts.filter_map(conflict => {
    lost = desk.links.reach(conflict.subject).difference(kept.reach(conflict.subject))
    if lost.is_empty() { return none }
    subject = shown[conflict.subject.letters]
    listed = names.join(lost.map(letters => shown[letters]).sorted())
    "{conflict.editor}'s conflict with {subject} would no longer reach: {listed}."
  })

  // A conflict may have been declared in two spellings.
  Set.of(lines).keys()
}

// Finds the spelling that each subject is shown by, from its letters. They're in name order.
fn first_spellings(desk: Desk) -> Map<Text, Name> {
  var shown = Map<Text, Name>()
  for subject in desk.subjects().sorted() { _ = shown.get_or_insert(subject.letters, subject) }
  shown
}
