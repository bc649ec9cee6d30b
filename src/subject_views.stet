// The text that shows how far conflicts reach.
import ./desk { Desk }
import ./links { Links }
import ./names { Name }

// Has a line for each conflict that would reach less, if these were the only links.
pub fn lost_reach(desk: Desk, kept: Links) -> Text {
  shown = first_spellings(desk)
  lines = desk.conflicts.filter_map(conflict => {
    lost = desk.links.reach(conflict.subject).difference(kept.reach(conflict.subject))
    if lost.is_empty() { return none }
    subject = shown[conflict.subject.letters]
    listed = names.join(lost.map(letters => shown[letters]).sorted())
    "{conflict.editor}'s conflict with {subject} would no longer reach: {listed}."
  })

  // A conflict may have been declared in two spellings.
  Set.of(lines).keys().join("\n")
}

// Finds the spelling that each subject is shown by, from its letters. They're in name order.
fn first_spellings(desk: Desk) -> Map<Text, Name> {
  var shown = Map<Text, Name>()
  for subject in desk.subjects().sorted() { _ = shown.get_or_insert(subject.letters, subject) }
  shown
}
