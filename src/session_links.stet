// The commands that link subjects.
part of session

fn Session.link(edit self, relation: Relation, subject: Name) -> Text {
  // The subject is linked to each one that's given, and no other link is made.
  claim if succeeds {
    last Session.ask_subjects returned others
      and every other in others { @desk.links.has(subject, relation, other) }
  }

  claim before desk.Desk.link(_, given) {
    last Session.ask_subjects returned others and every link in given {
      link.subject == subject and link.relation == relation and others.has(link.other)
    }
  }

  others = @ask_subjects(relation.question)
  if others.any(other => other.is_like(subject)) {
    fail Mistake { message: "A subject can't be linked to itself. Nothing has changed." }
  }

  given = others.map(other => Link { subject, relation, other })
  freed = @desk.link(given)
  views.linked(@desk, given, freed).join("\n")
}

fn Session.unlink(edit self, subject: Name) -> Text {
  other = @ask_subject("Unlink from:")
  if not @desk.links.all.any(link => link.joins(subject, other)) {
    return "{subject} and {other} have no direct link."
  }

  kept = @desk.links.without(subject, other)
  for line in subject_views.lost_reach(@desk, kept) { dialog.say(line) }
  if not @dialog.confirm("Unlink {subject} from {other}?") { return "The link stands." }
  @desk.unlink(subject, other)
  "Unlinked."
}

const subject_hint = "Give one subject, with no commas."

// Returns the subject that was typed after the command, or asks for one if nothing was.
fn Session.subject_from(edit self, operand: Str) -> Name {
  if operand.is_empty() { return @ask_subject("Subject:") }
  names.parse_single(operand) else fail Mistake { message: subject_hint }
}

fn Session.ask_subject(edit self, question: Str) -> Name {
  @dialog.ask(
    question,
    subject_hint,
    names.parse_single,
    line => completion.offer(@desk, :subject, line),
  )
}
