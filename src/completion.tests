import ./desk { story_about }
import ./names { name }

// Each of these is a slug, an editor and a subject.
fn known_desk() -> Desk {
  var desk = Desk()
  for known in ["école", "bob", "bo-lee", "box", "us-steel", "acme-widgets", "acme"] {
    _ = desk.add_editor(name(known))
    _ = desk.add_story(story_about(known, [known]))
  }

  desk
}

test "a beginning is read as a whole name is, and a break after it ends its word" {
  (typed, expected) = each(
    ("", "acme acme-widgets bo-lee bob box us-steel école"),
    ("BO", "bo-lee bob box"),
    ("Box", "box"),
    ("Bo ", "bo-lee"),
    ("U.S. St", "us-steel"),
    ("E\u{301}c", "école"),
    ("Acme ", "acme acme-widgets"),
    ("Acme™", "acme acme-widgets"),
    ("acme-", "acme-widgets"),
    ("Lee", ""),
    ("Bo\nL", ""),
  )
  wanted = each(Wanted.slug, Wanted.editor, Wanted.subject)
  expect offer(known_desk(), wanted, typed).candidates.join(" ") == expected
}

test "a comma only ends a subject" {
  expect offer(known_desk(), :editor, "Bo, L") == Completions { start: 0, candidates: ["bo-lee"] }
  expect offer(known_desk(), :subject, "Bo, U")
    == Completions { start: 4, candidates: ["us-steel"] }
}

test "each line is offered its own kinds of name" {
  var desk = Desk()
  _ = desk.add_editor(name("sam"))
  _ = desk.add_story(story_about("sale", ["salt"]))
  (wanted, line, start, expected) = each(
    (Wanted.command, " Sa", 1, "sale sam same"),
    (Wanted.command, "same", 0, "same"),
    (Wanted.command, "find  sa", 6, "sale sam same"),
    (Wanted.command, "SAME sa", 5, "salt"),
    (Wanted.slug, "sa", 0, "sale"),
    (Wanted.editor, "sa", 0, "sam"),
    (Wanted.subject, "sa", 0, "salt"),
    (Wanted.new_name, "sa", 0, ""),
  )
  offered = offer(desk, wanted, line)
  expect (offered.start, offered.candidates.join(" ")) == (start, expected)
}

test "after Tab, a list has the subjects that it had, and then the one offered" (line: Text) {
  offered = offer(known_desk(), :subject, line)
  earlier = names.parse_list("{line[..offered.start]}x") else return
  for spelling in offered.candidates {
    completed =
      names.parse_list("{line[..offered.start]}{spelling}") else panic("it's still a list")
    expect completed.any(subject => subject.spelling == spelling)
    expect completed.all(subject => subject.spelling == spelling or earlier.has(subject))
  }
}
