const known: List<Text> = ["école", "bob", "bo-lee", "box", "us-steel", "acme-widgets", "acme"]

test "a beginning is read as a whole name is, and a break after it ends its word" {
  (typed, expected) = each(
    ("", "acme acme-widgets bo-lee bob box us-steel école"),
    ("BO", "bo-lee bob box"),
    ("Box", "box"),
    ("Bo ", "bo-lee"),
    ("U.S. St", "us-steel"),
    ("E\u{301}c", "école"),
    ("Acme ", "acme acme-widgets"),
    ("Acme™", "acme acme-widgets"),
    ("acme-", "acme-widgets"),
    ("Lee", ""),
    ("Bo\nL", ""),
  )
  expect of_name(typed, typed, known).candidates.join(" ") == expected
}

test "a comma only ends a subject" {
  expect of_name("Bo, L", "Bo, L", known) == Completions { start: 0, candidates: ["bo-lee"] }
  expect of_subject("Bo, U", "Bo, U", known) == Completions { start: 4, candidates: ["us-steel"] }
}

test "after Tab, a list has the subjects that it had, and then the one offered" (line: Text) {
  offer = of_subject(line, line, known)
  earlier = names.parse_list("{line[..offer.start]}x") else return
  for spelling in offer.candidates {
    completed = names.parse_list("{line[..offer.start]}{spelling}") else panic("it's still a list")
    expect completed.any(subject => subject.spelling == spelling)
    expect completed.all(subject => subject.spelling == spelling or earlier.has(subject))
  }
}
