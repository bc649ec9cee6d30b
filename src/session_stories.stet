// The commands that add stories, find them and change what's known about them.
part of session

const time_hint = "Give a time as 06:00 or 23:30, or with its date as 2027-01-08 06:00."

fn Session.file(edit self, operand: Str) -> Text {
  slug = @name_from(operand, "Slug:")
  if @desk.find_story(slug) is not none { fail desk.Refusal.slug_taken(slug) }
  source = @ask_text("From (reporter or wire):")
  subjects = @ask_subjects()
  deadline = @ask_deadline()
  embargo = @ask_embargo()
  id = @desk.add_story(Story(slug, source, subjects, deadline, embargo))
  "Filed.\n{@show(id)}"
}

fn Session.show(self, id: Id<Story>) -> Text { views.story_card(@desk, id, clock_in(@zone)) }

fn Session.ask_text(edit self, question: Str) -> Text {
  @dialog.ask<Text>(question, "That can't be blank.", typed => {
    if typed.is_empty() { none } else { typed }
  })
}

fn Session.ask_deadline(edit self) -> Moment {
  @dialog.ask("Deadline:", time_hint, typed => clock_in(@zone).parse_deadline(typed))
}

// A blank doesn't mean that there's no embargo, or a stray Enter would drop one.
fn Session.ask_embargo(edit self) -> Moment? {
  @dialog.ask<Moment?>("Embargo (a time, or none):", time_hint, typed => {
    if typed.lower_ascii() == "none" { return some(none) }
    some(some(try clock_in(@zone).parse_embargo(typed)))
  })
}

// Finds a story by its slug or a part of it, and shows a menu if that fits several.
fn Session.choose_story(edit self, operand: Str) -> Id<Story> {
  typed = @name_from(operand, "Slug:")
  if @desk.find_story(typed) is some(id) { return id }
  found = ranking.matching(@desk, typed)
  match found {
    [] => fail Mistake { message: "No story matches {typed}." }
    [only] => only
    else => @pick_story("Which story?", found)
  }
}

fn Session.pick_story(edit self, question: Str, ids: [Id<Story>]) -> Id<Story> {
  clock = clock_in(@zone)
  rows = ids.map(id => views.story_row(@desk, id, clock))
  ids[@dialog.pick(question, rows)]
}
