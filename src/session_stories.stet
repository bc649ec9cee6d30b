// The commands that add stories, find them and change what's known about them.
part of session

const time_hint = "Give a time as 06:00 or 23:30, or with its date as 2027-01-08 06:00."

fn Session.file(edit self, operand: Str) -> Text {
  // A story starts as filed, with the answers that were given.
  claim before desk.Desk.add_story(_, story) {
    story.state is :filed
      and last Session.name_from returned slug
      and slug == story.slug
      and last Session.ask_subjects returned subjects
      and subjects == story.subjects
      and last Session.ask_deadline returned deadline
      and deadline == story.deadline
      and last Session.ask_embargo returned embargo
      and embargo == story.embargo
  }

  claim if succeeds { desk.Desk.add_story returned _ }

  slug = @name_from(operand, "Slug:", :new_name)
  if @desk.find_story(slug) is not none { fail desk.Refusal.slug_taken(slug) }
  source = @ask_text("From (reporter or wire):")
  subjects = @ask_subjects()
  deadline = @ask_deadline()
  embargo = @ask_embargo()
  id = @desk.add_story(Story(slug, source, subjects, deadline, embargo))
  "Filed.\n{@show(id)}"
}

fn Session.change_deadline(edit self, id: Id<Story>) -> Text {
  slug = @begin_change(id)
  deadline = @ask_deadline()
  @desk.set_deadline(id, deadline)
  "{slug} is due at {clock_in(@zone).show(deadline)}."
}

// Shortening an embargo that's in force is the one way around it, so that takes a yes.
fn Session.change_embargo(edit self, id: Id<Story>) -> Text {
  claim before desk.Desk.set_embargo(current, changed, embargo) {
    may_set_embargo(current.stories.at(changed), embargo)
  }

  slug = @begin_change(id)
  embargo = @ask_embargo()
  clock = clock_in(@zone)
  if @desk.stories.at(id).held_until(clock.now) is some(lifts) and is_sooner(embargo, lifts) {
    question = "{slug} is under embargo until {clock.show(lifts)}. Has that been cut short?"
    if not @dialog.confirm(question) { return "The embargo stands." }
  }

  @desk.set_embargo(id, embargo)
  match embargo {
    some(lifts) => "{slug} has an embargo until {clock.show(lifts)}."
    none => "{slug} has no embargo."
  }
}

// The new embargo holds the story for as long as the old one would have, or else the slot has said
// yes to a question that names the story.
spec fn may_set_embargo(story: Story, embargo: Moment?) -> Bool {
  (last Clock.now returned now and holds_as_long(story.embargo, embargo, now))
    or (last dialog.Dialog.confirm(_, question) returned true
      and question.starts_with("{story.slug} is under embargo until "))
}

spec fn holds_as_long(was: Moment?, new: Moment?, now: Moment) -> Bool {
  every moment: Moment {
    if now <= moment and was is some(lifts) and moment < lifts {
      new is some(until) and moment < until
    }
  }
}

fn is_sooner(embargo: Moment?, than: Moment) -> Bool {
  if embargo is some(lifts) { lifts < than } else { true }
}

fn Session.add_subjects(edit self, id: Id<Story>) -> Text {
  // The story gets each subject that's given.
  claim if succeeds {
    last Session.ask_subjects returned given
      and every subject in given { @desk.stories.at(id).subjects.has(subject) }
  }

  slug = @begin_change(id)
  subjects = @ask_subjects()
  barred = @desk.add_subjects(id, subjects)
  tagged = "{slug} is about: {names.join(@desk.stories.at(id).subjects)}."
  bar = barred else return tagged
  ([tagged] + views.taken_off(@desk, id, bar)).join("\n")
}

fn Session.spike(edit self, id: Id<Story>) -> Text {
  claim before desk.Desk.remove_story(current, removed) {
    last dialog.Dialog.confirm(_, question) returned true
      and question == "Spike {current.stories.at(removed).slug}?"
  }

  slug = @begin_change(id)
  if not @dialog.confirm("Spike {slug}?") { return "{slug} stays." }
  @desk.remove_story(id)
  "{slug} is spiked."
}

fn Session.clear_released(edit self) -> Text {
  claim before desk.Desk.remove_story(_, _) { last dialog.Dialog.confirm returned true }

  // A yes clears the released stories, and none that's still to go out.
  claim every id: Id<Story> {
    if (old @desk).stories.get(id) is some(story) {
      is_cleared = story.state is :released and dialog.Dialog.confirm returned true
      @desk.stories.get(id) == if is_cleared { none } else { some(story) }
    }
  }

  released = @desk.stories.ids().filter(id => @desk.stories.at(id).state is :released)
  if released.is_empty() { return "There are no released stories to clear." }
  count = released.size.with_noun("released story", "released stories")
  if not @dialog.confirm("Forget {count}?") { return "Nothing was cleared." }
  for done, id in released {
    invariant every other: Id<Story> {
      @desk.stories.get(other)
        == if released[..done].has(other) { none } else { (old @desk).stories.get(other) }
    }

    @desk.remove_story(id)
  }

  "Cleared {count}."
}

// Fails if the story has been released. Otherwise says which it is, since only a part of its slug
// may have been typed, and returns the slug.
fn Session.begin_change(self, id: Id<Story>) -> Name {
  @desk.stories.at(id).check_unreleased()
  dialog.say(views.position(@desk, id))
  @desk.stories.at(id).slug
}

fn Session.show(self, id: Id<Story>) -> Text { views.story_card(@desk, id, clock_in(@zone)) }

fn Session.ask_text(edit self, question: Str) -> Text {
  @dialog.ask<Text>(question, "That can't be blank.", typed => {
    if typed.is_empty() { none } else { typed }
  })
}

fn Session.ask_deadline(edit self) -> Moment {
  @dialog.ask("Deadline:", time_hint, typed => clock_in(@zone).parse_deadline(typed))
}

// An embargo that has already lifted may have a mistyped date, so it takes a yes.
fn Session.ask_embargo(edit self) -> Moment? {
  // It's still to come, by the clock as read after it was typed, or the slot has said yes to it.
  claim if succeeds and result is some(lifts) {
    (last Clock.now returned now
        and now < lifts
        and after dialog.Dialog.read_answer returned _ { Clock.now returned _ })
      or is_confirmed_as_lifted(lifts)
  }

  // The time was read as an embargo, and not as a deadline, which may be in the past.
  claim if succeeds and result is some(lifts) { last times.WallClock.parse_embargo returned lifts }

  // A story only goes without an embargo if the slot said so.
  claim if succeeds and result is none {
    last dialog.Dialog.read_answer returned typed and unicode.trim(typed).lower_ascii() == "none"
  }

  loop {
    lifts = try @read_embargo()
    clock = clock_in(@zone)
    if clock.now < lifts { return lifts }
    question = "An embargo until {clock.show(lifts)} has already lifted. Is that right?"
    if @dialog.confirm(question) { return lifts }

    // Asking again would take a script's next command for the embargo.
    if not @dialog.has_terminal { fail Mistake { message: "Nothing has changed." } }
  }
}

// The slot has said yes, to a question that shows this time.
spec fn is_confirmed_as_lifted(lifts: Moment) -> Bool {
  last times.WallClock.show(_, moment) returned shown
    and moment == lifts
    and last dialog.Dialog.confirm(_, question) returned true
    and question == "An embargo until {shown} has already lifted. Is that right?"
}

// A blank doesn't mean that there's no embargo, or a stray Enter would drop one.
fn Session.read_embargo(edit self) -> Moment? {
  @dialog.ask<Moment?>("Embargo (a time, or none):", time_hint, typed => {
    if typed.lower_ascii() == "none" { return some(none) }
    some(some(try clock_in(@zone).parse_embargo(typed)))
  })
}

// Finds a story by its slug or a part of it, and shows a menu if that fits several.
fn Session.choose_story(edit self, operand: Str) -> Id<Story> {
  typed = @name_from(operand, "Slug:", :slug)
  if @desk.find_story(typed) is some(id) { return id }
  found = ranking.matching(@desk, typed)
  match found {
    [] => fail Mistake { message: "No story matches {typed}." }
    [only] => only
    else => @pick_story("Which story?", found)
  }
}

fn Session.pick_story(edit self, question: Str, ids: [Id<Story>]) -> Id<Story> {
  clock = clock_in(@zone)
  rows = ids.map(id => views.story_row(@desk, id, clock))
  ids[@dialog.pick(question, rows)]
}
