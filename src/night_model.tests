// A plain model of a night as the slot sees it, written from SPEC.md, README.md and NOTES.md. It
// uses none of the program's code. Few values make the steps collide often.
//
// end_to_end/nights.tests types its steps into the real program, which tries the questions, the
// cards and lists, the clock and the disk. That can't reach a refusal of the desk's that a command
// has already headed off, so storage.tests has a smaller model that calls the desk directly.

// The names are in alphabetical order, and one of each kind is a part of another.
pub table Slug | shown: Str {
  budget       | "budget"
  budget_cuts  | "budget-cuts"
  storm        | "storm"
}

// Names that differ only by an accent are two editors, who share their conflicts.
pub table Person | shown: Str | bare: BareName {
  ann            | "ann"      | :ann
  joanna         | "joanna"   | :joanna
  accented       | "joánna"   | :joanna
}

pub type BareName = ann | joanna

// A subject is spelled one way on a story, and another way in a conflict.
pub table Topic | shown: Str     | tagged: Str    | declared: Str  | barred: Str {
  schools       | "school-board" | "School Board" | "school_board" | "school-board"
  steel         | "us-steel"     | "U.S. Steel"   | "us steel"     | "us-steel"
  cocoa         | "nestle"       | "NESTLE"       | "Nestlé"       | "nestlé"
}

pub table Words | typed: Str {
  plain         | "Taxes rise"
  quoted        | "\"No\" to caf\u{e9} \\ bar"
}

// Hours count from the start of Monday, so these run past midnight.
pub type Hour = Int where 22 <= it <= 25
pub type Embargo = no_embargo | dated(Hour, is_meant: Bool) | undated(Hour)
pub type Tie = under | same
pub type Ending = quit | killed | power_cut

pub type Step =
  | file(Slug, Topic, due: Hour, Embargo)
  | assign(Slug, Person)
  | next(Person)
  | edited(Slug)
  | headline(Slug, Words)
  | release(Slug, is_yes: Bool)
  | back(Slug, Words)
  | deadline(Slug, Hour)
  | embargo(Slug, Embargo, is_yes: Bool)
  | tag(Slug, Topic, Topic)
  | spike(Slug, is_yes: Bool)
  | clear(is_yes: Bool)
  | join(Person)
  | leave(Person)
  | handover(from: Person, to: Person)
  | conflict(Person, Topic, Topic)
  | link(Topic, Tie, Topic, Topic)
  | unlink(Topic, Topic, is_yes: Bool)
  | set_clock(Hour)
  | restart(Ending)

type Place = filed | editing | headline | ready | released

data PlainStory {
  topics: List<Topic>,
  due: Int,
  embargo: Int?,
  place: Place = :filed,
  editor: Person? = none,
  headline: Words? = none,
  notes: List<(Place, Words)> = [],
  released: Int? = none,
  edited_by: Person? = none,
  headline_by: Person? = none,
}

pub type Model {
  pub readonly now: Hour = 22,
  stories: Map<Slug, PlainStory> = Map(),
  people: Set<Person> = Set(),
  conflicts: List<(BareName, Topic)> = [],
  // A `same` is here both ways round.
  links: Set<(Topic, Tie, Topic)> = Set(),
}

pub fn Model.new() -> Model { Model {} }

// Takes the step, and returns the lines that the slot types for it: the command, and an answer to
// each question that it should be asked. A command that's refused asks nothing.
pub fn Model.take_step(edit self, step: Step) -> List<Text> {
  typed = @run(step)
  barring = @barring()
  for slug in Slug.all {
    edit story = @stories.get(slug) else continue
    person = story.editor else continue
    is_barred = story.topics.any(topic => barring.has((person, topic)))
    if is_barred or not @people.has(person) or story.place is :filed | :released {
      story.editor = none
    }
  }

  typed
}

// These are in the order that they were declared.
fn Model.conflicts_of(self, person: Person) -> List<Topic> {
  @conflicts.filter(((bare, _)) => bare == person.bare).map(((_, topic)) => topic)
}

// No chain needs more links than there are topics.
fn Model.reaches(self, from: Topic, to: Topic, steps: Int = Topic.all.size) -> Bool {
  from == to
    or (steps > 0
      and @links.any(((lower, _, upper)) => lower == to and @reaches(from, upper, steps - 1)))
}

// Pairs each person with each topic that one of their conflicts reaches.
fn Model.barring(self) -> List<(Person, Topic)> {
  Person.all
    .flat_map(person => Topic.all.map(topic => (person, topic)))
    .filter(((person, topic)) => @conflicts_of(person).any(declared => @reaches(declared, topic)))
}

fn Model.run(edit self, step: Step) -> List<Text> {
  match step {
    :file(slug, topic, due, embargo) => {
      if @stories.has(slug) { return ["file {slug.shown}"] }
      if not is_taken_back(embargo, @now) {
        @stories[slug] = PlainStory { topics: [topic], due, embargo: lifts_at(embargo, @now) }
      }

      ["file {slug.shown}", "AP", "{topic.tagged}", time_of(due)] + answers_for(embargo, @now)
    }
    :assign(slug, _) => @run_on_story("assign", slug, step)
    :edited(slug) => @run_on_story("edited", slug, step)
    :headline(slug, _) => @run_on_story("headline", slug, step)
    :release(slug, _) => @run_on_story("release", slug, step)
    :back(slug, _) => @run_on_story("back", slug, step)
    :deadline(slug, _) => @run_on_story("deadline", slug, step)
    :embargo(slug, _, _) => @run_on_story("embargo", slug, step)
    :tag(slug, _, _) => @run_on_story("tag", slug, step)
    :spike(slug, _) => @run_on_story("spike", slug, step)
    :next(person) => {
      first = @waiting().first() else return ["next"]
      ["next", "1"] + @answer(first, :assign(first, person))
    }
    :clear(is_yes) => {
      if not @stories.any((_, story) => story.place is :released) { return ["clear"] }
      if is_yes { @stories.retain((_, story) => story.place is not :released) }
      ["clear", yes_or_no(is_yes)]
    }
    :join(person) => {
      @people.add(person)
      ["join {person.shown}"]
    }
    :leave(person) => {
      @people.retain(other => other != person)
      ["leave {person.shown}"]
    }
    :handover(from, to) => {
      if not @stories.any((_, story) => story.editor == from) { return ["handover {from.shown}"] }
      barring = @barring()
      for slug in Slug.all {
        edit story = @stories.get(slug) else continue
        is_barred = story.topics.any(topic => barring.has((to, topic)))
        if story.editor == from and @people.has(to) and not is_barred { story.editor = to }
      }

      ["handover {from.shown}", "{to.shown}"]
    }
    :conflict(person, first, second) => {
      if not @people.has(person) { return ["conflict {person.shown}"] }
      for topic in [first, second] { @conflicts.push_unique((person.bare, topic)) }
      ["conflict {person.shown}", "{first.declared}; {second.declared}"]
    }
    :link(topic, tie, first, second) => {
      if topic != first and topic != second {
        for other in [first, second] {
          @links.add((topic, tie, other))
          if tie is :same { @links.add((other, tie, topic)) }
        }
      }

      ["{tie.name} {topic.tagged}", "{first.tagged}, {second.tagged}"]
    }
    :unlink(topic, other, is_yes) => {
      typed: List<Text> = ["unlink {topic.declared}", "{other.declared}"]
      kept = @links.filter(((a, _, b)) => (a, b) != (topic, other) and (b, a) != (topic, other))
      if kept == @links { return typed }
      if is_yes { @links = kept }
      typed + [yes_or_no(is_yes)]
    }
    :set_clock(hour) => {
      @now = hour
      []
    }
    :restart(_) => []
  }
}

// A whole slug wins over a part of a longer one.
fn Model.run_on_story(edit self, command: Str, typed: Slug, step: Step) -> List<Text> {
  slug = if typed is :budget and not @stories.has(typed) { Slug.budget_cuts } else { typed }
  ["{command} {typed.shown}"] + @answer(slug, step)
}

fn Model.answer(edit self, slug: Slug, step: Step) -> List<Text> {
  barring = @barring()
  edit story = @stories.get(slug) else return []
  if story.place is :released { return [] }
  held_until = story.held_until(@now)
  match step {
    :assign(_, person) => {
      offered = @people.filter(one => not story.topics.any(topic => barring.has((one, topic))))
      if offered.is_empty() { return [] }
      if offered.has(person) {
        story.editor = person
        if story.place is :filed { story.place = :editing }
      }

      ["{person.shown}"]
    }
    :edited(_) if story.place is :editing and story.editor is not none => {
      story.place = :headline
      story.edited_by = story.editor
      []
    }
    :headline(_, words) if story.place is :headline and story.editor is not none => {
      story.place = :ready
      story.headline = words
      story.headline_by = story.editor
      ["{words.typed}"]
    }
    :release(_, is_yes) if story.place is :ready and story.editor is not none => {
      if held_until is not none { return [] }
      if is_yes {
        story.place = :released
        story.released = @now
      }

      [yes_or_no(is_yes)]
    }
    :back(_, words) if story.place is not :filed => {
      story.place = Place.all[Int(story.place) - 1]
      story.notes.push((story.place, words))
      ["{words.typed}"]
    }
    :deadline(_, due) => {
      story.due = due
      [time_of(due)]
    }
    :embargo(_, embargo, is_yes) => {
      answers = answers_for(embargo, @now)
      if is_taken_back(embargo, @now) { return answers }
      lifts = lifts_at(embargo, @now)
      is_cut_short = (lifts else 0) < (held_until else 0)
      if is_yes or not is_cut_short { story.embargo = lifts }
      if is_cut_short { answers + [yes_or_no(is_yes)] } else { answers }
    }
    :tag(_, first, second) => {
      for topic in [first, second] { story.topics.push_unique(topic) }
      ["{first.tagged}, {second.tagged}"]
    }
    :spike(_, is_yes) => {
      if is_yes { _ = @stories.swap_remove(slug) }
      [yes_or_no(is_yes)]
    }
    else => []
  }
}

fn PlainStory.held_until(self, now: Hour) -> Int? {
  if @embargo is some(lifts) and now < lifts { lifts } else { none }
}

fn lifts_at(embargo: Embargo, now: Hour) -> Int? {
  match embargo {
    :no_embargo => none
    :dated(hour, _) => hour
    :undated(hour) => if hour > now { hour } else { hour + 24 }
  }
}

// An embargo that has already lifted is questioned, and a no gives up the command.
fn answers_for(embargo: Embargo, now: Hour) -> List<Text> {
  match embargo {
    :no_embargo => ["none"]
    :dated(hour, is_meant) => {
      typed = "2027-03-0{1 + hour / 24} {time_of(hour)}"
      if hour <= now { [typed, yes_or_no(is_meant)] } else { [typed] }
    }
    :undated(hour) => [time_of(hour)]
  }
}

fn is_taken_back(embargo: Embargo, now: Hour) -> Bool {
  embargo is :dated(hour, false) and hour <= now
}

fn time_of(hour: Int) -> Text { "{(hour % 24).zero_pad(2)}:00" }

fn yes_or_no(is_yes: Bool) -> Text {
  if is_yes { "y" } else { "n" }
}

// Returns commands that change nothing, and that between them show all that the desk knows.
pub fn Model.survey(self) -> List<Text> {
  @by_deadline().map(((slug, _)) => "find {slug.shown}")
    + ["list", "editors", "subjects", "next", ""]
}

// Returns the lines that the survey should print, with one space between words.
pub fn Model.report(self) -> List<Text> {
  @by_deadline().flat_map(((slug, story)) => card(slug, story) + @cautions(story))
    + @story_list()
    + @editor_list()
    + @subject_list()
    + @menu()
}

fn Model.by_deadline(self) -> List<(Slug, PlainStory)> {
  @stories.map((slug, story) => (slug, story)).sorted_by(((slug, story)) => (story.due, Int(slug)))
}

fn Model.waiting(self) -> List<Slug> {
  @by_deadline().filter(((_, story)) => story.is_waiting()).map(((slug, _)) => slug)
}

fn PlainStory.is_waiting(self) -> Bool { @editor is none and @place is not :released }

fn card(slug: Slug, story: PlainStory) -> List<Text> {
  var shown: List<Text> = [
    "Slug {slug.shown}",
    "From AP",
    "Subjects {listed(story.topics.map(topic => "{topic.shown}"))}",
    "Deadline {day_and_time(story.due)}",
    "Embargo {story.embargo.map(hour => day_and_time(hour)) else "none"}",
    "State {story.place.name}",
    "Editor {story.editor?.shown else "-"}",
  ]
  if story.headline is some(words) { shown.push("Headline {words.typed}") }
  for (_, words) in story.notes { shown.push("Note {words.typed}") }
  if story.released is some(hour) { shown.push("Released {day_and_time(hour)}") }
  shown
}

fn Model.cautions(self, story: PlainStory) -> List<Text> {
  var shown = List<Text>()
  for (step, who) in [("Edited", story.edited_by), ("Headline", story.headline_by)] {
    person = who else continue
    for topic in @conflicts_of(person) {
      reached = story.topics.first_where(one => @reaches(topic, one)) else continue
      covers = if story.topics.has(topic) { "" } else { ", which covers {reached.shown}" }
      shown.push(
        "Caution {step} by {person.shown}, who has a conflict with {topic.barred}{covers}."
      )
      break
    }
  }

  shown
}

fn Model.story_list(self) -> List<Text> {
  if @stories.is_empty() { return ["No stories are on the desk."] }
  ranked = @by_deadline().sorted_by(((_, story)) => story.place is :released)
  ["SLUG DUE STATE EDITOR WATCH"] + ranked.map(((slug, story)) => @row(slug, story))
}

fn Model.row(self, slug: Slug, story: PlainStory) -> Text {
  row = "{slug.shown} {day_and_time(story.due)} {story.place.name} {story.editor?.shown else "-"}"
  var watch = List<Text>()
  if story.due <= @now { watch.push("late") }  // The clock is always just past the hour.
  if story.held_until(@now) is some(lifts) { watch.push("embargo {day_and_time(lifts)}") }
  if story.notes.last() is some((place, _)) and place == story.place { watch.push("sent back") }
  if story.place is :released or watch.is_empty() { row } else { "{row} {listed(watch)}" }
}

fn Model.editor_list(self) -> List<Text> {
  if @people.is_empty() { return ["No editors are on the desk."] }
  ["EDITOR STORIES CONFLICTS"] + Person.all.filter(one => @people.has(one)).map(person => {
    slugs = Slug.all.filter(slug => @stories.get(slug)?.editor == person)
    topics = @conflicts_of(person).map(topic => "{topic.barred}")
    "{person.shown} {listed(slugs.map(slug => "{slug.shown}"))} {listed(topics)}"
  })
}

fn Model.subject_list(self) -> List<Text> {
  rows = Topic.all.sorted_by(topic => topic.shown).filter_map(topic => @subject_row(topic))
  if rows.is_empty() { return ["No subjects are on the desk."] }
  ["SUBJECT STORIES BARS LINKS"] + rows
}

fn Model.subject_row(self, topic: Topic) -> Text? {
  // Stories and links have the spelling that comes first in name order.
  is_tagged_or_linked = @stories.any((_, story) => story.topics.has(topic))
    or @links.any(((a, _, b)) => a == topic or b == topic)
  if not is_tagged_or_linked and not @conflicts.any(((_, one)) => one == topic) { return none }
  subject = if is_tagged_or_linked { topic.shown } else { topic.barred }
  count = @stories.count((_, story) => story.place is not :released and story.topics.has(topic))
  barred = Person.all.filter(person => @people.has(person) and @barring().has((person, topic)))
  var parts = List<Text>()
  for (tie, words) in [(Tie.same, "same as"), (Tie.under, "under")] {
    others =
      Topic.all.filter(other => @links.has((topic, tie, other))).map(other => "{other.shown}")
    if not others.is_empty() { parts.push("{words} {listed(others.sorted())}") }
  }

  linked = if parts.is_empty() { "-" } else { parts.join("; ") }
  "{subject} {count} {listed(barred.map(person => "{person.shown}"))} {linked}"
}

// The survey leaves the menu by a blank line.
fn Model.menu(self) -> List<Text> {
  var shown = List<Text>()
  for (slug, story) in @by_deadline() {
    if story.is_waiting() { shown.push("{shown.size + 1}. {@row(slug, story)}") }
  }

  if shown.is_empty() { return ["No story is waiting for an editor."] }
  shown + ["Next story?", "Type a row's number or its name. Nothing has changed."]
}

fn day_and_time(hour: Int) -> Text { "{["Mon", "Tue", "Wed"][hour / 24]} {time_of(hour)}" }

fn listed(items: [Text]) -> Text {
  if items.is_empty() { "-" } else { items.join(", ") }
}
