import ./links { same, under }
import ./names { Accenting, Gap, name, spell }
import ./stories { at }

pub fn conflict(editor: Str, subject: Str) -> Conflict {
  Conflict { editor: name(editor), subject: name(subject) }
}

pub fn story_about(slug: Str, subjects: [Str], due: Int = 60, embargo: Moment? = none) -> Story {
  Story(name(slug), "AP", subjects.map(subject => name(subject)), at(due), embargo)
}

test "a story has only the editor that it was last assigned to" {
  var desk = Desk()
  ann = desk.add_editor(name("ann"))
  bo = desk.add_editor(name("bo"))
  budget = desk.add_story(story_about("budget", ["taxes"]))
  desk.assign(budget, ann)
  desk.assign(budget, bo)
  expect desk.stories_of(ann).is_empty() and desk.stories_of(bo) == [budget]
  expect desk.stories.at(budget).state is :editing
}

test "a conflict with any subject bars an editor, even after they leave and join again" {
  var desk = Desk()
  budget = desk.add_story(story_about("budget", ["taxes", "schools"]))
  declared = conflict("ann", each("taxes", "schools"))
  _ = desk.declare(declared)
  _ = desk.remove_editor(desk.add_editor(name("ann")))
  ann = desk.add_editor(name("ann"))
  expect desk.assign(budget, ann) fails Refusal.barred(Bar { conflict: declared, covered: none })
  expect desk.stories.at(budget).state is :filed
}

test "a late conflict takes an editor off just the stories on that subject" {
  var desk = Desk()
  ann = desk.add_editor(name("ann"))
  budget = desk.add_story(story_about("budget", ["taxes"]))
  storm = desk.add_story(story_about("storm", ["weather"]))
  for id in [budget, storm] { desk.assign(id, ann) }
  expect desk.declare(conflict("bo", "taxes")).is_empty()
  expect desk.declare(conflict("ann", "taxes")) == [budget]
  expect desk.stories_of(ann) == [storm]
  expect desk.stories.at(budget).state is :editing
}

test "an editor who leaves gives up their stories" {
  var desk = Desk()
  ann = desk.add_editor(name("ann"))
  budget = desk.add_story(story_about("budget", ["taxes"]))
  desk.assign(budget, ann)
  expect desk.remove_editor(ann) == [budget]
  expect desk.editor_of(budget) is none
}

test "a handover gives one editor's stories to another, and changes nothing else" {
  var desk = Desk()
  ann = desk.add_editor(name("ann"))
  bo = desk.add_editor(name("bo"))
  cy = desk.add_editor(name("cy"))
  budget = desk.add_story(story_about("budget", ["taxes"], embargo: at(30)))
  cops = desk.add_story(story_about("cops", ["police"]))
  storm = desk.add_story(story_about("storm", ["weather"]))
  waiting = desk.add_story(story_about("waiting", ["parks"]))
  for (id, editor) in [(budget, ann), (cops, bo), (storm, cy)] { desk.assign(id, editor) }
  desk.finish_editing(budget)
  before = copy desk.stories.values
  expect desk.hand_over(ann, bo) == Handover { given: [budget], kept: Map() }
  expect [budget, cops, storm, waiting].map(id => desk.editor_of(id)) == [bo, bo, cy, none]
  expect desk.stories.values == before
}

test "a handover keeps back each barred story, for the first conflict declared" {
  var desk = Desk()
  ann = desk.add_editor(name("ann"))
  jose = desk.add_editor(name("jose"))
  (first, second) = (conflict("josé", "alphabet"), conflict("jose", "Nestlé"))
  for declared in [conflict("cy", "weather"), first, second] { _ = desk.declare(declared) }
  _ = desk.link([under("google", "alphabet"), same("google", "youtube")])
  video = desk.add_story(story_about("video", ["nestle", "youtube"]))
  storm = desk.add_story(story_about("storm", ["weather"]))
  cocoa = desk.add_story(story_about("cocoa", ["jobs", "NESTLE"]))
  for id in [video, storm, cocoa] { desk.assign(id, ann) }
  kept = Map.of_pairs([
    (video, Bar { conflict: first, covered: name("youtube") }),
    (cocoa, Bar { conflict: second }),
  ])
  expect desk.hand_over(ann, jose) == Handover { given: [storm], kept }
  expect [video, storm, cocoa].map(id => desk.editor_of(id)) == [ann, jose, ann]
}

test "a slug or an editor's name can't be used twice" {
  var desk = Desk()
  _ = desk.add_editor(name("ann"))
  _ = desk.add_story(story_about("budget", ["taxes"]))
  expect desk.add_editor(name("Ann")) fails Refusal.already_joined(name("ann"))
  expect desk.add_story(story_about("BUDGET", ["parks"])) fails Refusal.slug_taken(name("budget"))
}

test "a story keeps its editor until it's released" {
  var desk = Desk()
  ann = desk.add_editor(name("ann"))
  budget = desk.add_story(story_about("budget", ["taxes"], embargo: at(30)))
  desk.assign(budget, ann)
  desk.finish_editing(budget)
  desk.write_headline(budget, "Taxes rise")
  expect desk.release(budget, at(29)) fails stories.Refusal.embargoed(at(30))
  expect desk.editor_of(budget) == ann
  desk.release(budget, at(30))
  expect desk.editor_of(budget) is none
  expect desk.assign(budget, ann) fails stories.Refusal.wrong_state(:released)
}

test "a story that lost its editor waits for another" {
  var desk = Desk()
  ann = desk.add_editor(name("ann"))
  budget = desk.add_story(story_about("budget", ["taxes"]))
  desk.assign(budget, ann)
  desk.finish_editing(budget)
  desk.write_headline(budget, "Taxes rise")
  _ = desk.declare(conflict("ann", "taxes"))
  expect desk.release(budget, at(0)) fails Refusal.no_editor
  desk.assign(budget, desk.add_editor(name("bo")))
  desk.release(budget, at(0))
}

test "a story that's sent back keeps its editor, until it's filed again" {
  var desk = Desk()
  ann = desk.add_editor(name("ann"))
  budget = desk.add_story(story_about("budget", ["taxes"]))
  desk.assign(budget, ann)
  desk.finish_editing(budget)
  desk.send_back(budget, "check the sum")
  expect desk.editor_of(budget) == ann
  desk.send_back(budget, "needs a source")
  expect desk.editor_of(budget) is none
}

test "a story remembers who last edited it, and who last wrote its headline" {
  var desk = Desk()
  ann = desk.add_editor(name("ann"))
  bo = desk.add_editor(name("bo"))
  budget = desk.add_story(story_about("budget", ["taxes"]))
  desk.assign(budget, ann)
  desk.finish_editing(budget)
  desk.assign(budget, bo)
  desk.write_headline(budget, "Taxes rise")
  for note in ["too long", "check the sum", "needs a source"] { desk.send_back(budget, note) }
  _ = desk.remove_editor(ann)
  expect desk.stories.at(budget).edited_by == name("ann")
  expect desk.stories.at(budget).headline_by == name("bo")

  desk.assign(budget, desk.add_editor(name("cy")))
  desk.finish_editing(budget)
  expect desk.stories.at(budget).edited_by == name("cy")
  expect desk.stories.at(budget).headline_by == name("bo")
}

test "a new subject takes a story from an editor who has a conflict with it" {
  var desk = Desk()
  ann = desk.add_editor(name("ann"))
  _ = desk.declare(conflict("ann", "schools"))
  budget = desk.add_story(story_about("budget", ["taxes"]))
  desk.assign(budget, ann)
  expect desk.add_subjects(budget, [name("parks")]) is none and desk.editor_of(budget) == ann
  expect desk.add_subjects(budget, [name("schools")])
    == Bar { conflict: conflict("ann", "schools") }
  expect desk.editor_of(budget) is none
}

test "an embargo can be moved until the story is released" {
  var desk = Desk()
  budget = desk.add_story(story_about("budget", ["taxes"], embargo: at(30)))
  desk.assign(budget, desk.add_editor(name("ann")))
  desk.finish_editing(budget)
  desk.write_headline(budget, "Taxes rise")
  desk.set_embargo(budget, at(40))
  expect desk.release(budget, at(30)) fails stories.Refusal.embargoed(at(40))
  desk.release(budget, at(40))
  expect desk.set_embargo(budget, at(50)) fails stories.Refusal.wrong_state(:released)
}

test "a story that's removed frees its editor and its slug" {
  var desk = Desk()
  ann = desk.add_editor(name("ann"))
  budget = desk.add_story(story_about("budget", ["taxes"]))
  desk.assign(budget, ann)
  desk.remove_story(budget)
  expect desk.stories_of(ann).is_empty()
  expect desk.editor_of(desk.add_story(story_about("budget", ["taxes"]))) is none
}

type LastToCome = assignment | declaration | subject

// Tries to give the editor a story on the subject, in each order that the three facts can come.
fn is_barred(declared: Conflict, editor_name: Str, subject: Str) -> Bool {
  last_to_come = each(LastToCome.all)
  var desk = Desk()
  editor = desk.add_editor(name(editor_name))
  bank = desk.add_story(story_about("bank", ["money"]))
  if last_to_come is not :declaration { _ = desk.declare(declared) }
  if last_to_come is not :subject { _ = desk.add_subjects(bank, [name(subject)]) }
  desk.assign(bank, editor) catch Refusal(_) {}
  if last_to_come is :declaration { _ = desk.declare(declared) }
  if last_to_come is :subject { _ = desk.add_subjects(bank, [name(subject)]) }
  desk.editor_of(bank) is none
}

test "only its letters say whether a conflict applies" (gaps: [List<Gap>; 4], is_same: Bool) {
  declared = conflict(spell("jrsmith", gaps[0]), spell("jpmorgan", gaps[1]))
  subject = spell(if is_same { "JPMorgan" } else { "JPMorgen" }, gaps[2])
  expect is_barred(declared, spell("JRSmith", gaps[3]), subject) == is_same
}

test "no accents change whether a conflict applies" (ways: [Accenting; 4], is_same: Bool) {
  declared = conflict(ways[0].spell("ines"), ways[1].spell("nestle"))
  subject = ways[2].spell(if is_same { "NESTLE" } else { "NASTLE" })
  expect is_barred(declared, ways[3].spell("Ines"), subject) == is_same
}

type Fact = declaration | subject | assignment | upper_link | lower_link

test "a conflict reaches along a chain, whichever fact comes last" {
  last = each(Fact.all)
  var desk = Desk()
  bo = desk.add_editor(name("bo"))
  video = desk.add_story(story_about("video", ["jobs"]))
  for fact in Fact.all.filter(fact => fact != last) + [last] {
    match fact {
      :declaration => _ = desk.declare(conflict("bo", "alphabet"))
      :subject => _ = desk.add_subjects(video, [name("youtube")])
      :assignment => desk.assign(video, bo) catch Refusal(_) {}
      :upper_link => _ = desk.link([under("google", "alphabet")])
      :lower_link => _ = desk.link([same("google", "youtube")])
    }

    if fact is :assignment and fact != last { expect desk.editor_of(video) == bo }
  }

  expect desk.editor_of(video) is none
  expect desk.first_bar(name("bo"), video)
    == Bar { conflict: conflict("bo", "alphabet"), covered: name("youtube") }
}

test "new links free just the barred stories, each for the first conflict declared" {
  var desk = Desk()
  ann = desk.add_editor(name("ann"))
  for subject in ["zenith", "acme"] { _ = desk.declare(conflict("ann", subject)) }
  anvils = desk.add_story(story_about("anvils", ["coyote"]))
  trade = desk.add_story(story_about("trade", ["industry"]))
  for id in [anvils, trade] { desk.assign(id, ann) }
  freed = desk.link([under("coyote", "acme"), under("coyote", "zenith"), under("acme", "industry")])
  bar = Bar { conflict: conflict("ann", "zenith"), covered: name("coyote") }
  expect freed == Map.of_pairs([(anvils, bar)])
  expect desk.stories_of(ann) == [trade]
}

test "a bar only names a covered subject if the story lacks the conflict's own" {
  (subjects, covered) = each(
    (["jobs", "purina", "ralston"], some(name("purina"))),
    (["jobs", "ralston", "purina"], some(name("ralston"))),
    (["purina", "jobs", "NESTLE"], none),
  )
  var desk = Desk()
  _ = desk.add_editor(name("ann"))
  for subject in ["nestlé", "purina"] { _ = desk.declare(conflict("ann", subject)) }
  _ = desk.link([under("purina", "nestle"), same("purina", "ralston")])
  pets = desk.add_story(story_about("pets", subjects))
  expect desk.first_bar(name("ann"), pets) == Bar { conflict: conflict("ann", "nestlé"), covered }
}
