// The text that's shown for stories, editors and refusals. A sentence, a table or a card is a Text.
// Several sentences are a List with a line for each, and no line breaks.
import idmap { Id }
import unicode
import ./desk { Bar, Desk, Editor, Handover, Refusal }
import ./links { Link }
import ./names { Name }
import ./near_misses { NearMiss }
import ./ranking
import ./stories { State, Story }
import ./times { WallClock }

// Lists the stories by deadline, with those that have been released at the end.
pub fn story_list(desk: Desk, clock: WallClock) -> Text {
  if desk.stories.size() == 0 { return "No stories are on the desk." }
  var rows: List<List<Text>> = [["SLUG", "DUE", "STATE", "EDITOR", "WATCH"]]
  for id in ranking.by_deadline(desk).sorted_by(id => desk.stories.at(id).state is :released) {
    rows.push(story_row(desk, id, clock))
  }

  unicode.format_table(rows, [])
}

pub fn story_row(desk: Desk, id: Id<Story>, clock: WallClock) -> List<Text> {
  story = desk.stories.at(id)
  [
    "{story.slug}",
    clock.show(story.deadline),
    "{story.state.name}",
    editor_or_dash(desk, id),
    warnings(story, clock).join(", "),
  ]
}

fn warnings(story: Story, clock: WallClock) -> List<Text> {
  var found = List<Text>()
  if story.state is :released { return found }
  if clock.now > story.deadline { found.push("late") }
  if story.held_until(clock.now) is some(lifts) { found.push("embargo {clock.show(lifts)}") }
  if story.send_backs.last()?.returned_to == story.state { found.push("sent back") }
  found
}

pub fn story_card(desk: Desk, id: Id<Story>, clock: WallClock) -> Text {
  // Whatever its state, the card cautions about each recorded step by someone with a conflict.
  spec shown = desk.stories.at(id)
  claim last unicode.format_table(laid_out, _) returned card
    and card == result
    and cautions_about(laid_out, "Edited", shown.edited_by, desk, id)
    and cautions_about(laid_out, "Headline", shown.headline_by, desk, id)

  story = desk.stories.at(id)
  var rows: List<List<Text>> = [
    ["Slug", "{story.slug}"],
    ["From", story.source],
    ["Subjects", names.join(story.subjects)],
    ["Deadline", clock.show(story.deadline)],
    ["Embargo", if story.embargo is some(lifts) { clock.show(lifts) } else { "none" }],
    ["State", "{story.state.name}"],
    ["Editor", editor_or_dash(desk, id)],
  ]
  if story.headline is some(headline) { rows.push(["Headline", headline]) }
  for send_back in story.send_backs { rows.push(["Note", send_back.note]) }
  if story.released_at is some(released) { rows.push(["Released", clock.show(released)]) }
  if caution("Edited", story.edited_by, desk, id) is some(row) { rows.push(row) }
  if caution("Headline", story.headline_by, desk, id) is some(row) { rows.push(row) }
  unicode.format_table(rows, [])
}

spec fn cautions_about(
  rows: [List<Text>],
  step: Str,
  who: Name?,
  desk: Desk,
  id: Id<Story>,
) -> Bool {
  if who is some(name) and desk.first_bar(name, id) is some(bar) {
    any row in rows {
      row == ["Caution", "{step} by {name}, who has a conflict with {grounds(bar)}."]
    }
  }
}

// Returns a row for the card, if whoever took this step has a conflict with the story.
fn caution(step: Str, who: Name?, desk: Desk, id: Id<Story>) -> List<Text>? {
  name = try who
  bar = try desk.first_bar(name, id)
  ["Caution", "{step} by {name}, who has a conflict with {grounds(bar)}."]
}

fn editor_or_dash(desk: Desk, id: Id<Story>) -> Text {
  if desk.editor_of(id) is some(editor) { "{desk.editors.at(editor).name}" } else { "-" }
}

pub fn editor_list(desk: Desk) -> Text {
  if desk.editors.size() == 0 { return "No editors are on the desk." }
  var rows: List<List<Text>> = [["EDITOR", "STORIES", "CONFLICTS"]]
  for editor in desk.editors.ids().sorted_by(id => desk.editors.at(id).name) {
    name = desk.editors.at(editor).name
    slugs = ranking.by_slug(desk, desk.stories_of(editor)).map(id => desk.stories.at(id).slug)
    rows.push(["{name}", names_or_dash(slugs), names_or_dash(desk.conflicts_of(name))])
  }

  unicode.format_table(rows, [])
}

pub fn editor_row(desk: Desk, editor: Id<Editor>) -> List<Text> {
  ["{desk.editors.at(editor).name}", desk.stories_of(editor).size.with_noun("story", "stories")]
}

// Offers the names that have the typed one as a part.
pub fn no_such_editor(desk: Desk, typed: Name) -> Text {
  longer = desk.editors.values
    .map(editor => editor.name)
    .filter(name => name.spelling.contains(typed.spelling))
  if longer.is_empty() { return "No editor on the desk matches {typed}." }
  "No editor on the desk is called {typed}. Type the whole name: {names.join(longer.sorted())}."
}

// Has a line for each of these stories, which have just lost their editor.
pub fn freed(desk: Desk, ids: [Id<Story>]) -> List<Text> {
  ranking.by_slug(desk, ids).map(id => needs_editor(desk, id))
}

// Says why a story's editor has just been barred from it, and that it needs another.
pub fn taken_off(desk: Desk, id: Id<Story>, bar: Bar) -> List<Text> {
  [barred(bar), needs_editor(desk, id)]
}

fn needs_editor(desk: Desk, id: Id<Story>) -> Text {
  "{desk.stories.at(id).slug} needs another editor."
}

// Has a line for each link, and then says why each of these stories has lost its editor.
pub fn linked(desk: Desk, given: [Link], bars: Map<Id<Story>, Bar>) -> List<Text> {
  made = given.map(link => "{link.subject} is {link.relation.phrase} {link.other}.")
  made + ranking.by_slug(desk, bars.keys()).flat_map(id => taken_off(desk, id, bars[id]))
}

// A story's warning comes straight after its line. The stories that stay with `from` come last,
// where they won't be missed.
pub fn handed_over(desk: Desk, from: Name, handover: Handover, misses: [NearMiss]) -> List<Text> {
  warning_for = Map.of(misses, miss => (miss.story, near_miss(miss)))
  var lines = List<Text>()
  for id in ranking.by_slug(desk, handover.given) {
    lines.push(position(desk, id))
    if warning_for.get(id) is some(warning) { lines.push(warning) }
  }

  for id in ranking.by_slug(desk, handover.kept.keys()) {
    lines.push(barred(handover.kept[id]))
    lines.push("{desk.stories.at(id).slug} stays with {from}.")
  }

  lines
}

pub fn desk_refusal(refusal: Refusal) -> Text {
  match refusal {
    :slug_taken(slug) => "There's already a story called {slug}."
    :already_joined(name) => "{name} is already on the desk."
    :barred(bar) => barred(bar)
    :no_editor => "No: that story needs an editor first."
  }
}

pub fn story_refusal(refusal: stories.Refusal, clock: WallClock) -> Text {
  match refusal {
    :wrong_state(state) => "No: that story {progress(state)}."
    :embargoed(lifts) => "No: that story is under embargo until {clock.show(lifts)}."
  }
}

// Says where a story has got to, after a move.
pub fn position(desk: Desk, id: Id<Story>) -> Text {
  story = desk.stories.at(id)
  holder = if desk.editor_of(id) is some(editor) { " ({desk.editors.at(editor).name})" } else { "" }
  "{story.slug} {progress(story.state)}{holder}."
}

table progress(state: State) -> Str {
  :filed    => "is waiting to be assigned"
  :editing  => "is being edited"
  :headline => "is waiting for its headline"
  :ready    => "is ready for release"
  :released => "has been released"
}

pub fn barred(bar: Bar) -> Text { "{bar.conflict.editor} has a conflict with {grounds(bar)}." }

pub fn near_miss(miss: NearMiss) -> Text {
  "{miss.editor} may have a conflict with {miss.subject}, having declared {miss.declared}."
}

fn grounds(bar: Bar) -> Text {
  covering = if bar.covered is some(subject) { ", which covers {subject}" } else { "" }
  "{bar.conflict.subject}{covering}"
}

pub fn names_or_dash(list: [Name]) -> Text {
  if list.is_empty() { "-" } else { names.join(list) }
}
