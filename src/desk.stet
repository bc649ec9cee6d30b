// The stories, the editors, and who has which story. Every change goes through a method here.
import idmap { Groups, Id, IdMap }
import ./links { Link, Links, reaches }
import ./names { Name }
import ./stories { State, Story }

pub data Editor { name: Name }

// A conflict is kept by the editor's name and not their id, so that it's still there when someone
// leaves the desk and joins again.
pub data Conflict { editor: Name, subject: Name }

// Why an editor can't have a story. Unless the story has the conflict's own subject, `covered` is
// its first subject that the conflict reaches.
pub data Bar { conflict: Conflict, covered: Name? = none }

// The stories that changed hands, and those that didn't because the new editor is barred from them.
pub data Handover { given: List<Id<Story>>, kept: Map<Id<Story>, Bar> }

// `reach` is all that the conflict reaches.
fn Conflict.bar_from(self, story: Story, reach: Set<Text>) -> Bar? {
  reached = try story.subjects.first_where(subject => reach.has(subject.letters))
  is_tagged = story.subjects.any(subject => @subject.is_like(subject))
  Bar { conflict: self, covered: if is_tagged { none } else { reached } }
}

pub type Desk {
  pub readonly stories: IdMap<Story> = IdMap.new(),
  pub readonly editors: IdMap<Editor> = IdMap.new(),
  pub readonly conflicts: List<Conflict> = [],
  pub readonly links: Links = Links(),
  // Groups gives a story at most one editor.
  assignments: Groups<Editor, Story> = Groups.new(),
}
  // Every assignment finds its story, and an editor who is on the desk.
  claim @assignments.joins(@editors, @stories)
  // No editor has a story on a subject that one of their conflicts reaches.
  claim every id: Id<Story> {
    if @assignments.owner_of(id) is some(editor) {
      is_impartial(@editors.at(editor), @stories.at(id), @conflicts, @links)
    }
  }
  // A slug names one story, so the slot can tell which one a question is about.
  claim every a: Id<Story> {
    every b: Id<Story> {
      if @stories.has(a) and @stories.has(b) and a != b {
        @stories.at(a).slug != @stories.at(b).slug
      }
    }
  }
  // A name is one editor's, since conflicts and saved assignments go by name.
  claim every a: Id<Editor> {
    every b: Id<Editor> {
      if @editors.has(a) and @editors.has(b) and a != b {
        @editors.at(a).name != @editors.at(b).name
      }
    }
  }
  // No other change loses a story, or makes one up.
  claim every method except [remove_story] {
    every id: Id<Story> {
      if (old @stories).has(id) { @stories.has(id) }
    }
  }
  claim every method except [add_story] {
    every id: Id<Story> {
      if @stories.has(id) { (old @stories).has(id) }
    }
  }
  // Only `release` releases a story.
  claim every method except [release] {
    every id: Id<Story> {
      if (old @stories).get(id) is some(was) and @stories.get(id) is some(now) {
        now.released_at == was.released_at
      }
    }
  }
  // An embargo can't be lost or moved by another change.
  claim every method except [set_embargo] {
    every id: Id<Story> {
      if (old @stories).get(id) is some(was) and @stories.get(id) is some(now) {
        now.embargo == was.embargo
      }
    }
  }
  // Who edited a story, and who wrote its headline, only change when that step is taken again.
  claim every method except [finish_editing] {
    every id: Id<Story> {
      if (old @stories).get(id) is some(was) and @stories.get(id) is some(now) {
        now.edited_by == was.edited_by
      }
    }
  }
  claim every method except [write_headline] {
    every id: Id<Story> {
      if (old @stories).get(id) is some(was) and @stories.get(id) is some(now) {
        now.headline_by == was.headline_by
      }
    }
  }
  // A story only moves forward, one state at a time, unless it's sent back.
  claim every method except [send_back] {
    every id: Id<Story> {
      if (old @stories).get(id) is some(was) and @stories.get(id) is some(now) {
        0 <= Int(now.state) - Int(was.state) <= 1
      }
    }
  }
  // A story never loses a subject, which would let a barred editor have it.
  claim every method {
    every id: Id<Story> {
      if (old @stories).get(id) is some(was) and @stories.get(id) is some(now) {
        every subject in was.subjects { now.subjects.has(subject) }
      }
    }
  }
  // A conflict is never forgotten.
  claim every method {
    every conflict in old @conflicts { @conflicts.has(conflict) }
  }
  // Only `unlink` removes a link.
  claim every method except [unlink] {
    every link in (old @links).all { @links.all.has(link) }
  }

pub spec fn is_impartial(
  editor: Editor,
  story: Story,
  conflicts: [Conflict],
  links: Links,
) -> Bool {
  every conflict in conflicts { not bars(conflict, editor, story, links) }
}

spec fn bars(conflict: Conflict, editor: Editor, story: Story, links: Links) -> Bool {
  conflict.editor.is_like(editor.name) and any subject in story.subjects {
    reaches(links.all, conflict.subject.letters, subject.letters)
  }
}

// Without going by `reaches`: nobody has a story on a subject that they declared, or on one that
// the slot has put under it or made the same as it.
pub proof fn plain_conflicts_bar(desk: Desk, id: Id<Story>, conflict: Conflict, subject: Name) {
  require desk.conflicts.has(conflict)
  require desk.stories.get(id) is some(story) and story.subjects.has(subject)
  require subject.is_like(conflict.subject)
    or desk.links.has(subject, :under, conflict.subject)
    or desk.links.has(subject, :same, conflict.subject)
    or desk.links.has(conflict.subject, :same, subject)

  claim if holder(desk, id) is some(name) { not conflict.editor.is_like(name) }

  links.reaches_next_door(desk.links, conflict.subject, subject)
}

// Nobody has lost a story that they may still have.
spec fn only_frees_barred(was: Desk, now: Desk) -> Bool {
  every id: Id<Story> {
    if was.editor_of(id) is some(editor)
        and now.editors.get(editor) is some(who)
        and now.stories.get(id) is some(story)
        and is_impartial(who, story, now.conflicts, now.links) {
      now.editor_of(id) == editor
    }
  }
}

// Every story but this one is as it was, and has the editor that it had.
spec fn leaves_others(was: Desk, now: Desk, id: Id<Story>) -> Bool {
  every other: Id<Story> {
    other == id
      or (now.stories.get(other) == was.stories.get(other)
        and now.assignments.owner_of(other) == was.assignments.owner_of(other))
  }
}

// The name of the editor who has the story.
spec fn holder(desk: Desk, id: Id<Story>) -> Name? { desk.editors.at(try desk.editor_of(id)).name }

// Why the desk refuses a change.
pub type Refusal = slug_taken(Name) | already_joined(Name) | barred(Bar) | no_editor

pub fn Desk.new() -> Desk { Desk {} }

pub fn Desk.find_story(self, slug: Name) -> Id<Story>? {
  @stories.id_at(try @stories.values.find_where(story => story.slug == slug))
}

pub fn Desk.find_editor(self, name: Name) -> Id<Editor>? {
  @editors.id_at(try @editors.values.find_where(editor => editor.name == name))
}

pub fn Desk.editor_of(self, id: Id<Story>) -> Id<Editor>? { @assignments.owner_of(id) }

pub fn Desk.stories_of(self, editor: Id<Editor>) -> [Id<Story>] { @assignments.members_of(editor) }

// Returns the subjects that this editor has declared a conflict with. Each is there once, even if
// it was declared under two spellings of their name.
pub fn Desk.conflicts_of(self, editor: Name) -> List<Name> {
  declared = @conflicts.filter(conflict => conflict.editor.is_like(editor))
  Set.of(declared.map(conflict => conflict.subject)).keys()
}

// Returns each spelling of a subject that a conflict, a story or a link has.
pub fn Desk.subjects(self) -> List<Name> {
  declared = @conflicts.map(conflict => conflict.subject)
  tagged = @stories.values.flat_map(story => story.subjects)
  linked = @links.all.flat_map(link => [link.subject, link.other])
  Set.of(declared + tagged + linked).keys()
}

// Returns what bars this editor from this story, if anything does. The editor may have left.
pub fn Desk.first_bar(self, editor: Name, id: Id<Story>) -> Bar? {
  require @stories.has(id)

  // A card's claim goes by this function, so it has to be right for an editor who has left too.
  claim (result is none)
    == is_impartial(Editor { name: editor }, @stories.at(id), @conflicts, @links)
  claim if result is some(bar) { is_true_reason(bar, editor, @stories.at(id), self) }

  @first_bars(editor, [id]).get(id)
}

// Finds the first conflict declared that bars the editor from each of these stories. It takes them
// all at once so that a handover searches the links once for each conflict, and not for each story.
fn Desk.first_bars(self, editor: Name, ids: [Id<Story>]) -> Map<Id<Story>, Bar> {
  proved require every id in ids { @stories.has(id) }

  spec who = Editor { name: editor }
  claim every id: Id<Story> {
    result.has(id) == (ids.has(id) and not is_impartial(who, @stories.at(id), @conflicts, @links))
  }

  claim every id: Id<Story> {
    if result.get(id) is some(bar) { is_true_reason(bar, editor, @stories.at(id), self) }
  }

  var found = Map<Id<Story>, Bar>()
  for tried, conflict in @conflicts {
    invariant every id: Id<Story> {
      found.has(id)
        == (ids.has(id) and not is_impartial(who, @stories.at(id), @conflicts[..tried], @links))
    }

    if not conflict.editor.is_like(editor) { continue }
    reach = @links.reach(conflict.subject)
    spec earlier = found
    for done, id in ids {
      invariant every other: Id<Story> {
        found.has(other)
          == (earlier.has(other)
            or (ids[..done].has(other) and bars(conflict, who, @stories.at(other), @links)))
      }

      if found.has(id) { continue }
      if conflict.bar_from(@stories.at(id), reach) is some(bar) { found[id] = bar }
    }

    if ids.all(id => found.has(id)) { break }
  }

  found
}

// The conflict is this editor's, and it reaches the story in the way that the bar says.
spec fn is_true_reason(bar: Bar, editor: Name, story: Story, desk: Desk) -> Bool {
  desk.conflicts.has(bar.conflict) and bar.conflict.editor.is_like(editor) and match bar.covered {
    some(subject) => story.subjects.has(subject)
      and reaches(desk.links.all, bar.conflict.subject.letters, subject.letters)
    none => story.subjects.any(subject => bar.conflict.subject.is_like(subject))
  }
}

pub fn Desk.add_story(edit self, take story: Story) -> Id<Story> {
  claim succeeds == (old @stories).values.all(other => other.slug != (old story).slug)
  claim if succeeds {
    not (old @stories).has(result)
      and @stories.get(result) == old story
      and @editor_of(result) is none
      and leaves_others(old self, self, result)
  } else {
    identical(self, old self)
  }

  if @find_story(story.slug) is not none { fail Refusal.slug_taken(story.slug) }
  @stories.add(story)
}

pub fn Desk.add_editor(edit self, name: Name) -> Id<Editor> {
  claim succeeds == (old @editors).values.all(editor => editor.name != name)
  claim if succeeds { @editors.get(result) == Editor { name } } else { identical(self, old self) }

  if @find_editor(name) is not none { fail Refusal.already_joined(name) }
  @editors.add(Editor { name })
}

// Returns the stories that the editor had. Each keeps its state, and needs another editor.
pub fn Desk.remove_editor(edit self, editor: Id<Editor>) -> List<Id<Story>> {
  claim not @editors.has(editor)
  claim every other: Id<Editor> {
    other == editor or @editors.get(other) == (old @editors).get(other)
  }

  claim identical(@stories, old @stories)
  claim every id: Id<Story> {
    @editor_of(id)
      == if (old self).editor_of(id) == editor { none } else { (old self).editor_of(id) }
  }

  freed = @assignments.remove_owner(editor)
  _ = @editors.remove(editor)
  freed
}

// Takes the editor off their stories that the conflict reaches, and returns those. Each keeps its
// state.
pub fn Desk.declare(edit self, conflict: Conflict) -> List<Id<Story>> {
  claim @conflicts.has(conflict)
  claim every one in @conflicts { one == conflict or (old @conflicts).has(one) }
  claim identical(@stories, old @stories)
  claim only_frees_barred(old self, self)

  freed = free_stories(edit @assignments, @editors, @stories, conflict, @links)
  @conflicts.push_unique(conflict)
  freed.keys()
}

// Takes editors off the stories that the links bar them from, and returns those, each with the
// first conflict declared that reaches it.
pub fn Desk.link(edit self, given: [Link]) -> Map<Id<Story>, Bar> {
  claim every link in given { @links.has(link.subject, link.relation, link.other) }
  claim every link in @links.all { given.has(link) or (old @links).all.has(link) }
  claim identical(@stories, old @stories)
  claim only_frees_barred(old self, self)

  for link in given { @links.add(link) }
  var freed = Map<Id<Story>, Bar>()
  for conflict in @conflicts {
    invariant @assignments.joins(@editors, @stories)

    barred = free_stories(edit @assignments, @editors, @stories, conflict, @links)
    for id, bar in barred { freed[id] = bar }
  }

  freed
}

// Removes every direct link between the two subjects. Nobody gets a story back.
pub fn Desk.unlink(edit self, a: Name, b: Name) {
  claim every link in (old @links).all { @links.all.has(link) == not link.joins(a, b) }
  claim identical(self, Desk { ..old self, links: @links })

  @links = @links.without(a, b)
}

// Takes the conflict's editor off each story that it reaches, and returns those. It runs partway
// through a change, so it can't be given the whole desk.
fn free_stories(
  edit assignments: Groups<Editor, Story>,
  editors: IdMap<Editor>,
  stories: IdMap<Story>,
  conflict: Conflict,
  links: Links,
) -> Map<Id<Story>, Bar> {
  proved require assignments.joins(editors, stories)

  claim assignments.joins(editors, stories)
  claim every id: Id<Story> {
    was = (old assignments).owner_of(id)
    is_barred = was is some(editor) and bars(conflict, editors.at(editor), stories.at(id), links)
    assignments.owner_of(id) == if is_barred { none } else { was }
  }

  reach = links.reach(conflict.subject)
  ids = stories.ids()
  var freed = Map<Id<Story>, Bar>()
  for done, id in ids {
    invariant assignments.joins(editors, stories)
    invariant every other: Id<Story> {
      was = (old assignments).owner_of(other)
      is_barred =
        was is some(editor) and bars(conflict, editors.at(editor), stories.at(other), links)
      assignments.owner_of(other) == if is_barred and ids[..done].has(other) { none } else { was }
    }

    editor = assignments.owner_of(id) else continue
    if not conflict.editor.is_like(editors.at(editor).name) { continue }
    bar = conflict.bar_from(stories.at(id), reach) else continue
    _ = assignments.remove_member(id)
    freed[id] = bar
  }

  freed
}

// Gives the story to this editor, in place of any that it had. That starts a filed story's editing.
pub fn Desk.assign(edit self, id: Id<Story>, editor: Id<Editor>) {
  require @stories.has(id), @editors.has(editor)

  // Only a conflict or a release stops an assignment.
  claim succeeds
    == ((old @stories).at(id).state is not :released
      and is_impartial(
        (old @editors).at(editor),
        (old @stories).at(id),
        old @conflicts,
        old @links,
      ))
  claim if succeeds { @editor_of(id) == editor } else { identical(self, old self) }
  claim leaves_others(old self, self, id)

  @stories.at(id).check_unreleased()
  if @first_bar(@editors.at(editor).name, id) is some(bar) { fail Refusal.barred(bar) }
  if @stories.at(id).state is :filed { @stories.at(id).start_editing() }
  @assignments.put(editor, id)
}

// Gives `to` each of `from`'s stories that they aren't barred from. The others stay with `from`.
pub fn Desk.hand_over(edit self, from: Id<Editor>, to: Id<Editor>) -> Handover {
  require @editors.has(from), @editors.has(to)

  // No story changes, so none moves forward or back. Nor does anything else but who has them.
  claim identical(self, Desk { ..old self, assignments: @assignments })
  claim every id: Id<Story> {
    was = (old self).editor_of(id)
    goes = was == from and is_impartial(@editors.at(to), @stories.at(id), @conflicts, @links)
    @editor_of(id) == (if goes { some(to) } else { was })
      and result.given.has(id) == goes
      and result.kept.has(id) == (was == from and not goes)
  }

  had = copy @stories_of(from)
  kept = @first_bars(@editors.at(to).name, had)
  given = had.filter(id => not kept.has(id))
  for done, id in given {
    invariant @assignments.joins(@editors, @stories)
    invariant every other: Id<Story> {
      @assignments.owner_of(other)
        == if given[..done].has(other) { some(to) } else { (old self).editor_of(other) }
    }

    @assignments.put(to, id)
  }

  Handover { given, kept }
}

// Fails unless the story can step forward from this state. One that has lost its editor waits for
// another, so that none goes out on the word of someone who turned out to have a conflict.
// Returns the name of the editor who would take the step.
pub fn Desk.check_step(self, id: Id<Story>, from: State) -> Name {
  @stories.at(id).check_state(from)
  editor = @editor_of(id) else fail Refusal.no_editor
  @editors.at(editor).name
}

pub fn Desk.finish_editing(edit self, id: Id<Story>) {
  require @stories.has(id)

  claim succeeds
    == ((old @stories).at(id).state is :editing and (old self).editor_of(id) is not none)
  claim if succeeds { @stories.at(id).state is :headline } else { identical(self, old self) }
  claim if succeeds { @stories.at(id).edited_by == holder(old self, id) }
  claim leaves_others(old self, self, id)

  editor = @check_step(id, :editing)
  @stories.at(id).finish_editing(editor)
}

pub fn Desk.write_headline(edit self, id: Id<Story>, headline: Str) {
  require @stories.has(id)

  claim succeeds
    == ((old @stories).at(id).state is :headline and (old self).editor_of(id) is not none)
  claim if succeeds {
    @stories.at(id).state is :ready and @stories.at(id).headline == headline
  } else {
    identical(self, old self)
  }

  claim if succeeds { @stories.at(id).headline_by == holder(old self, id) }
  claim leaves_others(old self, self, id)

  editor = @check_step(id, :headline)
  @stories.at(id).write_headline(headline, editor)
}

// Fails as `release` would, so that nobody is asked to confirm a release that can't happen.
pub fn Desk.check_release(self, id: Id<Story>, now: Moment) {
  _ = @check_step(id, :ready)
  @stories.at(id).check_release(now)
}

pub fn Desk.release(edit self, id: Id<Story>, now: Moment) {
  require @stories.has(id)

  // A story goes out exactly when it's ready, has an editor, and is past any embargo.
  spec was = (old @stories).at(id)
  claim succeeds
    == (was.state is :ready
      and (old self).editor_of(id) is not none
      and if was.embargo is some(lifts) { lifts <= now } else { true })
  claim if succeeds { @stories.at(id).released_at == now } else { identical(self, old self) }
  claim leaves_others(old self, self, id)

  @check_release(id, now)
  @stories.at(id).release(now)
  _ = @assignments.remove_member(id)
}

// The story keeps its editor, unless it goes back to being filed.
pub fn Desk.send_back(edit self, id: Id<Story>, note: Str) {
  require @stories.has(id)

  // It returns this story exactly one step, and no other story changes.
  spec was = (old @stories).at(id)
  claim succeeds == (was.state is :editing | :headline | :ready)
  claim if succeeds {
    Int(@stories.at(id).state) == Int(was.state) - 1
  } else {
    identical(self, old self)
  }

  claim leaves_others(old self, self, id)

  @stories.at(id).send_back(note)
  if @stories.at(id).state is :filed { _ = @assignments.remove_member(id) }
}

pub fn Desk.set_deadline(edit self, id: Id<Story>, deadline: Moment) {
  require @stories.has(id)

  claim succeeds == ((old @stories).at(id).state is not :released)
  claim if succeeds { @stories.at(id).deadline == deadline } else { identical(self, old self) }
  claim leaves_others(old self, self, id)

  @stories.at(id).set_deadline(deadline)
}

pub fn Desk.set_embargo(edit self, id: Id<Story>, embargo: Moment?) {
  require @stories.has(id)

  claim succeeds == ((old @stories).at(id).state is not :released)
  claim if succeeds { @stories.at(id).embargo == embargo } else { identical(self, old self) }
  claim leaves_others(old self, self, id)

  @stories.at(id).set_embargo(embargo)
}

// If the story's editor now has a conflict with it, takes them off it and says why.
pub fn Desk.add_subjects(edit self, id: Id<Story>, subjects: [Name]) -> Bar? {
  require @stories.has(id)

  claim succeeds == ((old @stories).at(id).state is not :released)
  claim if succeeds {
    every subject in subjects { @stories.at(id).subjects.has(subject) }
  } else {
    identical(self, old self)
  }

  claim leaves_others(old self, self, id)
  claim only_frees_barred(old self, self)

  @stories.at(id).check_unreleased()

  // The desk can only be asked for a bar while its rules hold, so the editor comes off first.
  had = @assignments.remove_member(id)
  @stories.at(id).add_subjects(subjects)
  editor = try had
  bar = @first_bar(@editors.at(editor).name, id)
  if bar is none { @assignments.put(editor, id) }
  bar
}

pub fn Desk.remove_story(edit self, id: Id<Story>) {
  claim not @stories.has(id)
  claim leaves_others(old self, self, id)

  _ = @assignments.remove_member(id)
  _ = @stories.remove(id)
}
