// One story, and the states that it moves through.
import json { Json }
import ./names { Name }

// The states, in the order that a story goes through them.
pub type State = filed | editing | headline | ready | released

pub data SendBack { returned_to: State, note: Text }

pub type Story {
  pub readonly slug: Name,
  pub readonly source: Text,
  pub readonly subjects: List<Name>,
  pub readonly deadline: Moment,
  pub readonly embargo: Moment?,
  pub readonly state: State = :filed,
  pub readonly headline: Text? = none,
  pub readonly send_backs: List<SendBack> = [],
  pub readonly released_at: Moment? = none,
  // Who had the story at its latest edit and its latest headline. Older versions didn't record
  // them.
  pub readonly edited_by: Name? = none,
  pub readonly headline_by: Name? = none,
}
  claim (@state is :released) == (@released_at is not none)
  // No story is released before its embargo lifts.
  claim if @released_at is some(released) and @embargo is some(lifts) { lifts <= released }
  // No story is released without a headline.
  claim if @state is :ready | :released { @headline is not none }

pub Story is Json

// Why a story can't take a step.
pub type Refusal = wrong_state(State) | embargoed(until: Moment)

pub fn Story.new(
  slug: Name,
  source: Str,
  subjects: [Name],
  deadline: Moment,
  embargo: Moment?,
) -> Story {
  claim result.state is :filed and result.embargo == embargo and result.subjects == subjects

  Story { slug, source, subjects: copy subjects, deadline, embargo }
}

// Returns the story with these names in place of its own.
pub fn Story.renamed(
  self,
  take slug: Name,
  take subjects: List<Name>,
  take edited_by: Name?,
  take headline_by: Name?,
) -> Story {
  Story { ..self, slug, subjects, edited_by, headline_by }
}

// Returns when the embargo lifts, or none if nothing holds the story at this time.
pub fn Story.held_until(self, now: Moment) -> Moment? {
  lifts = try @embargo
  if now < lifts { lifts } else { none }
}

pub fn Story.check_state(self, wanted: State) {
  if @state != wanted { fail Refusal.wrong_state(@state) }
}

pub fn Story.check_unreleased(self) {
  if @state is :released { fail Refusal.wrong_state(@state) }
}

pub fn Story.check_release(self, now: Moment) {
  @check_state(:ready)
  if @held_until(now) is some(lifts) { fail Refusal.embargoed(lifts) }
}

// Returns the state that a send-back would return the story to.
pub fn Story.previous_state(self) -> State {
  match @state {
    :editing => :filed
    :headline => :editing
    :ready => :headline
    :filed | :released => fail Refusal.wrong_state(@state)
  }
}

pub fn Story.start_editing(edit self) {
  @check_state(:filed)
  @state = :editing
}

pub fn Story.finish_editing(edit self, editor: Name) {
  @check_state(:editing)
  @edited_by = editor
  @state = :headline
}

pub fn Story.write_headline(edit self, headline: Str, editor: Name) {
  @check_state(:headline)
  @headline = headline
  @headline_by = editor
  @state = :ready
}

pub fn Story.release(edit self, now: Moment) {
  @check_release(now)
  @released_at = now
  @state = :released
}

pub fn Story.send_back(edit self, note: Str) {
  @state = @previous_state()
  @send_backs.push(SendBack { returned_to: @state, note })
}

pub fn Story.set_deadline(edit self, deadline: Moment) {
  @check_unreleased()
  @deadline = deadline
}

pub fn Story.set_embargo(edit self, embargo: Moment?) {
  @check_unreleased()
  @embargo = embargo
}

pub fn Story.add_subjects(edit self, subjects: [Name]) {
  @check_unreleased()
  for subject in subjects { @subjects.push_unique(subject) }
}
