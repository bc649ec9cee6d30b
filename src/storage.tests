import time
import ./desk { conflict, story_about }
import ./links { same, under }
import ./names { name }
import ./stories { at }

fn busy_desk() -> Desk {
  var desk = Desk()
  ann = desk.add_editor(name("ann"))
  _ = desk.add_editor(name("bo"))
  _ = desk.declare(conflict("bo", "taxes"))
  _ = desk.declare(conflict("ann", "parks"))
  _ = desk.link([under("taxes", "Économie"), same("weather", "climate")])
  budget = desk.add_story(story_about("budget", ["taxes"], embargo: at(30)))
  storm = desk.add_story(story_about("storm", ["weather"], embargo: at(10)))
  for id in [budget, storm] {
    desk.assign(id, ann)
    desk.finish_editing(id)
    desk.write_headline(id, "Big \"news\"")
  }

  desk.send_back(budget, "too long")
  desk.release(storm, at(20))
  desk
}

// A desk that this version has saved needs nothing forgiven.
fn read_back(desk: Desk) -> Desk {
  loaded = load(encode(desk))
  expect Log.line never called
  loaded
}

test "a desk reads back as it was saved" {
  loaded = read_back(busy_desk())
  expect loaded.stories.values == busy_desk().stories.values
  expect loaded.conflicts == busy_desk().conflicts
  expect loaded.links == busy_desk().links
  expect views.editor_list(loaded) == views.editor_list(busy_desk())
}

test "any words, and any time that can be typed, read back as they were saved" (words: Text) {
  moment = Moment.from_ms(each(time.min_millis, -60_000, time.max_millis))
  tag = names.parse(words) else name("taxes")
  var desk = Desk()
  id = desk.add_story(Story(tag, words, [tag], moment, moment))
  desk.assign(id, desk.add_editor(name("ann")))
  desk.finish_editing(id)
  desk.write_headline(id, words)
  desk.send_back(id, words)
  _ = desk.declare(Conflict { editor: tag, subject: tag })
  loaded = read_back(desk)
  expect loaded.stories.values == desk.stories.values
  expect loaded.conflicts == desk.conflicts
}

// A plain model of a night, written from the spec. Few values make the steps collide often.
//
// night_model.tests has a second model, of what the slot types and sees. This one is compared with
// the desk's own methods and its saved form. So it makes calls that the commands never would, such
// as assigning a barred editor, and it needs no simulated machine. The two share no code with each
// other or with the program, so that one slip can't change both sides of a comparison.
type Slug = budget | storm
type Person = ann | bo
type Topic = taxes | parks
type Minute = Int where 0 <= it <= 3
type Opening = Int where 0 <= it <= 7

type Step =
  | file(Slug, Topic, embargo: Minute?)
  | assign(Slug, Person)
  | forward(Slug, now: Minute)
  | back(Slug)
  | tag(Slug, Topic)
  | embargo(Slug, Minute?)
  | spike(Slug)
  | join_or_leave(Person)
  | hand_over(from: Person, to: Person)
  | conflict(Person, Topic)
  | put_under(Topic)
  | unlink
  | restart

// `place` counts the states, from 0 for filed to 4 for released.
data PlainStory { topics: List<Topic>, embargo: Minute?, place: Int = 0, editor: Person? = none }

data Model {
  stories: Map<Slug, PlainStory>,
  people: Set<Person>,
  conflicts: Set<(Person, Topic)>,
  narrower: Set<Topic> = Set(),  // These are under the other topic.
}

fn Topic.other(self) -> Topic {
  if self is :taxes { :parks } else { :taxes }
}

fn Model.barring(self) -> Set<(Person, Topic)> {
  reached = @conflicts.map(((person, topic)) => (person, topic.other()))
  Set.of(@conflicts.keys() + reached.filter(((_, topic)) => @narrower.has(topic)))
}

fn Model.take_step(edit self, step: Step) {
  barred_before = @barring()
  match step {
    :file(slug, topic, embargo) =>
      _ = @stories.get_or_insert(slug, PlainStory { topics: [topic], embargo })
    :assign(slug, person) => if edit @stories.get(slug) is some(story) and story.place < 4 {
      if @people.has(person) and not story.topics.any(topic => barred_before.has((person, topic))) {
        story.editor = person
        story.place = max(story.place, 1)
      }
    }
    :forward(slug, now) => if edit @stories.get(slug) is some(story) and story.editor is not none {
      if story.place < 3 or now >= (story.embargo else 0) { story.place += 1 }
    }
    :back(slug) => if edit @stories.get(slug) is some(story) and 1 <= story.place <= 3 {
      story.place -= 1
    }
    :tag(slug, topic) => if edit @stories.get(slug) is some(story) and story.place < 4 {
      story.topics.push(topic)
    }
    :embargo(slug, embargo) => if edit @stories.get(slug) is some(story) and story.place < 4 {
      story.embargo = embargo
    }
    :spike(slug) => _ = @stories.swap_remove(slug)
    :join_or_leave(person) => if not @people.add(person) {
      @people.retain(other => other != person)
    }
    :hand_over(from, to) => for slug in @stories.keys() {
      edit story = @stories.get(slug) else continue
      is_barred = story.topics.any(topic => barred_before.has((to, topic)))
      if story.editor == from and @people.has(to) and not is_barred { story.editor = to }
    }
    :conflict(person, topic) => @conflicts.add((person, topic))
    :put_under(topic) => @narrower.add(topic)
    :unlink => @narrower.clear()
    :restart => {}
  }

  barred = @barring()
  for slug in @stories.keys() {
    edit story = @stories.get(slug) else continue
    person = story.editor else continue
    is_barred = story.topics.any(topic => barred.has((person, topic)))
    if is_barred or not @people.has(person) or story.place is 0 | 4 { story.editor = none }
  }
}

fn take_step(edit desk: Desk, step: Step) {
  match step {
    :file(slug, topic, embargo) => {
      _ = desk.add_story(story_about(slug.name, [topic.name], embargo: embargo.map(m => at(m))))
    }
    :assign(slug, person) => {
      editor = desk.find_editor(name(person.name)) else return
      desk.assign(id_of(desk, slug), editor)
    }
    :forward(slug, now) => {
      id = id_of(desk, slug)
      match desk.stories.at(id).state {
        :editing => desk.finish_editing(id)
        :headline => desk.write_headline(id, "Big news")
        else => desk.release(id, at(now))
      }
    }
    :back(slug) => desk.send_back(id_of(desk, slug), "again")
    :tag(slug, topic) => _ = desk.add_subjects(id_of(desk, slug), [name(topic.name)])
    :embargo(slug, embargo) => desk.set_embargo(id_of(desk, slug), embargo.map(m => at(m)))
    :spike(slug) => desk.remove_story(id_of(desk, slug))
    :join_or_leave(person) => match desk.find_editor(name(person.name)) {
      some(editor) => _ = desk.remove_editor(editor)
      none => _ = desk.add_editor(name(person.name))
    }
    :hand_over(from, to) => {
      giver = desk.find_editor(name(from.name)) else return
      taker = desk.find_editor(name(to.name)) else return
      _ = desk.hand_over(giver, taker)
    }
    :conflict(person, topic) => _ = desk.declare(conflict(person.name, topic.name))
    :put_under(topic) => _ = desk.link([under(topic.name, topic.other().name)])
    :unlink => desk.unlink(name("taxes"), name("parks"))
    :restart => desk = read_back(desk) catch _ { panic("a saved desk can't be read back") }
  }
}

data NotFiled {}

fn id_of(desk: Desk, slug: Slug) -> Id<Story> {
  desk.find_story(name(slug.name)) else fail NotFiled {}
}

test "a night with restarts agrees with a plain model" (opening: Opening, steps: List<Step>) {
  // Random steps seldom get a story to its release, so some of the way is taken first.
  head_start: List<Step> = [
    :join_or_leave(:ann),
    :join_or_leave(:bo),
    :file(:budget, :taxes, 2),
    :file(:storm, :parks, none),
    :assign(:budget, :ann),
    :forward(:budget, 0),
    :forward(:budget, 0),
  ]
  var desk = Desk(), model = Model { stories: Map(), people: Set(), conflicts: Set() }
  for step in head_start[..opening] + steps {
    take_step(edit desk, step) catch _ {}  // The model says what a refused step leaves.
    model.take_step(step)
    expect desk.stories.size() == model.stories.size
    for slug, plain in model.stories {
      id = id_of(desk, slug)
      editor = desk.editor_of(id).map(found => desk.editors.at(found).name)
      expect Int(desk.stories.at(id).state) == plain.place
      expect editor == plain.editor.map(person => name(person.name))
      expect desk.stories.at(id).embargo == plain.embargo.map(minute => at(minute))
      expect Set.of(desk.stories.at(id).subjects)
        == Set.of(plain.topics.map(topic => name(topic.name)))
    }

    declared = model.conflicts.map(((person, topic)) => conflict(person.name, topic.name))
    expect desk.conflicts == declared
  }
}
