// Runs the slot's commands. Each asks its questions, changes the desk and returns its reply.
import idmap { Id }
import unicode
import zone { Zone }
import ./commands { Command, Mistake }
import ./completion
import ./desk { Conflict, Desk, Editor }
import ./dialog { Dialog, Unanswered }
import ./links { Link, Relation }
import ./names { Name }
import ./near_misses
import ./ranking
import ./stories { Story }
import ./subject_views
import ./times { WallClock }
import ./views

part session_editors, session_stories, session_moves, session_links

pub type Session { pub readonly desk: Desk, zone: Zone, dialog: Dialog, is_closed: Bool = false }
  // The desk's own claims wouldn't notice a command that swapped it for another, such as an earlier
  // copy. So these compare the desk before a command with the desk after it.
  claim every method {
    every conflict in (old @desk).conflicts { @desk.conflicts.has(conflict) }
  }
  claim every method {
    every link in (old @desk).links.all {
      @desk.links.all.has(link) or any desk.Desk.unlink(_, a, b) returned _ { link.joins(a, b) }
    }
  }
  claim every method {
    every id: Id<Story> {
      match ((old @desk).stories.get(id), @desk.stories.get(id)) {
        (some(was), some(now)) => is_accounted_for(was, now)
        (some(_), none) => desk.Desk.remove_story called
        (none, some(_)) => desk.Desk.add_story called
        (none, none) => true
      }
    }
  }

// Each difference comes from a call that main.stet or the desk has rules for.
spec fn is_accounted_for(was: Story, now: Story) -> Bool {
  moved = Int(now.state) - Int(was.state)
  (moved == 0 or moved == 1 or (moved == -1 and desk.Desk.send_back called))
    and (now.embargo == was.embargo or desk.Desk.set_embargo called)
    and (now.released_at == was.released_at or desk.Desk.release called)
    and (now.edited_by == was.edited_by or desk.Desk.finish_editing called)
    and (now.headline_by == was.headline_by or desk.Desk.write_headline called)
    and every subject in was.subjects { now.subjects.has(subject) }
}

// This is the name that was read from the rest of the command's line, or else asked for.
spec fn was_typed(name: Name) -> Bool {
  last commands.parse returned (_, operand)
    and last Session.name_from(_, given) returned typed
    and given == operand
    and typed == name
}

pub fn Session.new(take desk: Desk, take zone: Zone) -> Session {
  Session { desk, zone, dialog: Dialog() }
}

// Reads and runs one command, and returns its reply. Returns none once the slot has finished.
pub fn Session.step(edit self) -> Text? {
  // An editor is only barred, removed or relieved of their stories if their whole name was typed.
  claim before desk.Desk.declare(_, conflict) { was_typed(conflict.editor) }
  claim before desk.Desk.remove_editor(current, id) { was_typed(current.editors.at(id).name) }
  claim before Session.hand_over(current, from) { was_typed(current.desk.editors.at(from).name) }

  if @is_closed { return none }
  {
    line = try @dialog.read_command(typed => completion.offer(@desk, :command, typed))
    if line.is_empty() { return "" }
    (command, operand) = commands.parse(line)
    @run(command, operand)
  } catch e {
    match e {
      Mistake(mistake) => mistake.message
      Unanswered(unanswered) => "{unanswered.why} Nothing has changed."
      desk.Refusal(refusal) => views.desk_refusal(refusal)
      stories.Refusal(refusal) => views.story_refusal(refusal, clock_in(@zone))
      else => fail e
    }
  }
}

fn Session.run(edit self, command: Command, operand: Str) -> Text {
  match command {
    :list => views.story_list(@desk, clock_in(@zone))
    :find => @show(@choose_story(operand))
    :file => @file(operand)
    :next => @assign_next()
    :assign => @assign(@choose_story(operand))
    :edited => @finish_editing(@choose_story(operand))
    :headline => @write_headline(@choose_story(operand))
    :release => @release(@choose_story(operand))
    :back => @send_back(@choose_story(operand))
    :deadline => @change_deadline(@choose_story(operand))
    :embargo => @change_embargo(@choose_story(operand))
    :tag => @add_subjects(@choose_story(operand))
    :spike => @spike(@choose_story(operand))
    :clear => @clear_released()
    :editors => views.editor_list(@desk)
    :join => @join(operand)
    :leave => @leave(@choose_editor(operand))
    :handover => @hand_over(@choose_editor(operand))
    :conflict => @declare_conflicts(@choose_editor(operand))
    :subjects => subject_views.subject_list(@desk)
    :under => @link(:under, @subject_from(operand))
    :same => @link(:same, @subject_from(operand))
    :unlink => @unlink(@subject_from(operand))
    :help => commands.help()
    :quit => {
      @is_closed = true
      ""
    }
  }
}

fn clock_in(zone: Zone) -> WallClock { WallClock { zone, now: Clock.now() } }

const name_hint = "A name needs a letter or a digit, and can't have a tab or a line break."

// Returns the name that was typed after the command, or asks for one if nothing was.
fn Session.name_from(edit self, operand: Str, question: Str, wanted: completion.Wanted) -> Name {
  if operand.is_empty() {
    return @dialog.ask(
      question,
      name_hint,
      names.parse,
      line => completion.offer(@desk, wanted, line),
    )
  }

  names.parse(operand) else fail Mistake { message: name_hint }
}

fn Session.ask_subjects(edit self, question: Str = "Subjects:") -> List<Name> {
  hint = "Give one subject or more, with commas between them."
  @dialog.ask(question, hint, names.parse_list, line => completion.offer(@desk, :subject, line))
}
