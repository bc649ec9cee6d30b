// copydesk: the story queue of a night copy desk.
import cli
import error
import io
import system
import zone
import ./commands
import ./desk
import ./dialog
import ./session { Session }
import ./storage
import ./views

// Runs a copy desk's story queue. Type help at its prompt for the commands.
data Options {
  folder: cli.File?,  // where the desk is saved (default: data)
}

Options is cli.Cli { folder as "FOLDER" }

// A story is only released after a yes to the same command's question, and by the clock's time.
claim before desk.Desk.release(_, _, now) inside session.Session.step {
  last dialog.Dialog.confirm returned true and last Clock.now returned now
}

// The clock is read after that yes, since it may have been corrected while the question was open.
claim before desk.Desk.release(_, _, _) inside session.Session.step {
  after dialog.Dialog.confirm returned true { Clock.now returned _ }
}

// The yes is to a question that names that story.
claim before desk.Desk.release(current, id, _) inside session.Session.step {
  last dialog.Dialog.confirm(_, question) returned true
    and question == "Release {current.stories.at(id).slug}?"
}

// That story's card, as it now stands, is the last thing that's shown before the question. It takes
// two claims: the card is made before the yes, and a card is always shown just before a question.
claim before desk.Desk.release(current, id, _) inside session.Session.step {
  last views.story_card(shown_desk, shown, _) returned _
    and identical(shown_desk, current)
    and shown == id
    and after views.story_card(_, _, _) returned _ { dialog.Dialog.confirm returned true }
}

claim before dialog.Dialog.confirm(_, _) inside session.Session.step {
  every views.story_card(_, _, _) returned card {
    last dialog.say(said) returned _ and said == card
  }
}

// One yes releases one story.
claim before desk.Desk.release(_, _, _) inside session.Session.step { not desk.Desk.release called }

// An embargo is only set to what the slot typed.
claim before desk.Desk.set_embargo(_, _, embargo) inside session.Session.step {
  last session.Session.ask_embargo returned embargo
}

// That function's own claim says that cutting short an embargo takes a yes.
claim never uses desk.Desk.set_embargo except [session.Session.change_embargo]

// Only these commands add a story or take one off the desk, and each has its own claims. Loading
// the saved desk adds stories too, which is only tested.
claim never uses desk.Desk.add_story except [session.Session.file, storage.open]

claim never uses desk.Desk.remove_story except [
  session.Session.spike,
  session.Session.clear_released,
]

// Only a command bars an editor or removes one, and `step` claims that their whole name was typed.
claim never uses desk.Desk.declare except [session.Session.step, storage.open]

claim never uses desk.Desk.remove_editor except [session.Session.step]

// Only `handover` hands stories over, and its own claims say whose, and to whom.
claim never uses desk.Desk.hand_over except [session.Session.hand_over]

// A story only goes back when the slot has typed `back`.
claim before desk.Desk.send_back(_, _, _) inside session.Session.step {
  last commands.parse returned (:back, _) and not desk.Desk.send_back called
}

// A link is only removed after a yes, in the same command, to a question that names both subjects.
claim before desk.Desk.unlink(_, a, b) inside session.Session.step {
  last dialog.Dialog.confirm(_, question) returned true and question == "Unlink {a} from {b}?"
}

// Once the folder is open, only `save` writes there, and its own claim says what it may replace.
claim never uses io.save except [storage.Storage.save]

claim never uses files except [files.read, storage.open, storage.Storage.save]

// A reply is only shown once the desk has been saved, even if it hasn't changed. If a save fails,
// the program stops, so that the slot never works on a desk that the next run wouldn't have.
fn run(folder: Path) {
  claim before storage.Storage.save(_, saving) {
    last session.Session.step(stepped) returned _ and identical(saving, stepped.desk)
  }

  claim before dialog.say(_) {
    after session.Session.step returned some(_) { storage.Storage.save returned _ }
  }

  // However the slot finishes, the run only ends well if a save came last.
  claim if succeeds {
    after session.Session.step returned _ { storage.Storage.save returned _ }
  }

  local_zone = zone.local(system.time_zone())
  var (saved, opened) = storage.open(folder)
  var session = Session(opened, local_zone)
  loop {
    reply = session.step()
    saved.save(session.desk) catch e {
      unsaved: LogLine = if saved.is_behind(session.desk) { "that change" } else { "the desk" }
      fail error.other("{unsaved} may not have been saved: {e}")
    }

    dialog.say(reply else return)
  }
}

fn main() -> u8 {
  options = cli.read<Options>("copydesk") catch e { return cli.report(e) }
  run(if options.folder is some(folder) { folder.path() } else { "data" }) catch e {
    return io.report(1, "copydesk: {e}")
  }

  0
}
