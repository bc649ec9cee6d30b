// These tests run the real main on a simulated machine.
import server/scenarios { CommandResult, run_command }

fn with_desk(scene: fn()) { scenarios.run(main, autostart: false, scene) }

// Runs the program once, and checks the whole dialog. The lines that begin with ">" are typed, and
// the others are what it has to print.
fn expect_dialog(transcript: Str) {
  var input = "", stdout = ""
  for line in transcript.lines() {
    if line.strip_prefix(">") is some(typed) {
      input.add("{typed}\n")
    } else {
      stdout.add("{line}\n")
    }
  }

  expect run_command("", input: input) == CommandResult { stdout }
}

test "editors join, declare conflicts and leave" with scenarios {
  with_desk(() => expect_dialog("""
    > editors
    No editors are on the desk.
    > join Ann Lee
    ann-lee has joined the desk.
    > join
    Name:
    > Joanna
    joanna has joined the desk.
    > join ann lee
    ann-lee is already on the desk.
    > conflict ann
    1.  ann-lee  0 stories
    2.  joanna   0 stories
    Which editor?
    > 1
    Subjects:
    > School Board, Acme Corp.
    ann-lee is barred from: school-board, acme-corp.
    > editors
    EDITOR   STORIES  CONFLICTS
    ann-lee  -        school-board, acme-corp
    joanna   -        -
    > leave lee
    ann-lee has left the desk.
    > join ANN LEE
    ann-lee has joined the desk. Still barred from: school-board, acme-corp.
    """))
}

test "a mistake is explained, and the desk goes on" with scenarios {
  with_desk(() => expect_dialog("""
    > dance\u{1b}
    There's no command "dance\u{fffd}". Type help for the list.
    >
    > quit now
    Type quit by itself.
    > join ?
    A name needs a letter or a digit.
    > leave bo
    No editor on the desk matches bo.
    > join
    Name:
    The input ended. Nothing has changed.
    """))
}

test "nothing is read after quit" with scenarios {
  with_desk(() => expect_dialog("> quit\n> help"))
}
