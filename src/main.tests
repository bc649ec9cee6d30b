// These tests run the real main on a simulated machine.
import server/scenarios { CommandResult, run_command }

// In this zone, the machine starts at 18:00 on Monday 1 March 2027.
fn with_desk(scene: fn()) {
  scenarios.run(main, autostart: false, settings: ["TZ=JST-9"], scene)
}

// Runs the program once, and checks the whole dialog. The lines that begin with ">" are typed, and
// the others are what it has to print.
fn expect_dialog(transcript: Str) {
  var input = "", stdout = ""
  for line in transcript.lines() {
    if line.strip_prefix(">") is some(typed) {
      input.add("{typed}\n")
    } else {
      stdout.add("{line}\n")
    }
  }

  expect run_command("", input: input) == CommandResult { stdout }
}

test "editors join, declare conflicts and leave" with scenarios {
  with_desk(() => expect_dialog("""
    > editors
    No editors are on the desk.
    > join Ann Lee
    ann-lee has joined the desk.
    > join
    Name:
    > Joanna
    joanna has joined the desk.
    > join ann lee
    ann-lee is already on the desk.
    > conflict ann
    1.  ann-lee  0 stories
    2.  joanna   0 stories
    Which editor?
    > 1
    Subjects:
    > School Board, Acme Corp.
    ann-lee is barred from: school-board, acme-corp.
    > editors
    EDITOR   STORIES  CONFLICTS
    ann-lee  -        school-board, acme-corp
    joanna   -        -
    > leave lee
    ann-lee has left the desk.
    > join ANN LEE
    ann-lee has joined the desk. Still barred from: school-board, acme-corp.
    """))
}

test "a mistake is explained, and the desk goes on" with scenarios {
  with_desk(() => expect_dialog("""
    > dance\u{1b}
    There's no command "dance\u{fffd}". Type help for the list.
    >
    > quit now
    Type quit by itself.
    > join ?
    A name needs a letter or a digit.
    > leave bo
    No editor on the desk matches bo.
    > join
    Name:
    The input ended. Nothing has changed.
    """))
}

test "nothing is read after quit" with scenarios {
  with_desk(() => expect_dialog("> quit\n> help"))
}

test "stories are filed, listed by deadline and found by part of a slug" with scenarios {
  with_desk(() => expect_dialog("""
    > list
    No stories are on the desk.
    > file City Budget
    From (reporter or wire):
    > R. Ortiz
    Subjects:
    > taxes, School Board
    Deadline:
    > 23:30
    Embargo (a time, or none):
    > 00:01
    Filed.
    Slug      city-budget
    From      R. Ortiz
    Subjects  taxes, school-board
    Deadline  Mon 23:30
    Embargo   Tue 00:01
    State     filed
    Editor    -
    > file state budget
    From (reporter or wire):
    > AP
    Subjects:
    > taxes
    Deadline:
    > 17:45
    Embargo (a time, or none):
    > None
    Filed.
    Slug      state-budget
    From      AP
    Subjects  taxes
    Deadline  Mon 17:45
    Embargo   none
    State     filed
    Editor    -
    > file city-budget
    There's already a story called city-budget.
    > list
    SLUG          DUE        STATE  EDITOR  WATCH
    state-budget  Mon 17:45  filed  -       late
    city-budget   Mon 23:30  filed  -       embargo Tue 00:01
    > find storm
    No story matches storm.
    > find udg
    1.  state-budget  Mon 17:45  filed  -  late
    2.  city-budget   Mon 23:30  filed  -  embargo Tue 00:01
    Which story?
    > state-budget
    Slug      state-budget
    From      AP
    Subjects  taxes
    Deadline  Mon 17:45
    Embargo   none
    State     filed
    Editor    -
    """))
}

test "a story isn't filed if its embargo is blank or can't be read" with scenarios {
  embargo = each("", "6am", "no")
  with_desk(() => {
    result = run_command("", input: "file storm\nAP\nweather\n22:00\n{embargo}\nlist\n")
    expect result.stdout.ends_with("Nothing has changed.\nNo stories are on the desk.\n")
  })
}
