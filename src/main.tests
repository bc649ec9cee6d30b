// These tests run the real main on a simulated machine.
import server/scenarios { move_clock, run_command }
import ./names { Gap, name, spell }
import ./end_to_end/driver { expect_dialog }
import ./end_to_end/setups { filing }

// In this zone, the machine starts at 18:00 on Monday 1 March 2027.
pub fn with_desk(scene: fn()) {
  scenarios.run(main, autostart: false, settings: ["TZ=JST-9"], scene)
}

// Starts at 23:00 on Thursday 7 January 2027.
pub fn with_late_desk(scene: fn()) {
  with_desk(() => {
    move_clock(5h - 24h * 53)
    scene()
  })
}

test "editors join, declare conflicts and leave" with scenarios {
  with_desk(() => expect_dialog("""
    > editors
    No editors are on the desk.
    > join Ann Lee
    ann-lee has joined the desk.
    > join
    Name:
    > Joanna
    joanna has joined the desk.
    > join ann lee
    ann-lee is already on the desk.
    > conflict Ann Lee
    Subjects:
    > School Board, Acme Corp.
    ann-lee is barred from: school-board, acme-corp.
    > editors
    EDITOR   STORIES  CONFLICTS
    ann-lee  -        school-board, acme-corp
    joanna   -        -
    > leave ann-lee
    ann-lee has left the desk.
    > join ANN LEE
    ann-lee has joined the desk. Still barred from: school-board, acme-corp.
    """))
}

test "part of an editor's name asks nothing and changes nothing" with scenarios {
  transcript = """
    > conflict ann
    No editor on the desk is called ann. Type the whole name: ann-lee, joanna.
    > leave ann
    No editor on the desk is called ann. Type the whole name: ann-lee, joanna.
    > leave jo
    No editor on the desk is called jo. Type the whole name: joanna.
    > leave zed
    No editor on the desk matches zed.
    > editors
    EDITOR   STORIES  CONFLICTS
    ann-lee  -        -
    bo       -        -
    joanna   -        -
    > conflict ANN LEE
    Subjects:
    > acme
    ann-lee is barred from: acme.
    """
  with_desk(() => expect_dialog(transcript, after: "join Joanna\njoin Ann Lee\njoin Bo\n"))
}

test "with Ann away, her name doesn't stand for Joanna" with scenarios {
  command = each("conflict ann", "leave ann", "conflict\nann", "leave\nann")
  with_desk(() => {
    result = run_command("", input: "join Joanna\n{command}\neditors\n")
    expect result.stdout.ends_with("""
      No editor on the desk is called ann. Type the whole name: joanna.
      EDITOR  STORIES  CONFLICTS
      joanna  -        -

      """)
  })
}

test "a mistake is explained, and the desk goes on" with scenarios {
  with_desk(() => expect_dialog("""
    > dance\u{1b}
    There's no command "dance\u{fffd}". Type help for the list.
    >
    > quit now
    Type quit by itself.
    > join ?
    A name needs a letter or a digit, and can't have a tab or a line break.
    > leave bo
    No editor on the desk matches bo.
    > join
    Name:
    The input ended. Nothing has changed.
    """))
}

test "nothing is read after quit" with scenarios {
  with_desk(() => expect_dialog("> quit\n> help"))
}

test "a plain menu takes a name as it was first typed" with scenarios {
  transcript = """
    > next
    1.  city-budget  Mon 23:30  filed  -
    Next story?
    > City Budget
    1.  ann-lee  0 stories
    Editor for city-budget?
    > Ann Lee
    city-budget is being edited (ann-lee).
    """
  setup = "join Ann Lee\n" + filing("City Budget", "taxes", "23:30")
  with_desk(() => expect_dialog(transcript, after: setup))
}

test "a name is taken as it was first typed, wherever it's asked for" (gaps: [List<Gap>; 2])
    with scenarios {
  (slug, editor) = (spell("Budget", gaps[0]), spell("AnnLee", gaps[1]))
  setup = "join {editor}\njoin al\n" + filing(slug, "taxes", "23:30") + filing("b", "x", "22:00")
  assigning =
    each("assign {slug}\n{editor}\n", "assign\n{slug}\n{editor}\n", "next\n{slug}\n{editor}\n")
  with_desk(() => {
    result = run_command("", input: "{setup}{assigning}leave\n{editor}\n")
    expect result.stdout.ends_with(
      "{name(editor)} has left the desk.\n{name(slug)} needs another editor.\n"
    )
  })
}

test "a subject that isn't UTF-8 is refused, and not read as another" with scenarios {
  with_desk(() => {
    result = run_command("", input: concat(["join ann\nconflict ann\ncaf", [0xe9], "\neditors\n"]))
    expect result.stdout.contains("That isn't UTF-8. Nothing has changed.\n")
    expect result.stdout.ends_with("ann     -        -\n")
  })
}

test "a command that isn't UTF-8 is refused, and not read as another" with scenarios {
  command = each("join", "leave")
  with_desk(() => {
    input = concat(["join karen\n{command} Ren", [0xe9], "\neditors\n"])
    expect run_command("", input: input).stdout == """
      karen has joined the desk.
      That isn't UTF-8. Nothing has changed.
      EDITOR  STORIES  CONFLICTS
      karen   -        -

      """
  })
}
