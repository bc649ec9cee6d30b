// These tests run the real main on a simulated machine.
import server/scenarios { move_clock, run_command, start_command }
import ./names { Gap, name, spell }
import ./end_to_end/driver { exchange, expect_dialog }
import ./end_to_end/setups { evening, filing, readying }

// In this zone, the machine starts at 18:00 on Monday 1 March 2027.
pub fn with_desk(scene: fn()) {
  scenarios.run(main, autostart: false, settings: ["TZ=JST-9"], scene)
}

// Starts at 23:00 on Thursday 7 January 2027.
pub fn with_late_desk(scene: fn()) {
  with_desk(() => {
    move_clock(5h - 24h * 53)
    scene()
  })
}

test "editors join, declare conflicts and leave" with scenarios {
  with_desk(() => expect_dialog("""
    > editors
    No editors are on the desk.
    > join Ann Lee
    ann-lee has joined the desk.
    > join
    Name:
    > Joanna
    joanna has joined the desk.
    > join ann lee
    ann-lee is already on the desk.
    > conflict Ann Lee
    Subjects:
    > School Board, Acme Corp.
    ann-lee is barred from: school-board, acme-corp.
    > editors
    EDITOR   STORIES  CONFLICTS
    ann-lee  -        school-board, acme-corp
    joanna   -        -
    > leave ann-lee
    ann-lee has left the desk.
    > join ANN LEE
    ann-lee has joined the desk. Still barred from: school-board, acme-corp.
    """))
}

test "part of an editor's name asks nothing and changes nothing" with scenarios {
  transcript = """
    > conflict ann
    No editor on the desk is called ann. Type the whole name: ann-lee, joanna.
    > leave ann
    No editor on the desk is called ann. Type the whole name: ann-lee, joanna.
    > leave jo
    No editor on the desk is called jo. Type the whole name: joanna.
    > leave zed
    No editor on the desk matches zed.
    > editors
    EDITOR   STORIES  CONFLICTS
    ann-lee  -        -
    bo       -        -
    joanna   -        -
    > conflict ANN LEE
    Subjects:
    > acme
    ann-lee is barred from: acme.
    """
  with_desk(() => expect_dialog(transcript, after: "join Joanna\njoin Ann Lee\njoin Bo\n"))
}

test "with Ann away, her name doesn't stand for Joanna" with scenarios {
  command = each("conflict ann", "leave ann", "conflict\nann", "leave\nann")
  with_desk(() => {
    result = run_command("", input: "join Joanna\n{command}\neditors\n")
    expect result.stdout.ends_with("""
      No editor on the desk is called ann. Type the whole name: joanna.
      EDITOR  STORIES  CONFLICTS
      joanna  -        -

      """)
  })
}

test "a mistake is explained, and the desk goes on" with scenarios {
  with_desk(() => expect_dialog("""
    > dance\u{1b}
    There's no command "dance\u{fffd}". Type help for the list.
    >
    > quit now
    Type quit by itself.
    > join ?
    A name needs a letter or a digit, and can't have a tab or a line break.
    > leave bo
    No editor on the desk matches bo.
    > join
    Name:
    The input ended. Nothing has changed.
    """))
}

test "nothing is read after quit" with scenarios {
  with_desk(() => expect_dialog("> quit\n> help"))
}

test "stories are filed, listed by deadline and found by part of a slug" with scenarios {
  with_desk(() => expect_dialog("""
    > list
    No stories are on the desk.
    > file City Budget
    From (reporter or wire):
    > R. Ortiz
    Subjects:
    > taxes, School Board
    Deadline:
    > 23:30
    Embargo (a time, or none):
    > 00:01
    Filed.
    Slug      city-budget
    From      R. Ortiz
    Subjects  taxes, school-board
    Deadline  Mon 23:30
    Embargo   Tue 00:01
    State     filed
    Editor    -
    > file state budget
    From (reporter or wire):
    > AP
    Subjects:
    > taxes
    Deadline:
    > 17:45
    Embargo (a time, or none):
    > None
    Filed.
    Slug      state-budget
    From      AP
    Subjects  taxes
    Deadline  Mon 17:45
    Embargo   none
    State     filed
    Editor    -
    > file city-budget
    There's already a story called city-budget.
    > list
    SLUG          DUE        STATE  EDITOR  WATCH
    state-budget  Mon 17:45  filed  -       late
    city-budget   Mon 23:30  filed  -       embargo Tue 00:01
    > find storm
    No story matches storm.
    > find udg
    1.  state-budget  Mon 17:45  filed  -  late
    2.  city-budget   Mon 23:30  filed  -  embargo Tue 00:01
    Which story?
    > state-budget
    Slug      state-budget
    From      AP
    Subjects  taxes
    Deadline  Mon 17:45
    Embargo   none
    State     filed
    Editor    -
    """))
}

test "a story isn't filed if its embargo is blank or can't be read" with scenarios {
  embargo = each("", "6am", "no")
  with_desk(() => {
    result = run_command("", input: "file storm\nAP\nweather\n22:00\n{embargo}\nlist\n")
    expect result.stdout.ends_with("Nothing has changed.\nNo stories are on the desk.\n")
  })
}

test "a plain menu takes a name as it was first typed" with scenarios {
  transcript = """
    > next
    1.  city-budget  Mon 23:30  filed  -
    Next story?
    > City Budget
    1.  ann-lee  0 stories
    Editor for city-budget?
    > Ann Lee
    city-budget is being edited (ann-lee).
    """
  setup = "join Ann Lee\n" + filing("City Budget", "taxes", "23:30")
  with_desk(() => expect_dialog(transcript, after: setup))
}

test "a name is taken as it was first typed, wherever it's asked for" (gaps: [List<Gap>; 2])
    with scenarios {
  (slug, editor) = (spell("Budget", gaps[0]), spell("AnnLee", gaps[1]))
  setup = "join {editor}\njoin al\n" + filing(slug, "taxes", "23:30") + filing("b", "x", "22:00")
  assigning =
    each("assign {slug}\n{editor}\n", "assign\n{slug}\n{editor}\n", "next\n{slug}\n{editor}\n")
  with_desk(() => {
    result = run_command("", input: "{setup}{assigning}leave\n{editor}\n")
    expect result.stdout.ends_with(
      "{name(editor)} has left the desk.\n{name(slug)} needs another editor.\n"
    )
  })
}

test "a story is edited, headlined and sent back" with scenarios {
  transcript = """
    > back budget
    No: that story is waiting to be assigned.
    > headline storm
    No: that story is being edited.
    > edited storm
    storm is waiting for its headline (ann).
    > headline storm
    Headline for storm:
    > Snow shuts schools
    storm is ready for release (ann).
    > back storm
    Note on storm:
    > Only two are shut
    storm is waiting for its headline (ann).
    > list
    SLUG    DUE        STATE     EDITOR  WATCH
    storm   Mon 21:00  headline  ann     sent back
    budget  Mon 23:30  filed     -       embargo Tue 00:01
    > find orm
    Slug      storm
    From      AP
    Subjects  weather
    Deadline  Mon 21:00
    Embargo   none
    State     headline
    Editor    ann
    Headline  Snow shuts schools
    Note      Only two are shut
    """
  with_desk(() => expect_dialog(transcript, after: evening() + "assign storm\nann\n"))
}

test "a release is confirmed, and is final" with scenarios {
  transcript = """
    > release budget
    No: that story is under embargo until Tue 00:01.
    > release storm
    Slug      storm
    From      AP
    Subjects  weather
    Deadline  Mon 21:00
    Embargo   none
    State     ready
    Editor    bo
    Headline  Big news
    Release storm? [y/N]
    > Yes
    storm has been released.
    > release storm
    No: that story has been released.
    > back storm
    No: that story has been released.
    > assign storm
    No: that story has been released.
    > list
    SLUG    DUE        STATE     EDITOR  WATCH
    budget  Mon 23:30  ready     bo      embargo Tue 00:01
    storm   Mon 21:00  released  -
    """
  with_desk(
    () => expect_dialog(transcript, after: evening() + readying("budget") + readying("storm"))
  )
}

test "nothing but a yes releases a story" with scenarios {
  answer = each("n\n", "\n", "yes please\n", "release storm\n", "")
  with_desk(() => {
    result = run_command("", input: "{evening()}{readying("storm")}release storm\n{answer}")
    expect result.stdout.contains("Release storm?") and not result.stdout.contains("been released")
  })
}

test "an embargo is judged by the clock at the moment of the yes" with scenarios {
  with_desk(() => {
    app = start_command("")
    held = "No: that story is under embargo until Tue 00:01."
    exchange(app, evening() + readying("budget"), "budget is ready for release (bo).")
    move_clock(6h)
    exchange(app, "release budget\n", held)
    move_clock(1m)
    exchange(app, "release budget\n", "Release budget? [y/N]")
    move_clock(-1m)
    exchange(app, "y\n", held)
    move_clock(1m)
    exchange(app, "release budget\ny\n", "budget has been released.")
  })
}

test "an embargo can be extended freely, but shortening it takes a yes" with scenarios {
  transcript = """
    > embargo budget
    budget is waiting to be assigned.
    Embargo (a time, or none):
    > 06:00
    budget has an embargo until Tue 06:00.
    > embargo budget
    budget is waiting to be assigned.
    Embargo (a time, or none):
    > 05:59
    budget is under embargo until Tue 06:00. Has that been cut short? [y/N]
    > n
    The embargo stands.
    > embargo budget
    budget is waiting to be assigned.
    Embargo (a time, or none):
    > none
    budget is under embargo until Tue 06:00. Has that been cut short? [y/N]
    > y
    budget has no embargo.
    > deadline budget
    budget is waiting to be assigned.
    Deadline:
    > 19:00
    budget is due at Mon 19:00.
    > list
    SLUG    DUE        STATE  EDITOR  WATCH
    budget  Mon 19:00  filed  -
    storm   Mon 21:00  filed  -
    """
  with_desk(() => expect_dialog(transcript, after: evening()))
}

test "a story is only filed with a lifted embargo after a yes" with scenarios {
  questions = """
    From (reporter or wire):
    > AP
    Subjects:
    > police
    Deadline:
    > 23:30
    Embargo (a time, or none):
    """
  with_late_desk(() => expect_dialog("""
    > file fire
    {questions}
    > 2027-01-07 00:01
    An embargo until Thu 00:01 has already lifted. Is that right? [y/N]
    > n
    Nothing has changed.
    > list
    No stories are on the desk.
    > file fire
    {questions}
    > 2027-01-07 00:01
    An embargo until Thu 00:01 has already lifted. Is that right? [y/N]
    > y
    Filed.
    Slug      fire
    From      AP
    Subjects  police
    Deadline  Thu 23:30
    Embargo   Thu 00:01
    State     filed
    Editor    -
    > file flood
    {questions}
    > 00:01
    Filed.
    Slug      flood
    From      AP
    Subjects  police
    Deadline  Thu 23:30
    Embargo   Fri 00:01
    State     filed
    Editor    -
    """))
}

test "putting a lifted embargo in place of a live one takes two yeses" with scenarios {
  asking = """
    > embargo fire
    fire is waiting to be assigned.
    Embargo (a time, or none):
    > 2027-01-07 22:00
    An embargo until Thu 22:00 has already lifted. Is that right? [y/N]
    """
  transcript = """
    {asking}
    >
    Nothing has changed.
    {asking}
    > y
    fire is under embargo until Fri 06:00. Has that been cut short? [y/N]
    > n
    The embargo stands.
    {asking}
    > y
    fire is under embargo until Fri 06:00. Has that been cut short? [y/N]
    > y
    fire has an embargo until Thu 22:00.
    > deadline fire
    fire is waiting to be assigned.
    Deadline:
    > 2027-01-07 22:00
    fire is due at Thu 22:00.
    """
  with_late_desk(() => expect_dialog(transcript, after: filing("fire", "police", "23:30", "06:00")))
}

test "an embargo is questioned if it lifted while the slot was typing it" with scenarios {
  with_late_desk(() => {
    app = start_command("")
    exchange(app, "file fire\nAP\npolice\n23:30\n", "Embargo (a time, or none):")
    move_clock(5m)
    question = "An embargo until Thu 23:05 has already lifted. Is that right? [y/N]"
    exchange(app, "2027-01-07 23:05\n", question)
  })
}

test "spike removes an unreleased story, and clear the released ones" with scenarios {
  transcript = """
    > spike storm
    No: that story has been released.
    > clear
    Forget 1 released story? [y/N]
    > y
    Cleared 1 released story.
    > clear
    There are no released stories to clear.
    > spike budget
    budget is waiting to be assigned.
    Spike budget? [y/N]
    >
    budget stays.
    > spike budget
    budget is waiting to be assigned.
    Spike budget? [y/N]
    > y
    budget is spiked.
    > list
    No stories are on the desk.
    """
  released = evening() + readying("storm") + "release storm\ny\n"
  with_desk(() => expect_dialog(transcript, after: released))
}

test "a subject that isn't UTF-8 is refused, and not read as another" with scenarios {
  with_desk(() => {
    result = run_command("", input: concat(["join ann\nconflict ann\ncaf", [0xe9], "\neditors\n"]))
    expect result.stdout.contains("That isn't UTF-8. Nothing has changed.\n")
    expect result.stdout.ends_with("ann     -        -\n")
  })
}

test "a command that isn't UTF-8 is refused, and not read as another" with scenarios {
  command = each("join", "leave")
  with_desk(() => {
    input = concat(["join karen\n{command} Ren", [0xe9], "\neditors\n"])
    expect run_command("", input: input).stdout == """
      karen has joined the desk.
      That isn't UTF-8. Nothing has changed.
      EDITOR  STORIES  CONFLICTS
      karen   -        -

      """
  })
}
