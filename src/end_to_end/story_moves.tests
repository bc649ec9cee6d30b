// Filing a story, and taking it through its states.
import server/scenarios { run_command }
import ../main { with_desk }
import ./driver { expect_dialog }
import ./setups { evening, readying }

test "stories are filed, listed by deadline and found by part of a slug" with scenarios {
  with_desk(() => expect_dialog("""
    > list
    No stories are on the desk.
    > file City Budget
    From (reporter or wire):
    > R. Ortiz
    Subjects:
    > taxes, School Board
    Deadline:
    > 23:30
    Embargo (a time, or none):
    > 00:01
    Filed.
    Slug      city-budget
    From      R. Ortiz
    Subjects  taxes, school-board
    Deadline  Mon 23:30
    Embargo   Tue 00:01
    State     filed
    Editor    -
    > file state budget
    From (reporter or wire):
    > AP
    Subjects:
    > taxes
    Deadline:
    > 17:45
    Embargo (a time, or none):
    > None
    Filed.
    Slug      state-budget
    From      AP
    Subjects  taxes
    Deadline  Mon 17:45
    Embargo   none
    State     filed
    Editor    -
    > file city-budget
    There's already a story called city-budget.
    > list
    SLUG          DUE        STATE  EDITOR  WATCH
    state-budget  Mon 17:45  filed  -       late
    city-budget   Mon 23:30  filed  -       embargo Tue 00:01
    > find storm
    No story matches storm.
    > find udg
    1.  state-budget  Mon 17:45  filed  -  late
    2.  city-budget   Mon 23:30  filed  -  embargo Tue 00:01
    Which story?
    > state-budget
    Slug      state-budget
    From      AP
    Subjects  taxes
    Deadline  Mon 17:45
    Embargo   none
    State     filed
    Editor    -
    """))
}

test "a story is edited, headlined and sent back" with scenarios {
  transcript = """
    > back budget
    No: that story is waiting to be assigned.
    > headline storm
    No: that story is being edited.
    > edited storm
    storm is waiting for its headline (ann).
    > headline storm
    Headline for storm:
    > Snow shuts schools
    storm is ready for release (ann).
    > back storm
    Note on storm:
    > Only two are shut
    storm is waiting for its headline (ann).
    > list
    SLUG    DUE        STATE     EDITOR  WATCH
    storm   Mon 21:00  headline  ann     sent back
    budget  Mon 23:30  filed     -       embargo Tue 00:01
    > find orm
    Slug      storm
    From      AP
    Subjects  weather
    Deadline  Mon 21:00
    Embargo   none
    State     headline
    Editor    ann
    Headline  Snow shuts schools
    Note      Only two are shut
    """
  with_desk(() => expect_dialog(transcript, after: evening() + "assign storm\nann\n"))
}

test "a release is confirmed, and is final" with scenarios {
  transcript = """
    > release budget
    No: that story is under embargo until Tue 00:01.
    > release storm
    Slug      storm
    From      AP
    Subjects  weather
    Deadline  Mon 21:00
    Embargo   none
    State     ready
    Editor    bo
    Headline  Big news
    Release storm? [y/N]
    > Yes
    storm has been released.
    > release storm
    No: that story has been released.
    > back storm
    No: that story has been released.
    > assign storm
    No: that story has been released.
    > list
    SLUG    DUE        STATE     EDITOR  WATCH
    budget  Mon 23:30  ready     bo      embargo Tue 00:01
    storm   Mon 21:00  released  -
    """
  with_desk(
    () => expect_dialog(transcript, after: evening() + readying("budget") + readying("storm"))
  )
}

test "nothing but a yes releases a story" with scenarios {
  answer = each("n\n", "\n", "yes please\n", "release storm\n", "")
  with_desk(() => {
    result = run_command("", input: "{evening()}{readying("storm")}release storm\n{answer}")
    expect result.stdout.contains("Release storm?") and not result.stdout.contains("been released")
  })
}

test "spike removes an unreleased story, and clear the released ones" with scenarios {
  transcript = """
    > spike storm
    No: that story has been released.
    > clear
    Forget 1 released story? [y/N]
    > y
    Cleared 1 released story.
    > clear
    There are no released stories to clear.
    > spike budget
    budget is waiting to be assigned.
    Spike budget? [y/N]
    >
    budget stays.
    > spike budget
    budget is waiting to be assigned.
    Spike budget? [y/N]
    > y
    budget is spiked.
    > list
    No stories are on the desk.
    """
  released = evening() + readying("storm") + "release storm\ny\n"
  with_desk(() => expect_dialog(transcript, after: released))
}
