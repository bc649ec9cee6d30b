// Joining and leaving the desk, and naming an editor.
import server/scenarios { run_command }
import ../main { with_desk }
import ./driver { expect_dialog }

test "editors join, declare conflicts and leave" with scenarios {
  with_desk(() => expect_dialog("""
    > editors
    No editors are on the desk.
    > join Ann Lee
    ann-lee has joined the desk.
    > join
    Name:
    > Joanna
    joanna has joined the desk.
    > join ann lee
    ann-lee is already on the desk.
    > conflict Ann Lee
    Subjects:
    > School Board, Acme Corp.
    ann-lee is barred from: school-board, acme-corp.
    > editors
    EDITOR   STORIES  CONFLICTS
    ann-lee  -        school-board, acme-corp
    joanna   -        -
    > leave ann-lee
    ann-lee has left the desk.
    > join ANN LEE
    ann-lee has joined the desk. Still barred from: school-board, acme-corp.
    """))
}

test "part of an editor's name asks nothing and changes nothing" with scenarios {
  transcript = """
    > conflict ann
    No editor on the desk is called ann. Type the whole name: ann-lee, joanna.
    > leave ann
    No editor on the desk is called ann. Type the whole name: ann-lee, joanna.
    > leave jo
    No editor on the desk is called jo. Type the whole name: joanna.
    > leave zed
    No editor on the desk matches zed.
    > editors
    EDITOR   STORIES  CONFLICTS
    ann-lee  -        -
    bo       -        -
    joanna   -        -
    > conflict ANN LEE
    Subjects:
    > acme
    ann-lee is barred from: acme.
    """
  with_desk(() => expect_dialog(transcript, after: "join Joanna\njoin Ann Lee\njoin Bo\n"))
}

test "with Ann away, her name doesn't stand for Joanna" with scenarios {
  command = each("conflict ann", "leave ann", "conflict\nann", "leave\nann")
  with_desk(() => {
    result = run_command("", input: "join Joanna\n{command}\neditors\n")
    expect result.stdout.ends_with("""
      No editor on the desk is called ann. Type the whole name: joanna.
      EDITOR  STORIES  CONFLICTS
      joanna  -        -

      """)
  })
}
