// How commands and answers are read without a terminal.
import server/scenarios { run_command }
import ../main { with_desk }
import ../names { Gap, name, spell }
import ./driver { expect_dialog }
import ./setups { filing }

test "a mistake is explained, and the desk goes on" with scenarios {
  with_desk(() => expect_dialog("""
    > dance\u{1b}
    There's no command "dance\u{fffd}". Type help for the list.
    >
    > quit now
    Type quit by itself.
    > join ?
    A name needs a letter or a digit, and can't have a tab or a line break.
    > leave bo
    No editor on the desk matches bo.
    > join
    Name:
    The input ended. Nothing has changed.
    """))
}

test "nothing is read after quit" with scenarios {
  with_desk(() => expect_dialog("> quit\n> help"))
}

test "a plain menu takes a name as it was first typed" with scenarios {
  transcript = """
    > next
    1.  city-budget  Mon 23:30  filed  -
    Next story?
    > City Budget
    1.  ann-lee  0 stories
    Editor for city-budget?
    > Ann Lee
    city-budget is being edited (ann-lee).
    """
  setup = "join Ann Lee\n" + filing("City Budget", "taxes", "23:30")
  with_desk(() => expect_dialog(transcript, after: setup))
}

test "a plain menu takes a number as its row, though another row has that slug" with scenarios {
  transcript = """
    > next
    1.  2  2099-01-08 21:00  filed  -
    2.  1  2099-01-08 23:30  filed  -
    Next story?
    > 1
    1.  ann  0 stories
    Editor for 2?
    > ann
    2 is being edited (ann).
    > assign 1
    1.  ann  1 story
    Editor for 1?
    > ann
    1 is being edited (ann).
    """
  setup =
    "join Ann\n" + filing("2", "news", "2099-01-08 21:00") + filing("1", "news", "2099-01-08 23:30")
  with_desk(() => expect_dialog(transcript, after: setup))
}

test "a name is taken as it was first typed, wherever it's asked for" (gaps: [List<Gap>; 2])
    with scenarios {
  (slug, editor) = (spell("Budget", gaps[0]), spell("AnnLee", gaps[1]))
  setup = "join {editor}\njoin al\n" + filing(slug, "taxes", "23:30") + filing("b", "x", "22:00")
  assigning =
    each("assign {slug}\n{editor}\n", "assign\n{slug}\n{editor}\n", "next\n{slug}\n{editor}\n")
  with_desk(() => {
    result = run_command("", input: "{setup}{assigning}leave\n{editor}\n")
    expect result.stdout.ends_with(
      "{name(editor)} has left the desk.\n{name(slug)} needs another editor.\n"
    )
  })
}

test "a subject that isn't UTF-8 is refused, and not read as another" with scenarios {
  with_desk(() => {
    result = run_command("", input: concat(["join ann\nconflict ann\ncaf", [0xe9], "\neditors\n"]))
    expect result.stdout.contains("That isn't UTF-8. Nothing has changed.\n")
    expect result.stdout.ends_with("ann     -        -\n")
  })
}

test "a command that isn't UTF-8 is refused, and not read as another" with scenarios {
  command = each("join", "leave")
  with_desk(() => {
    input = concat(["join karen\n{command} Ren", [0xe9], "\neditors\n"])
    expect run_command("", input: input).stdout == """
      karen has joined the desk.
      That isn't UTF-8. Nothing has changed.
      EDITOR  STORIES  CONFLICTS
      karen   -        -

      """
  })
}
