// Opening a file that an older version saved, or one that's damaged.
import server/scenarios { CommandResult, read_file, run_command, write_file }
import ../main { with_desk }
import ./driver { desk_file, expect_dialog, saved_desk }
import ./setups { evening, giving, readying }

// Writes a file as an older version did, with no links and no record of who took a step. Its one
// editor has all the stories. A conflict is an editor and a subject, and a story a slug and a
// subject.
fn write_older_desk(
  editor: Str,
  conflicts: [(Str, Str)],
  stories: [(Str, Str)],
  progress: Str = `"state": "editing"`,
) {
  declared = conflicts.map(((who, subject)) => """
    \{"editor": "{who}", "subject": "{subject}"}
    """)
  assigned = stories.map(((slug, subject)) => """
    \{"editor": "{editor}", "story": \{"slug": "{slug}", "source": "AP", "subjects": ["{subject}"],
    "deadline": "2099-01-08T14:30:00Z", {progress}}}
    """)
  contents = """
    \{"editors": ["{editor}"], "conflicts": [{declared.join(", ")}],
    "stories": [{assigned.join(", ")}]}
    """
  write_file(desk_file, contents)
}

test "an older file opens, without an editor whose conflict had been missed" with scenarios {
  with_desk(() => {
    _ = run_command("", input: evening() + "assign storm\nann\n")
    saved = saved_desk()
    write_file(desk_file, saved.replace("weather", "schoolboard"))
    result = run_command("", input: "edited storm\n")
    expect result == CommandResult {
      stdout: "No: that story needs an editor first.\n",
      stderr: "copydesk: ann has a conflict with school-board. storm needs another editor.\n",
    }
  })
}

test "an older file opens, without an editor whose conflict had other accents" with scenarios {
  (editor, subject) = each(("josé", "nestle"), ("jose", "nestlé"))
  with_desk(() => {
    write_older_desk(editor, conflicts: [("josé", "nestlé")], stories: [("cocoa", subject)])
    expect run_command("", input: "edited cocoa\n") == CommandResult {
      stdout: "No: that story needs an editor first.\n",
      stderr: "copydesk: josé has a conflict with nestlé. cocoa needs another editor.\n",
    }
  })
}

test "an older file opens, without an editor whom a private-use character let past" with scenarios {
  with_desk(() => {
    write_older_desk("ann", conflicts: [("ann", "apple")], stories: [("phone", "\u{f8ff}apple")])
    expect run_command("", input: "edited phone\n") == CommandResult {
      stdout: "No: that story needs an editor first.\n",
      stderr: "copydesk: ann has a conflict with apple. phone needs another editor.\n",
    }
  })
}

test "a missed accent is told before a private-use character, and each only once" with scenarios {
  with_desk(() => {
    write_older_desk("ann", conflicts: [("ann", "nestlé"), ("ann", "apple")], stories: [
      ("phone", "\u{f8ff}apple"),
      ("cocoa", "nestle"),
    ])
    expect run_command("", input: "quit\n") == CommandResult {
      stderr: """
        copydesk: ann has a conflict with nestlé. cocoa needs another editor.
        copydesk: ann has a conflict with apple. phone needs another editor.

        """,
    }

    expect_dialog("""
      > list
      SLUG   DUE               STATE    EDITOR  WATCH
      cocoa  2099-01-08 23:30  editing  -
      phone  2099-01-08 23:30  editing  -
      """)
  })
}

test "an older file opens, though its names only differed by private-use characters"
    with scenarios {
  // Each Q stands for the Apple logo.
  setup = "join Ann\njoin AnnQ\njoin Q\nconflict AnnQ\nAlphabet, Q\n"
    + "same QApple\nApple\nunder QGoogle\nAlphabet\n"
    + giving("Qdeal", "ann", subjects: "Google")
    + giving("deal", "annq", subjects: "QApple, Apple")
    + giving("logo", "ann", subjects: "Q")
  with_desk(() => {
    _ = run_command("", input: setup)
    saved = saved_desk()
    write_file(desk_file, saved.replace("q", "\u{f8ff}"))
    expect run_command("", input: "quit\n") == CommandResult {
      stderr: """
        copydesk: A name with no letters is now uf8ff.
        copydesk: Two editors called ann are now one.
        copydesk: A second story called deal is now deal-2.
        copydesk: ann has a conflict with uf8ff. logo needs another editor.
        copydesk: ann has a conflict with alphabet, which covers google. deal-2 needs another editor.

        """,
    }

    expect_dialog("""
      > editors
      EDITOR  STORIES  CONFLICTS
      ann     deal     alphabet, uf8ff
      uf8ff   -        -
      > subjects
      SUBJECT   STORIES  BARS  LINKS
      alphabet  0        ann   -
      apple     1        -     -
      google    1        ann   under alphabet
      uf8ff     1        ann   -
      """)
  })
}

test "a saved acmetm stays as it is, and can be linked" with scenarios {
  transcript = """
    > same acmetm
    Same as:
    > Acme™
    acmetm is the same as acme.
    ann has a conflict with acme, which covers acmetm.
    deal needs another editor.
    """
  with_desk(() => {
    _ = run_command("", input: "join Ann\nconflict Ann\nAcme\n" + giving("deal", "ann", "acmetm"))
    expect_dialog(transcript)
  })
}

test "the steps in an older file have no record, and give no caution" with scenarios {
  with_desk(() => {
    ready = `"state": "ready", "headline": "Big news", "send_backs": []`
    write_older_desk("ann", conflicts: [], stories: [("merger", "acme")], progress: ready)
    result = run_command("", input: "conflict ann\nacme\nfind merger\n")
    expect result.stdout.ends_with("Editor    -\nHeadline  Big news\n")
  })
}

test "a damaged file is reported and left alone" with scenarios {
  with_desk(() => {
    write_file(desk_file, `{"editors": [`)
    result = run_command("", input: "join ann\n")
    expect result.exit_code == 1 and result.stderr.starts_with("copydesk: desk.json is damaged")
    expect read_file(desk_file) == `{"editors": [`
  })
}

test "a file that gives a story to a barred or missing editor is reported" with scenarios {
  (editor, why) = each(
    ("ann", "ann has a conflict with school-board."),
    ("cy", "a story has an editor that it can't have"),
  )
  with_desk(() => {
    _ = run_command("", input: evening() + readying("budget"))
    saved = saved_desk()
    write_file(desk_file, saved.replace(`"editor": "bo"`, "\"editor\": \"{editor}\""))
    expect run_command("", input: "list\n")
      == CommandResult { exit_code: 1, stderr: "copydesk: desk.json is damaged: {why}\n" }
  })
}

test "an editor that a story can't have is reported ahead of their conflict" with scenarios {
  released = `"state": "released", "headline": "Big news", "released_at": "2027-03-01T08:00:00Z"`
  (from, to) = each(
    (`"editors": ["ann"]`, `"editors": []`),
    (`"state": "editing"`, `"state": "filed"`),
    (`"state": "editing"`, released),
  )
  with_desk(() => {
    write_older_desk("ann", conflicts: [("ann", "acme")], stories: [("deal", "acme")])
    write_file(desk_file, saved_desk().replace(from, to))
    expect run_command("", input: "list\n") == CommandResult {
      exit_code: 1,
      stderr: "copydesk: desk.json is damaged: a story has an editor that it can't have\n",
    }
  })
}

test "a missed conflict is still told if damage is found after it" with scenarios {
  stories = [("cocoa", "nestle"), ("milk", "nestlé")]
  with_desk(() => {
    write_older_desk("ann", conflicts: [("ann", "nestlé")], stories: stories)
    expect run_command("", input: "list\n") == CommandResult {
      exit_code: 1,
      stderr: """
        copydesk: ann has a conflict with nestlé. cocoa needs another editor.
        copydesk: desk.json is damaged: ann has a conflict with nestlé.

        """,
    }
  })
}
