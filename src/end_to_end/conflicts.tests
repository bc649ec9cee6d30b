// Who is barred from a story, and the cautions and warnings that go with that.
import server/scenarios { run_command, start_command }
import ../main { with_desk, with_late_desk }
import ./driver { exchange, expect_dialog }
import ./setups { evening, filing, giving }

test "the slot picks by deadline, and can't pick an editor who has a conflict" with scenarios {
  transcript = """
    > next
    1.  storm   Mon 21:00  filed  -
    2.  budget  Mon 23:30  filed  -  embargo Tue 00:01
    Next story?
    > 1
    1.  ann  0 stories
    2.  bo   0 stories
    Editor for storm?
    > bo
    storm is being edited (bo).
    > assign bud
    ann has a conflict with school-board.
    1.  bo  1 story
    Editor for budget?
    > ann
    Type a row's number or its name. Nothing has changed.
    > next
    1.  budget  Mon 23:30  filed  -  embargo Tue 00:01
    Next story?
    > 1
    ann has a conflict with school-board.
    1.  bo  1 story
    Editor for budget?
    > 1
    budget is being edited (bo).
    > next
    No story is waiting for an editor.
    > conflict bo
    Subjects:
    > taxes
    bo is barred from: taxes.
    budget needs another editor.
    > edited budget
    No: that story needs an editor first.
    > assign budget
    ann has a conflict with school-board.
    bo has a conflict with taxes.
    No editor on the desk can take budget.
    """
  with_desk(() => expect_dialog(transcript, after: evening()))
}

test "a new subject can cost a story its editor" with scenarios {
  transcript = """
    > tag storm
    storm is being edited (ann).
    Subjects:
    > school board, roads
    storm is about: weather, school-board, roads.
    ann has a conflict with school-board.
    storm needs another editor.
    """
  with_desk(() => expect_dialog(transcript, after: evening() + "assign storm\nann\n"))
}

test "a tag with several barred subjects names the conflict that was declared first"
    with scenarios {
  transcript = """
    > tag storm
    storm is being edited (ann).
    Subjects:
    > roads, school board
    storm is about: weather, roads, school-board.
    ann has a conflict with school-board.
    storm needs another editor.
    """
  setup = evening() + "conflict ann\nroads\nassign storm\nann\n"
  with_desk(() => expect_dialog(transcript, after: setup))
}

test "a card cautions about a conflicted editor's work until it's done again" with scenarios {
  edited = "Caution   Edited by ann, who has a conflict with acme.\n"
  headline = "Caution   Headline by ann, who has a conflict with acme.\n"
  setup = "join Ann\njoin Bo\n"
    + filing("merger", "acme", "23:30")
    + "assign merger\nann\nedited merger\nheadline merger\nBig news\n"
    + "conflict ann\nacme\nassign merger\nbo\n"
  with_late_desk(() => {
    app = start_command("")
    asked = "Headline  Big news\n{edited}{headline}Release merger? [y/N]"
    exchange(app, "{setup}release merger\n", asked)
    exchange(app, "n\nback merger\nToo kind\n", "merger is waiting for its headline (bo).")
    exchange(app, "find merger\n", "Note      Too kind\n{edited}{headline}".trim_end())
    exchange(app, "headline merger\nNews\nfind merger\n", "Note      Too kind\n{edited}".trim_end())
    exchange(app, "back merger\nAgain\nback merger\nAll of it\n", "merger is being edited (bo).")
    exchange(app, "edited merger\nheadline merger\nNews\nfind merger\n", "Note      All of it")
  })
}

test "a caution outlasts leaving and a restart, and doesn't stop a release" with scenarios {
  setup = "join Ann\njoin Bo\n"
    + filing("merger", "banks", "23:30")
    + "assign merger\nann\nedited merger\nassign merger\nbo\nheadline merger\nBig news\n"
    + "conflict ann\nAcme, Zenith\nleave ann\n"
  caution = "Caution   Edited by ann, who has a conflict with acme."
  with_late_desk(() => {
    _ = run_command("", input: setup)
    app = start_command("")
    exchange(app, "find merger\n", "Headline  Big news")
    exchange(app, "tag merger\nzenith, acme\n", "merger is about: banks, zenith, acme.")
    exchange(app, "find merger\n", "Editor    bo\nHeadline  Big news\n{caution}")
    exchange(app, "release merger\ny\n", "merger has been released.")
    exchange(app, "find merger\n", "Released  Thu 23:00\n{caution}")
  })
}

test "an editor who has left has to join again to declare a conflict" with scenarios {
  transcript = """
    > conflict Ann
    No editor on the desk matches ann.
    > join Ann
    ann has joined the desk.
    > conflict Ann
    Subjects:
    > Acme
    ann is barred from: acme.
    > leave Ann
    ann has left the desk.
    > find deal
    Slug      deal
    From      AP
    Subjects  acme
    Deadline  Mon 23:30
    Embargo   none
    State     headline
    Editor    bo
    Caution   Edited by ann, who has a conflict with acme.
    """
  setup = "join Ann\njoin Bo\n"
    + giving("deal", "ann", subjects: "Acme")
    + "edited deal\nhandover Ann\nBo\nleave Ann\n"
  with_desk(() => expect_dialog(transcript, after: setup))
}

test "a conflict holds though the subject or the editor is punctuated differently" with scenarios {
  transcript = """
    > assign bank
    jr-smith has a conflict with jp-morgan.
    No editor on the desk can take bank.
    > leave J.R. Smith
    jr-smith has left the desk.
    > join J. R. Smith
    j-r-smith has joined the desk. Still barred from: jp-morgan.
    """
  declared = "join J.R. Smith\nconflict J.R. Smith\nJ.P. Morgan\n"
  subject = each("J. P. Morgan", "JPMorgan")
  with_desk(() => expect_dialog(transcript, after: declared + filing("bank", subject, "23:30")))
}

test "a conflict holds though a subject's accent is dropped, but ø isn't o" with scenarios {
  transcript = """
    > assign cocoa
    ann has a conflict with nestlé.
    1.  bo  0 stories
    Editor for cocoa?
    > bo
    cocoa is being edited (bo).
    > assign wind
    1.  ann  0 stories
    2.  bo   1 story
    Editor for wind?
    > ann
    wind is being edited (ann).
    > tag wind
    wind is being edited (ann).
    Subjects:
    > NESTLE
    wind is about: orsted, nestle.
    ann has a conflict with nestlé.
    wind needs another editor.
    """
  setup = "join Ann\njoin Bo\nconflict Ann\nNestlé, Ørsted\n"
    + filing("cocoa", "Nestle", "23:30")
    + filing("wind", "Orsted", "23:30")
  with_desk(() => expect_dialog(transcript, after: setup))
}

test "names that differ by an accent are two editors, who share their conflicts" with scenarios {
  transcript = """
    > join Jose
    jose has joined the desk. Still barred from: acme.
    > leave José
    No editor on the desk matches josé.
    > join José
    josé has joined the desk. Still barred from: acme.
    > conflict Jose
    Subjects:
    > zenith, acme
    jose is barred from: acme, zenith.
    > editors
    EDITOR  STORIES  CONFLICTS
    jose    -        acme, zenith
    josé    -        acme, zenith
    """
  with_desk(() => expect_dialog(transcript, after: "join José\nconflict José\nacme\nleave José\n"))
}

test "a trademark sign or a private-use character doesn't get a story past a conflict"
    with scenarios {
  (typed, subject) =
    each(("Acme™", "acme"), ("Acme℠", "acme"), ("Acme\u{f0d2}", "acme"), ("\u{f8ff}Apple", "apple"))
  with_desk(() => {
    setup = "join Ann\njoin Bo\nconflict Ann\nAcme, Apple\n" + filing("deal", typed, "23:30")
    expect run_command("", input: setup).stdout.contains("Subjects  {subject}\n")
    expect_dialog("""
      > assign deal
      ann has a conflict with {subject}.
      1.  bo  0 stories
      Editor for deal?
      > bo
      deal is being edited (bo).
      """)
  })
}

test "a conflict is declared without its sign, and a sign alone isn't a subject" with scenarios {
  transcript = """
    > conflict Ann
    Subjects:
    > {each("™", "\u{f8ff}")}
    Give one subject or more, with commas between them. Nothing has changed.
    > conflict Ann
    Subjects:
    > Acme™
    ann is barred from: acme.
    > assign deal
    ann has a conflict with acme.
    No editor on the desk can take deal.
    """
  setup = "join Ann\n" + filing("deal", each("Acme", "Ａｃｍｅ"), "23:30")
  with_desk(() => expect_dialog(transcript, after: setup))
}

test "a circled R counts as a letter, so its subject has to be linked" with scenarios {
  transcript = """
    > assign deal
    1.  ann  0 stories
    Editor for deal?
    > ann
    deal is being edited (ann).
    > same acmer
    Same as:
    > Acme
    acmer is the same as acme.
    ann has a conflict with acme, which covers acmer.
    deal needs another editor.
    """
  with_desk(() => {
    setup = "join Ann\nconflict Ann\nAcme\n" + filing("deal", "Acme\u{24c7}", "23:30")
    expect run_command("", input: setup).stdout.contains("Subjects  acmer\n")
    expect_dialog(transcript)
  })
}

test "a near miss gets a warning, and the editor can still be chosen" with scenarios {
  transcript = """
    > next
    1.  mixed  Mon 21:00  filed  -
    2.  shops  Mon 22:00  filed  -
    3.  cloud  Mon 23:00  filed  -
    Next story?
    > 1
    ann may have a conflict with county-school-board, having declared schoolboard.
    bo may have a conflict with google-cloud, having declared alphabet.
    cy may have a conflict with lina-ortiz, having declared mayor-lina-ortíz.
    1.  ann  0 stories
    2.  bo   0 stories
    3.  cy   0 stories
    Editor for mixed?
    > ann
    mixed is being edited (ann).
    > assign shops
    1.  bo   0 stories
    2.  cy   0 stories
    3.  ann  1 story
    Editor for shops?
    > bo
    shops is being edited (bo).
    > assign cloud
    bo has a conflict with alphabet, which covers google.
    ann may have a conflict with modern-art, having declared art.
    1.  cy   0 stories
    2.  ann  1 story
    Editor for cloud?
    > cy
    cloud is being edited (cy).
    """
  setup = "join Ann\njoin Bo\njoin Cy\nconflict Ann\nart, Schoolboard\nconflict Bo\nAlphabet\n"
    + "conflict Cy\nMayor Lina Ortíz\nunder Google\nAlphabet\n"
    + filing("mixed", "Walmart, County School Board, Google Cloud, Lina Ortiz", "21:00")
    + filing("shops", "Walmart, Mayor Tom Ortiz", "22:00")
    + filing("cloud", "Google Cloud, Google, Modern Art", "23:00")
  with_desk(() => expect_dialog(transcript, after: setup))
}

test "a trademark sign doesn't hide a near miss" with scenarios {
  transcript = """
    > assign deal
    ann may have a conflict with acme-widgets, having declared acme.
    1.  ann  0 stories
    2.  bo   0 stories
    Editor for deal?
    > bo
    deal is being edited (bo).
    """
  setup = "join Ann\njoin Bo\nconflict Ann\nAcme\n" + filing("deal", "Acme™ Widgets", "23:30")
  with_desk(() => expect_dialog(transcript, after: setup))
}
