// These tests run the real main on a simulated machine.
import server/scenarios { move_clock, read_file, run_command, start_command }
import ./names { Gap, name, spell }
import ./end_to_end/driver { desk_file, exchange, expect_dialog }
import ./end_to_end/setups { evening, filing, readying }

// In this zone, the machine starts at 18:00 on Monday 1 March 2027.
pub fn with_desk(scene: fn()) {
  scenarios.run(main, autostart: false, settings: ["TZ=JST-9"], scene)
}

// Starts at 23:00 on Thursday 7 January 2027.
pub fn with_late_desk(scene: fn()) {
  with_desk(() => {
    move_clock(5h - 24h * 53)
    scene()
  })
}

test "editors join, declare conflicts and leave" with scenarios {
  with_desk(() => expect_dialog("""
    > editors
    No editors are on the desk.
    > join Ann Lee
    ann-lee has joined the desk.
    > join
    Name:
    > Joanna
    joanna has joined the desk.
    > join ann lee
    ann-lee is already on the desk.
    > conflict Ann Lee
    Subjects:
    > School Board, Acme Corp.
    ann-lee is barred from: school-board, acme-corp.
    > editors
    EDITOR   STORIES  CONFLICTS
    ann-lee  -        school-board, acme-corp
    joanna   -        -
    > leave ann-lee
    ann-lee has left the desk.
    > join ANN LEE
    ann-lee has joined the desk. Still barred from: school-board, acme-corp.
    """))
}

test "part of an editor's name asks nothing and changes nothing" with scenarios {
  transcript = """
    > conflict ann
    No editor on the desk is called ann. Type the whole name: ann-lee, joanna.
    > leave ann
    No editor on the desk is called ann. Type the whole name: ann-lee, joanna.
    > leave jo
    No editor on the desk is called jo. Type the whole name: joanna.
    > leave zed
    No editor on the desk matches zed.
    > editors
    EDITOR   STORIES  CONFLICTS
    ann-lee  -        -
    bo       -        -
    joanna   -        -
    > conflict ANN LEE
    Subjects:
    > acme
    ann-lee is barred from: acme.
    """
  with_desk(() => expect_dialog(transcript, after: "join Joanna\njoin Ann Lee\njoin Bo\n"))
}

test "with Ann away, her name doesn't stand for Joanna" with scenarios {
  command = each("conflict ann", "leave ann", "conflict\nann", "leave\nann")
  with_desk(() => {
    result = run_command("", input: "join Joanna\n{command}\neditors\n")
    expect result.stdout.ends_with("""
      No editor on the desk is called ann. Type the whole name: joanna.
      EDITOR  STORIES  CONFLICTS
      joanna  -        -

      """)
  })
}

test "a mistake is explained, and the desk goes on" with scenarios {
  with_desk(() => expect_dialog("""
    > dance\u{1b}
    There's no command "dance\u{fffd}". Type help for the list.
    >
    > quit now
    Type quit by itself.
    > join ?
    A name needs a letter or a digit, and can't have a tab or a line break.
    > leave bo
    No editor on the desk matches bo.
    > join
    Name:
    The input ended. Nothing has changed.
    """))
}

test "nothing is read after quit" with scenarios {
  with_desk(() => expect_dialog("> quit\n> help"))
}

test "stories are filed, listed by deadline and found by part of a slug" with scenarios {
  with_desk(() => expect_dialog("""
    > list
    No stories are on the desk.
    > file City Budget
    From (reporter or wire):
    > R. Ortiz
    Subjects:
    > taxes, School Board
    Deadline:
    > 23:30
    Embargo (a time, or none):
    > 00:01
    Filed.
    Slug      city-budget
    From      R. Ortiz
    Subjects  taxes, school-board
    Deadline  Mon 23:30
    Embargo   Tue 00:01
    State     filed
    Editor    -
    > file state budget
    From (reporter or wire):
    > AP
    Subjects:
    > taxes
    Deadline:
    > 17:45
    Embargo (a time, or none):
    > None
    Filed.
    Slug      state-budget
    From      AP
    Subjects  taxes
    Deadline  Mon 17:45
    Embargo   none
    State     filed
    Editor    -
    > file city-budget
    There's already a story called city-budget.
    > list
    SLUG          DUE        STATE  EDITOR  WATCH
    state-budget  Mon 17:45  filed  -       late
    city-budget   Mon 23:30  filed  -       embargo Tue 00:01
    > find storm
    No story matches storm.
    > find udg
    1.  state-budget  Mon 17:45  filed  -  late
    2.  city-budget   Mon 23:30  filed  -  embargo Tue 00:01
    Which story?
    > state-budget
    Slug      state-budget
    From      AP
    Subjects  taxes
    Deadline  Mon 17:45
    Embargo   none
    State     filed
    Editor    -
    """))
}

test "a story isn't filed if its embargo is blank or can't be read" with scenarios {
  embargo = each("", "6am", "no")
  with_desk(() => {
    result = run_command("", input: "file storm\nAP\nweather\n22:00\n{embargo}\nlist\n")
    expect result.stdout.ends_with("Nothing has changed.\nNo stories are on the desk.\n")
  })
}

test "the slot picks by deadline, and can't pick an editor who has a conflict" with scenarios {
  transcript = """
    > next
    1.  storm   Mon 21:00  filed  -
    2.  budget  Mon 23:30  filed  -  embargo Tue 00:01
    Next story?
    > 1
    1.  ann  0 stories
    2.  bo   0 stories
    Editor for storm?
    > bo
    storm is being edited (bo).
    > assign bud
    ann has a conflict with school-board.
    1.  bo  1 story
    Editor for budget?
    > ann
    Type a row's number or its name. Nothing has changed.
    > next
    1.  budget  Mon 23:30  filed  -  embargo Tue 00:01
    Next story?
    > 1
    ann has a conflict with school-board.
    1.  bo  1 story
    Editor for budget?
    > 1
    budget is being edited (bo).
    > next
    No story is waiting for an editor.
    > conflict bo
    Subjects:
    > taxes
    bo is barred from: taxes.
    budget needs another editor.
    > edited budget
    No: that story needs an editor first.
    > assign budget
    ann has a conflict with school-board.
    bo has a conflict with taxes.
    No editor on the desk can take budget.
    """
  with_desk(() => expect_dialog(transcript, after: evening()))
}

test "a plain menu takes a name as it was first typed" with scenarios {
  transcript = """
    > next
    1.  city-budget  Mon 23:30  filed  -
    Next story?
    > City Budget
    1.  ann-lee  0 stories
    Editor for city-budget?
    > Ann Lee
    city-budget is being edited (ann-lee).
    """
  setup = "join Ann Lee\n" + filing("City Budget", "taxes", "23:30")
  with_desk(() => expect_dialog(transcript, after: setup))
}

test "a name is taken as it was first typed, wherever it's asked for" (gaps: [List<Gap>; 2])
    with scenarios {
  (slug, editor) = (spell("Budget", gaps[0]), spell("AnnLee", gaps[1]))
  setup = "join {editor}\njoin al\n" + filing(slug, "taxes", "23:30") + filing("b", "x", "22:00")
  assigning =
    each("assign {slug}\n{editor}\n", "assign\n{slug}\n{editor}\n", "next\n{slug}\n{editor}\n")
  with_desk(() => {
    result = run_command("", input: "{setup}{assigning}leave\n{editor}\n")
    expect result.stdout.ends_with(
      "{name(editor)} has left the desk.\n{name(slug)} needs another editor.\n"
    )
  })
}

test "a story is edited, headlined and sent back" with scenarios {
  transcript = """
    > back budget
    No: that story is waiting to be assigned.
    > headline storm
    No: that story is being edited.
    > edited storm
    storm is waiting for its headline (ann).
    > headline storm
    Headline for storm:
    > Snow shuts schools
    storm is ready for release (ann).
    > back storm
    Note on storm:
    > Only two are shut
    storm is waiting for its headline (ann).
    > list
    SLUG    DUE        STATE     EDITOR  WATCH
    storm   Mon 21:00  headline  ann     sent back
    budget  Mon 23:30  filed     -       embargo Tue 00:01
    > find orm
    Slug      storm
    From      AP
    Subjects  weather
    Deadline  Mon 21:00
    Embargo   none
    State     headline
    Editor    ann
    Headline  Snow shuts schools
    Note      Only two are shut
    """
  with_desk(() => expect_dialog(transcript, after: evening() + "assign storm\nann\n"))
}

test "a release is confirmed, and is final" with scenarios {
  transcript = """
    > release budget
    No: that story is under embargo until Tue 00:01.
    > release storm
    Slug      storm
    From      AP
    Subjects  weather
    Deadline  Mon 21:00
    Embargo   none
    State     ready
    Editor    bo
    Headline  Big news
    Release storm? [y/N]
    > Yes
    storm has been released.
    > release storm
    No: that story has been released.
    > back storm
    No: that story has been released.
    > assign storm
    No: that story has been released.
    > list
    SLUG    DUE        STATE     EDITOR  WATCH
    budget  Mon 23:30  ready     bo      embargo Tue 00:01
    storm   Mon 21:00  released  -
    """
  with_desk(
    () => expect_dialog(transcript, after: evening() + readying("budget") + readying("storm"))
  )
}

test "nothing but a yes releases a story" with scenarios {
  answer = each("n\n", "\n", "yes please\n", "release storm\n", "")
  with_desk(() => {
    result = run_command("", input: "{evening()}{readying("storm")}release storm\n{answer}")
    expect result.stdout.contains("Release storm?") and not result.stdout.contains("been released")
  })
}

test "an embargo is judged by the clock at the moment of the yes" with scenarios {
  with_desk(() => {
    app = start_command("")
    held = "No: that story is under embargo until Tue 00:01."
    exchange(app, evening() + readying("budget"), "budget is ready for release (bo).")
    move_clock(6h)
    exchange(app, "release budget\n", held)
    move_clock(1m)
    exchange(app, "release budget\n", "Release budget? [y/N]")
    move_clock(-1m)
    exchange(app, "y\n", held)
    move_clock(1m)
    exchange(app, "release budget\ny\n", "budget has been released.")
  })
}

test "an embargo can be extended freely, but shortening it takes a yes" with scenarios {
  transcript = """
    > embargo budget
    budget is waiting to be assigned.
    Embargo (a time, or none):
    > 06:00
    budget has an embargo until Tue 06:00.
    > embargo budget
    budget is waiting to be assigned.
    Embargo (a time, or none):
    > 05:59
    budget is under embargo until Tue 06:00. Has that been cut short? [y/N]
    > n
    The embargo stands.
    > embargo budget
    budget is waiting to be assigned.
    Embargo (a time, or none):
    > none
    budget is under embargo until Tue 06:00. Has that been cut short? [y/N]
    > y
    budget has no embargo.
    > deadline budget
    budget is waiting to be assigned.
    Deadline:
    > 19:00
    budget is due at Mon 19:00.
    > list
    SLUG    DUE        STATE  EDITOR  WATCH
    budget  Mon 19:00  filed  -
    storm   Mon 21:00  filed  -
    """
  with_desk(() => expect_dialog(transcript, after: evening()))
}

test "a story is only filed with a lifted embargo after a yes" with scenarios {
  questions = """
    From (reporter or wire):
    > AP
    Subjects:
    > police
    Deadline:
    > 23:30
    Embargo (a time, or none):
    """
  with_late_desk(() => expect_dialog("""
    > file fire
    {questions}
    > 2027-01-07 00:01
    An embargo until Thu 00:01 has already lifted. Is that right? [y/N]
    > n
    Nothing has changed.
    > list
    No stories are on the desk.
    > file fire
    {questions}
    > 2027-01-07 00:01
    An embargo until Thu 00:01 has already lifted. Is that right? [y/N]
    > y
    Filed.
    Slug      fire
    From      AP
    Subjects  police
    Deadline  Thu 23:30
    Embargo   Thu 00:01
    State     filed
    Editor    -
    > file flood
    {questions}
    > 00:01
    Filed.
    Slug      flood
    From      AP
    Subjects  police
    Deadline  Thu 23:30
    Embargo   Fri 00:01
    State     filed
    Editor    -
    """))
}

test "putting a lifted embargo in place of a live one takes two yeses" with scenarios {
  asking = """
    > embargo fire
    fire is waiting to be assigned.
    Embargo (a time, or none):
    > 2027-01-07 22:00
    An embargo until Thu 22:00 has already lifted. Is that right? [y/N]
    """
  transcript = """
    {asking}
    >
    Nothing has changed.
    {asking}
    > y
    fire is under embargo until Fri 06:00. Has that been cut short? [y/N]
    > n
    The embargo stands.
    {asking}
    > y
    fire is under embargo until Fri 06:00. Has that been cut short? [y/N]
    > y
    fire has an embargo until Thu 22:00.
    > deadline fire
    fire is waiting to be assigned.
    Deadline:
    > 2027-01-07 22:00
    fire is due at Thu 22:00.
    """
  with_late_desk(() => expect_dialog(transcript, after: filing("fire", "police", "23:30", "06:00")))
}

test "an embargo is questioned if it lifted while the slot was typing it" with scenarios {
  with_late_desk(() => {
    app = start_command("")
    exchange(app, "file fire\nAP\npolice\n23:30\n", "Embargo (a time, or none):")
    move_clock(5m)
    question = "An embargo until Thu 23:05 has already lifted. Is that right? [y/N]"
    exchange(app, "2027-01-07 23:05\n", question)
  })
}

test "a new subject can cost a story its editor" with scenarios {
  transcript = """
    > tag storm
    storm is being edited (ann).
    Subjects:
    > school board, roads
    storm is about: weather, school-board, roads.
    ann has a conflict with school-board.
    storm needs another editor.
    """
  with_desk(() => expect_dialog(transcript, after: evening() + "assign storm\nann\n"))
}

test "a tag with several barred subjects names the conflict that was declared first"
    with scenarios {
  transcript = """
    > tag storm
    storm is being edited (ann).
    Subjects:
    > roads, school board
    storm is about: weather, roads, school-board.
    ann has a conflict with school-board.
    storm needs another editor.
    """
  setup = evening() + "conflict ann\nroads\nassign storm\nann\n"
  with_desk(() => expect_dialog(transcript, after: setup))
}

test "a card cautions about a conflicted editor's work until it's done again" with scenarios {
  edited = "Caution   Edited by ann, who has a conflict with acme.\n"
  headline = "Caution   Headline by ann, who has a conflict with acme.\n"
  setup = "join Ann\njoin Bo\n"
    + filing("merger", "acme", "23:30")
    + "assign merger\nann\nedited merger\nheadline merger\nBig news\n"
    + "conflict ann\nacme\nassign merger\nbo\n"
  with_late_desk(() => {
    app = start_command("")
    asked = "Headline  Big news\n{edited}{headline}Release merger? [y/N]"
    exchange(app, "{setup}release merger\n", asked)
    exchange(app, "n\nback merger\nToo kind\n", "merger is waiting for its headline (bo).")
    exchange(app, "find merger\n", "Note      Too kind\n{edited}{headline}".trim_end())
    exchange(app, "headline merger\nNews\nfind merger\n", "Note      Too kind\n{edited}".trim_end())
    exchange(app, "back merger\nAgain\nback merger\nAll of it\n", "merger is being edited (bo).")
    exchange(app, "edited merger\nheadline merger\nNews\nfind merger\n", "Note      All of it")
  })
}

test "a caution outlasts leaving and a restart, and doesn't stop a release" with scenarios {
  setup = "join Ann\njoin Bo\n"
    + filing("merger", "banks", "23:30")
    + "assign merger\nann\nedited merger\nassign merger\nbo\nheadline merger\nBig news\n"
    + "conflict ann\nAcme, Zenith\nleave ann\n"
  caution = "Caution   Edited by ann, who has a conflict with acme."
  with_late_desk(() => {
    _ = run_command("", input: setup)
    app = start_command("")
    exchange(app, "find merger\n", "Headline  Big news")
    exchange(app, "tag merger\nzenith, acme\n", "merger is about: banks, zenith, acme.")
    exchange(app, "find merger\n", "Editor    bo\nHeadline  Big news\n{caution}")
    exchange(app, "release merger\ny\n", "merger has been released.")
    exchange(app, "find merger\n", "Released  Thu 23:00\n{caution}")
  })
}

test "a conflict holds though the subject or the editor is punctuated differently" with scenarios {
  transcript = """
    > assign bank
    jr-smith has a conflict with jp-morgan.
    No editor on the desk can take bank.
    > leave J.R. Smith
    jr-smith has left the desk.
    > join J. R. Smith
    j-r-smith has joined the desk. Still barred from: jp-morgan.
    """
  declared = "join J.R. Smith\nconflict J.R. Smith\nJ.P. Morgan\n"
  subject = each("J. P. Morgan", "JPMorgan")
  with_desk(() => expect_dialog(transcript, after: declared + filing("bank", subject, "23:30")))
}

test "a conflict holds though a subject's accent is dropped, but ø isn't o" with scenarios {
  transcript = """
    > assign cocoa
    ann has a conflict with nestlé.
    1.  bo  0 stories
    Editor for cocoa?
    > bo
    cocoa is being edited (bo).
    > assign wind
    1.  ann  0 stories
    2.  bo   1 story
    Editor for wind?
    > ann
    wind is being edited (ann).
    > tag wind
    wind is being edited (ann).
    Subjects:
    > NESTLE
    wind is about: orsted, nestle.
    ann has a conflict with nestlé.
    wind needs another editor.
    """
  setup = "join Ann\njoin Bo\nconflict Ann\nNestlé, Ørsted\n"
    + filing("cocoa", "Nestle", "23:30")
    + filing("wind", "Orsted", "23:30")
  with_desk(() => expect_dialog(transcript, after: setup))
}

test "names that differ by an accent are two editors, who share their conflicts" with scenarios {
  transcript = """
    > join Jose
    jose has joined the desk. Still barred from: acme.
    > leave José
    No editor on the desk matches josé.
    > join José
    josé has joined the desk. Still barred from: acme.
    > conflict Jose
    Subjects:
    > zenith, acme
    jose is barred from: acme, zenith.
    > editors
    EDITOR  STORIES  CONFLICTS
    jose    -        acme, zenith
    josé    -        acme, zenith
    """
  with_desk(() => expect_dialog(transcript, after: "join José\nconflict José\nacme\nleave José\n"))
}

test "a trademark sign or a private-use character doesn't get a story past a conflict"
    with scenarios {
  (typed, subject) =
    each(("Acme™", "acme"), ("Acme℠", "acme"), ("Acme\u{f0d2}", "acme"), ("\u{f8ff}Apple", "apple"))
  with_desk(() => {
    setup = "join Ann\njoin Bo\nconflict Ann\nAcme, Apple\n" + filing("deal", typed, "23:30")
    expect run_command("", input: setup).stdout.contains("Subjects  {subject}\n")
    expect_dialog("""
      > assign deal
      ann has a conflict with {subject}.
      1.  bo  0 stories
      Editor for deal?
      > bo
      deal is being edited (bo).
      """)
  })
}

test "a trademark sign doesn't hide a near miss" with scenarios {
  transcript = """
    > assign deal
    ann may have a conflict with acme-widgets, having declared acme.
    1.  ann  0 stories
    2.  bo   0 stories
    Editor for deal?
    > bo
    deal is being edited (bo).
    """
  setup = "join Ann\njoin Bo\nconflict Ann\nAcme\n" + filing("deal", "Acme™ Widgets", "23:30")
  with_desk(() => expect_dialog(transcript, after: setup))
}

test "a conflict is declared without its sign, and a sign alone isn't a subject" with scenarios {
  transcript = """
    > conflict Ann
    Subjects:
    > {each("™", "\u{f8ff}")}
    Give one subject or more, with commas between them. Nothing has changed.
    > conflict Ann
    Subjects:
    > Acme™
    ann is barred from: acme.
    > assign deal
    ann has a conflict with acme.
    No editor on the desk can take deal.
    """
  setup = "join Ann\n" + filing("deal", each("Acme", "Ａｃｍｅ"), "23:30")
  with_desk(() => expect_dialog(transcript, after: setup))
}

test "a conflict reaches down a chain of subjects, and never up" with scenarios {
  transcript = """
    > under Google
    Under:
    > Alphabet, Big Tech
    google is under alphabet.
    google is under big-tech.
    > under YouTube
    Under:
    > Google
    youtube is under google.
    > assign video
    bo has a conflict with alphabet, which covers youtube.
    cy has a conflict with youtube.
    1.  ann  0 stories
    Editor for video?
    > ann
    video is being edited (ann).
    > assign search
    bo has a conflict with alphabet, which covers google.
    1.  cy   0 stories
    2.  ann  1 story
    Editor for search?
    > cy
    search is being edited (cy).
    > assign trusts
    1.  bo   0 stories
    2.  ann  1 story
    3.  cy   1 story
    Editor for trusts?
    > bo
    trusts is being edited (bo).
    > editors
    EDITOR  STORIES  CONFLICTS
    ann     video    -
    bo      trusts   alphabet
    cy      search   youtube
    """
  setup = "join Ann\njoin Bo\njoin Cy\nconflict Bo\nAlphabet\nconflict Cy\nYouTube\n"
    + filing("video", "jobs, YouTube, Google", "23:30")
    + filing("search", "Google", "23:30")
    + filing("trusts", "Big Tech", "23:30")
  with_desk(() => expect_dialog(transcript, after: setup))
}

test "a new link takes an editor off stories, and cautions about their work" with scenarios {
  setup = "join Ann\njoin Bo\nconflict Ann\nAcme\n"
    + filing("widgets", "Roadrunner Ltd", "23:30")
    + filing("anvils", "Coyote", "23:30")
    + "assign widgets\nann\nassign anvils\nann\nedited anvils\n"
  linking = """
    > under Coyote
    Under:
    > Roadrunner Ltd
    coyote is under roadrunner-ltd.
    > same Acme
    Same as:
    > Roadrunner Ltd
    acme is the same as roadrunner-ltd.
    ann has a conflict with acme, which covers coyote.
    anvils needs another editor.
    ann has a conflict with acme, which covers roadrunner-ltd.
    widgets needs another editor.
    """
  card = """
    > find anvils
    Slug      anvils
    From      AP
    Subjects  coyote
    Deadline  Mon 23:30
    Embargo   none
    State     headline
    Editor    -
    """
  with_desk(() => {
    expect_dialog(linking, after: setup)
    expect_dialog("""
      {card}
      Caution   Edited by ann, who has a conflict with acme, which covers coyote.
      """)
    expect_dialog(card, after: "unlink coyote\nroadrunner ltd\ny\n")
  })
}

test "unlink says what each conflict would lose, and takes a yes" with scenarios {
  transcript = """
    > unlink youtube
    Unlink from:
    > alphabet
    youtube and alphabet have no direct link.
    > unlink alphabet
    Unlink from:
    > google
    bo's conflict with alphabet would no longer reach: google, youtube.
    Unlink alphabet from google? [y/N]
    > n
    The link stands.
    > under YouTube
    Under:
    > Alphabet
    youtube is under alphabet.
    > unlink alphabet
    Unlink from:
    > google
    bo's conflict with alphabet would no longer reach: google.
    Unlink alphabet from google? [y/N]
    > y
    Unlinked.
    > join Bo
    bo has joined the desk. Still barred from: alphabet.
    > assign video
    bo has a conflict with alphabet, which covers youtube.
    No editor on the desk can take video.
    > assign search
    1.  bo  0 stories
    Editor for search?
    > bo
    search is being edited (bo).
    > unlink youtube
    Unlink from:
    > google, alphabet
    Give one subject, with no commas. Nothing has changed.
    > unlink youtube
    Unlink from:
    > google
    Unlink youtube from google? [y/N]
    > y
    Unlinked.
    """
  setup =
    "join Bo\nconflict Bo\nAlphabet\nleave Bo\nunder Google\nAlphabet\nunder YouTube\nGoogle\n"
      + filing("video", "YouTube", "23:30")
      + filing("search", "Google", "23:30")
  with_desk(() => expect_dialog(transcript, after: setup))
}

test "nothing but a yes removes a link" with scenarios {
  answer = each("n\n", "\n", "yes please\n", "b\n", "")
  with_desk(() => {
    _ = run_command("", input: "under a\nb\n")
    saved = read_file(desk_file)
    expect run_command("", input: "unlink a\nb\n{answer}").stdout.contains("Unlink a from b?")
    expect read_file(desk_file) == saved
  })
}

test "a link needs two different subjects, and a repeated one changes nothing" with scenarios {
  with_desk(() => {
    expect_dialog("""
      > under Nestlé
      Under:
      > food, Nestle
      A subject can't be linked to itself. Nothing has changed.
      > same Acme, Inc.
      Give one subject, with no commas.
      > same
      Subject:
      > Acme; Inc.
      Give one subject, with no commas. Nothing has changed.
      > subjects
      No subjects are on the desk.
      """)
    expect read_file(desk_file) is none
    linking = """
      > under
      Subject:
      > a
      Under:
      > b
      a is under b.
      > subjects
      SUBJECT  STORIES  BARS  LINKS
      a        0        -     under b
      b        0        -     -
      """
    expect_dialog(linking)
    saved = read_file(desk_file)
    expect_dialog(linking)
    expect read_file(desk_file) == saved
  })
}

test "a conflict reaches all the way round a long loop" with scenarios {
  var setup = "join Ann\njoin Bo\n"
  for n in 1..=300 { setup.add("under s{n}\ns{n % 300 + 1}\n") }
  setup += filing("one", "s200", "23:30") + filing("two", "weather", "23:30")
  transcript = """
    > conflict Ann
    Subjects:
    > s7
    ann is barred from: s7.
    one needs another editor.
    > tag two
    two is being edited (ann).
    Subjects:
    > s8
    two is about: weather, s8.
    ann has a conflict with s7, which covers s8.
    two needs another editor.
    """
  with_desk(() => {
    expect_dialog(transcript, after: setup + "assign one\nann\nassign two\nann\n")
    rows = run_command("", input: "subjects\n").stdout.lines()[1..].map(row => "{row}")
    expect rows.size == 301
    expect rows.filter(row => not row.contains("  ann  ")) == ["weather  1        -     -"]
  })
}

test "a near miss gets a warning, and the editor can still be chosen" with scenarios {
  transcript = """
    > next
    1.  mixed  Mon 21:00  filed  -
    2.  shops  Mon 22:00  filed  -
    3.  cloud  Mon 23:00  filed  -
    Next story?
    > 1
    ann may have a conflict with county-school-board, having declared schoolboard.
    bo may have a conflict with google-cloud, having declared alphabet.
    cy may have a conflict with lina-ortiz, having declared mayor-lina-ortíz.
    1.  ann  0 stories
    2.  bo   0 stories
    3.  cy   0 stories
    Editor for mixed?
    > ann
    mixed is being edited (ann).
    > assign shops
    1.  bo   0 stories
    2.  cy   0 stories
    3.  ann  1 story
    Editor for shops?
    > bo
    shops is being edited (bo).
    > assign cloud
    bo has a conflict with alphabet, which covers google.
    ann may have a conflict with modern-art, having declared art.
    1.  cy   0 stories
    2.  ann  1 story
    Editor for cloud?
    > cy
    cloud is being edited (cy).
    """
  setup = "join Ann\njoin Bo\njoin Cy\nconflict Ann\nart, Schoolboard\nconflict Bo\nAlphabet\n"
    + "conflict Cy\nMayor Lina Ortíz\nunder Google\nAlphabet\n"
    + filing("mixed", "Walmart, County School Board, Google Cloud, Lina Ortiz", "21:00")
    + filing("shops", "Walmart, Mayor Tom Ortiz", "22:00")
    + filing("cloud", "Google Cloud, Google, Modern Art", "23:00")
  with_desk(() => expect_dialog(transcript, after: setup))
}

test "subjects lists each subject once, with its stories, barred editors and links" with scenarios {
  transcript = """
    > subjects
    SUBJECT  STORIES  BARS     LINKS
    food     0        bo       -
    nestle   2        ann      -
    polcie   0        ann      -
    police   1        -        -
    purina   1        ann, bo  same as ralston; under food, nestle
    ralston  0        ann, bo  same as purina
    """
  setup = "join Ann\njoin Bo\nconflict Ann\nNestlé, polcie\nconflict Bo\nFood\n"
    + filing("raid", "Nestle, police", "23:30")
    + filing("pets", "Purina, NESTLÉ", "23:30")
    + "under Purina\nNestle, Food\nsame Purina\nRalston\n"
  with_desk(() => {
    expect_dialog("> subjects\nNo subjects are on the desk.")
    expect_dialog(transcript, after: setup)
  })
}

test "spike removes an unreleased story, and clear the released ones" with scenarios {
  transcript = """
    > spike storm
    No: that story has been released.
    > clear
    Forget 1 released story? [y/N]
    > y
    Cleared 1 released story.
    > clear
    There are no released stories to clear.
    > spike budget
    budget is waiting to be assigned.
    Spike budget? [y/N]
    >
    budget stays.
    > spike budget
    budget is waiting to be assigned.
    Spike budget? [y/N]
    > y
    budget is spiked.
    > list
    No stories are on the desk.
    """
  released = evening() + readying("storm") + "release storm\ny\n"
  with_desk(() => expect_dialog(transcript, after: released))
}

test "a subject that isn't UTF-8 is refused, and not read as another" with scenarios {
  with_desk(() => {
    result = run_command("", input: concat(["join ann\nconflict ann\ncaf", [0xe9], "\neditors\n"]))
    expect result.stdout.contains("That isn't UTF-8. Nothing has changed.\n")
    expect result.stdout.ends_with("ann     -        -\n")
  })
}

test "a command that isn't UTF-8 is refused, and not read as another" with scenarios {
  command = each("join", "leave")
  with_desk(() => {
    input = concat(["join karen\n{command} Ren", [0xe9], "\neditors\n"])
    expect run_command("", input: input).stdout == """
      karen has joined the desk.
      That isn't UTF-8. Nothing has changed.
      EDITOR  STORIES  CONFLICTS
      karen   -        -

      """
  })
}
