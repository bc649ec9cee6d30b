// Linking subjects, and how far a conflict then reaches.
import server/scenarios { read_file, run_command }
import ../main { with_desk }
import ./driver { desk_file, expect_dialog }
import ./setups { filing }

test "a conflict reaches down a chain of subjects, and never up" with scenarios {
  transcript = """
    > under Google
    Under:
    > Alphabet, Big Tech
    google is under alphabet.
    google is under big-tech.
    > under YouTube
    Under:
    > Google
    youtube is under google.
    > assign video
    bo has a conflict with alphabet, which covers youtube.
    cy has a conflict with youtube.
    1.  ann  0 stories
    Editor for video?
    > ann
    video is being edited (ann).
    > assign search
    bo has a conflict with alphabet, which covers google.
    1.  cy   0 stories
    2.  ann  1 story
    Editor for search?
    > cy
    search is being edited (cy).
    > assign trusts
    1.  bo   0 stories
    2.  ann  1 story
    3.  cy   1 story
    Editor for trusts?
    > bo
    trusts is being edited (bo).
    > editors
    EDITOR  STORIES  CONFLICTS
    ann     video    -
    bo      trusts   alphabet
    cy      search   youtube
    """
  setup = "join Ann\njoin Bo\njoin Cy\nconflict Bo\nAlphabet\nconflict Cy\nYouTube\n"
    + filing("video", "jobs, YouTube, Google", "23:30")
    + filing("search", "Google", "23:30")
    + filing("trusts", "Big Tech", "23:30")
  with_desk(() => expect_dialog(transcript, after: setup))
}

test "a new link takes an editor off stories, and cautions about their work" with scenarios {
  setup = "join Ann\njoin Bo\nconflict Ann\nAcme\n"
    + filing("widgets", "Roadrunner Ltd", "23:30")
    + filing("anvils", "Coyote", "23:30")
    + "assign widgets\nann\nassign anvils\nann\nedited anvils\n"
  linking = """
    > under Coyote
    Under:
    > Roadrunner Ltd
    coyote is under roadrunner-ltd.
    > same Acme
    Same as:
    > Roadrunner Ltd
    acme is the same as roadrunner-ltd.
    ann has a conflict with acme, which covers coyote.
    anvils needs another editor.
    ann has a conflict with acme, which covers roadrunner-ltd.
    widgets needs another editor.
    """
  card = """
    > find anvils
    Slug      anvils
    From      AP
    Subjects  coyote
    Deadline  Mon 23:30
    Embargo   none
    State     headline
    Editor    -
    """
  with_desk(() => {
    expect_dialog(linking, after: setup)
    expect_dialog("""
      {card}
      Caution   Edited by ann, who has a conflict with acme, which covers coyote.
      """)
    expect_dialog(card, after: "unlink coyote\nroadrunner ltd\ny\n")
  })
}

test "unlink says what each conflict would lose, and takes a yes" with scenarios {
  transcript = """
    > unlink youtube
    Unlink from:
    > alphabet
    youtube and alphabet have no direct link.
    > unlink alphabet
    Unlink from:
    > google
    bo's conflict with alphabet would no longer reach: google, youtube.
    Unlink alphabet from google? [y/N]
    > n
    The link stands.
    > under YouTube
    Under:
    > Alphabet
    youtube is under alphabet.
    > unlink alphabet
    Unlink from:
    > google
    bo's conflict with alphabet would no longer reach: google.
    Unlink alphabet from google? [y/N]
    > y
    Unlinked.
    > join Bo
    bo has joined the desk. Still barred from: alphabet.
    > assign video
    bo has a conflict with alphabet, which covers youtube.
    No editor on the desk can take video.
    > assign search
    1.  bo  0 stories
    Editor for search?
    > bo
    search is being edited (bo).
    > unlink youtube
    Unlink from:
    > google, alphabet
    Give one subject, with no commas. Nothing has changed.
    > unlink youtube
    Unlink from:
    > google
    Unlink youtube from google? [y/N]
    > y
    Unlinked.
    """
  setup =
    "join Bo\nconflict Bo\nAlphabet\nleave Bo\nunder Google\nAlphabet\nunder YouTube\nGoogle\n"
      + filing("video", "YouTube", "23:30")
      + filing("search", "Google", "23:30")
  with_desk(() => expect_dialog(transcript, after: setup))
}

test "nothing but a yes removes a link" with scenarios {
  answer = each("n\n", "\n", "yes please\n", "b\n", "")
  with_desk(() => {
    _ = run_command("", input: "under a\nb\n")
    saved = read_file(desk_file)
    expect run_command("", input: "unlink a\nb\n{answer}").stdout.contains("Unlink a from b?")
    expect read_file(desk_file) == saved
  })
}

test "a link needs two different subjects, and a repeated one changes nothing" with scenarios {
  with_desk(() => {
    expect_dialog("""
      > under Nestlé
      Under:
      > food, Nestle
      A subject can't be linked to itself. Nothing has changed.
      > same Acme, Inc.
      Give one subject, with no commas.
      > same
      Subject:
      > Acme; Inc.
      Give one subject, with no commas. Nothing has changed.
      > subjects
      No subjects are on the desk.
      """)
    expect read_file(desk_file) is none
    linking = """
      > under
      Subject:
      > a
      Under:
      > b
      a is under b.
      > subjects
      SUBJECT  STORIES  BARS  LINKS
      a        0        -     under b
      b        0        -     -
      """
    expect_dialog(linking)
    saved = read_file(desk_file)
    expect_dialog(linking)
    expect read_file(desk_file) == saved
  })
}

test "a conflict reaches all the way round a long loop" with scenarios {
  var setup = "join Ann\njoin Bo\n"
  for n in 1..=300 { setup.add("under s{n}\ns{n % 300 + 1}\n") }
  setup += filing("one", "s200", "23:30") + filing("two", "weather", "23:30")
  transcript = """
    > conflict Ann
    Subjects:
    > s7
    ann is barred from: s7.
    one needs another editor.
    > tag two
    two is being edited (ann).
    Subjects:
    > s8
    two is about: weather, s8.
    ann has a conflict with s7, which covers s8.
    two needs another editor.
    """
  with_desk(() => {
    expect_dialog(transcript, after: setup + "assign one\nann\nassign two\nann\n")
    rows = run_command("", input: "subjects\n").stdout.lines()[1..].map(row => "{row}")
    expect rows.size == 301
    expect rows.filter(row => not row.contains("  ann  ")) == ["weather  1        -     -"]
  })
}

test "subjects lists each subject once, with its stories, barred editors and links" with scenarios {
  transcript = """
    > subjects
    SUBJECT  STORIES  BARS     LINKS
    food     0        bo       -
    nestle   2        ann      -
    polcie   0        ann      -
    police   1        -        -
    purina   1        ann, bo  same as ralston; under food, nestle
    ralston  0        ann, bo  same as purina
    """
  setup = "join Ann\njoin Bo\nconflict Ann\nNestlé, polcie\nconflict Bo\nFood\n"
    + filing("raid", "Nestle, police", "23:30")
    + filing("pets", "Purina, NESTLÉ", "23:30")
    + "under Purina\nNestle, Food\nsame Purina\nRalston\n"
  with_desk(() => {
    expect_dialog("> subjects\nNo subjects are on the desk.")
    expect_dialog(transcript, after: setup)
  })
}
