// Giving one editor's stories to another.
import server/scenarios { run_command, start_command }
import ../commands
import ../main { with_desk }
import ./driver { expect_dialog, replies_to }
import ./setups { filing, giving }

test "a handover gives all of an editor's stories to another, and is saved" with scenarios {
  setup = "join Ann\njoin Bo\njoin Cy\n"
    + ["obit", "fire", "budget"].map(slug => giving(slug, "ann")).join("")
    + "edited obit\nedited fire\nheadline fire\nBig news\n"
    + giving("cops", "bo")
    + giving("weather", "cy")
  transcript = """
    > handover Ann
    To:
    > Bo
    budget is being edited (bo).
    fire is ready for release (bo).
    obit is waiting for its headline (bo).
    """
  with_desk(() => {
    expect_dialog(transcript, after: setup)
    expect_dialog("""
      > editors
      EDITOR  STORIES                   CONFLICTS
      ann     -                         -
      bo      budget, cops, fire, obit  -
      cy      weather                   -
      > leave Ann
      ann has left the desk.
      > next
      No story is waiting for an editor.
      """)
  })
}

test "a handover changes only the editor on a card, and the embargo still holds" with scenarios {
  setup = "join Ann\njoin Bo\n"
    + giving("jobs", "ann", embargo: "2099-01-08 06:00")
    + "edited jobs\nback jobs\nCheck the rate\nedited jobs\nheadline jobs\nHiring slows\n"
  card = """
    > find jobs
    Slug      jobs
    From      AP
    Subjects  news
    Deadline  Mon 23:30
    Embargo   2099-01-08 06:00
    State     ready
    Editor    ann
    Headline  Hiring slows
    Note      Check the rate
    """
  transcript = """
    {card}
    > handover Ann
    To:
    > Bo
    jobs is ready for release (bo).
    {card.replace("Editor    ann", "Editor    bo")}
    > release jobs
    No: that story is under embargo until 2099-01-08 06:00.
    """
  with_desk(() => expect_dialog(transcript, after: setup))
}

test "a handover leaves out stories that were released or sent back to filed" with scenarios {
  setup = "join Ann\njoin Bo\n"
    + giving("fire", "ann")
    + "edited fire\nheadline fire\nBig news\nrelease fire\ny\n"
    + giving("cops", "ann")
    + "back cops\nNeeds a source\n"
  transcript = """
    > handover
    Editor:
    > ann
    To:
    > bo
    budget is being edited (bo).
    > list
    SLUG    DUE        STATE     EDITOR  WATCH
    budget  Mon 23:30  editing   bo
    cops    Mon 23:30  filed     -       sent back
    fire    Mon 23:30  released  -
    """
  with_desk(() => {
    expect_dialog("> handover Ann\nann has no stories.", after: setup)
    expect_dialog(transcript, after: giving("budget", "ann"))
  })
}

test "a handover needs the whole names of two different editors" with scenarios {
  transcript = """
    > handover Ann
    No editor on the desk is called ann. Type the whole name: anna.
    > handover Anna
    To:
    > Bo
    No editor on the desk is called bo. Type the whole name: bo-lee.
    > handover Anna
    To:
    > Cy
    No editor on the desk matches cy.
    > handover Anna
    To:
    > ANNA
    anna already has those stories.
    > handover Anna
    To:
    The input ended. Nothing has changed.
    """
  with_desk(() => {
    expect_dialog(transcript, after: "join Anna\njoin Bo Lee\n" + giving("budget", "anna"))
    expect_dialog("""
      > editors
      EDITOR  STORIES  CONFLICTS
      anna    budget   -
      bo-lee  -        -
      """)
  })
}

test "stories can be handed back, and count in the menu of editors" with scenarios {
  setup = "join Ann\njoin Bo\n"
    + giving("budget", "ann")
    + giving("cops", "bo")
    + filing("fire", "news", "23:30")
  transcript = """
    > handover Ann
    To:
    > Bo
    budget is being edited (bo).
    > handover Bo
    To:
    > Ann
    budget is being edited (ann).
    cops is being edited (ann).
    > assign fire
    1.  bo   0 stories
    2.  ann  2 stories
    Editor for fire?
    > 1
    fire is being edited (bo).
    """
  with_desk(() => expect_dialog(transcript, after: setup))
}

test "a story that the new editor is barred from stays where it is, and says why" with scenarios {
  setup = "join Ann\njoin Bo\njoin Cy\nconflict Bo\nAlphabet, Nestlé\nunder YouTube\nAlphabet\n"
    + giving("video", "ann", subjects: "jobs, YouTube")
    + giving("fire", "ann")
    + giving("cocoa", "ann", subjects: "NESTLE")
  barred = """
    bo has a conflict with nestlé.
    cocoa stays with ann.
    bo has a conflict with alphabet, which covers youtube.
    video stays with ann.
    """
  transcript = """
    > handover Ann
    To:
    > Bo
    fire is being edited (bo).
    {barred}
    > handover Ann
    To:
    > Bo
    {barred}
    """
  with_desk(() => {
    expect_dialog(transcript, after: setup)
    expect_dialog("""
      > handover Ann
      To:
      > Cy
      cocoa is being edited (cy).
      video is being edited (cy).
      """)
  })
}

test "a handover warns of a near miss, but not for a story that stays" with scenarios {
  setup = "join Ann\njoin Bo\nconflict Bo\nSchool Board, Acme\n"
    + giving("budget", "ann", subjects: "County School Board")
    + giving("deal", "ann", subjects: "Acme, County School Board")
    + giving("fire", "ann")
  transcript = """
    > handover Ann
    To:
    > Bo
    budget is being edited (bo).
    bo may have a conflict with county-school-board, having declared school-board.
    fire is being edited (bo).
    bo has a conflict with acme.
    deal stays with ann.
    """
  with_desk(() => expect_dialog(transcript, after: setup))
}

test "a near miss names the new editor, and a bar names who declared the conflict" with scenarios {
  setup = "join Ann\njoin Jose\njoin José\nconflict José\nAlphabet\nunder Google\nAlphabet\n"
    + giving("cloud", "ann", subjects: "Google Cloud")
    + giving("ads", "ann", subjects: "Google")
  transcript = """
    > handover Ann
    To:
    > Jose
    cloud is being edited (jose).
    jose may have a conflict with google-cloud, having declared alphabet.
    josé has a conflict with alphabet, which covers google.
    ads stays with ann.
    """
  with_desk(() => expect_dialog(transcript, after: setup))
}

// Most of these are near one another, and two are spellings of one subject.
table Nearby | typed: Str {
  board      | "Board"
  school     | "School Board"
  joined     | "Schoolboard"
  county     | "County School Board"
  hall       | "County Hall"
  news       | "news"
}

test "a story is handed over with the warning that the menu of editors gives" (
  declared: [Nearby; 2],
  linked: (Nearby, Nearby),
  tagged: [(Nearby, Nearby); 3],
) with scenarios {
  var setup = "join Ann\njoin Bo\njoin Cy\nconflict Cy\nCounty\n"
    + "conflict Bo\n{declared[0].typed}, {declared[1].typed}\n"
    + "under {linked.0.typed}\n{linked.1.typed}\n"
  for n, (first, second) in tagged {
    setup.add(giving("s{n}", "ann", subjects: "{first.typed}, {second.typed}"))
  }

  with_desk(() => {
    app = start_command("")
    _ = replies_to(app, [setup])
    var handed = List<Text>(), kept = List<Text>()
    for n in 0..tagged.size {
      about_bo = replies_to(app, ["assign s{n}", "ann"]).filter(line => line.starts_with("bo "))
      if about_bo.any(line => line.starts_with("bo has a conflict")) {
        kept += about_bo + ["s{n} stays with ann."]
      } else {
        handed += ["s{n} is being edited (bo)."] + about_bo
      }
    }

    expect replies_to(app, ["handover Ann", "Bo"]) == ["To:"] + handed + kept
  })
}

test "a handover doesn't hide who edited a story" with scenarios {
  setup = "join Ann\njoin Bo\n"
    + giving("merger", "ann", subjects: "acme")
    + "edited merger\nhandover Ann\nBo\nheadline merger\nBig news\nconflict Ann\nacme\n"
  with_desk(() => {
    expect run_command("", input: "{setup}find merger\n").stdout.ends_with("""
      Editor    bo
      Headline  Big news
      Caution   Edited by ann, who has a conflict with acme.

      """)
  })
}

test "help lists handover after leave" {
  listed = commands.help().lines().map(line => "{line.cut(' ').0}").join(" ")
  expect listed.contains(" leave handover ")
}
