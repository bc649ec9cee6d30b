// A terminal's menus of stories and editors.
import server/scenarios { HostProcess }
import ../main { with_desk }
import ./driver { down, leave_menu, press, screen, terminal_after, up }
import ./setups { evening, filing, giving }

test "at a terminal, a whole slug or name picks its own row" with scenarios {
  setup = "join Ann\njoin Anna\n"
    + giving("cops", "ann")
    + giving("obit", "ann")
    + filing("fire-update", "news", "21:00")
    + filing("fire", "news", "23:30")
  with_desk(() => {
    app = terminal_after(setup)
    press(app, "next\rfire\rAnn\r", "fire is being edited (ann).\ndesk>")
    press(app, "next\rupd\ranna\r", "fire-update is being edited (anna).\ndesk>")
  })
}

test "at a terminal, a barred name or a row's other words leave no row" with scenarios {
  typed = each("ann", "tori")
  setup = "join Ann\njoin Joanna\njoin Bo Lee\nconflict Ann\nAcme\n"
    + filing("deal", "Acme", "23:30")
    + filing("suit", "Acme", "23:30")
  with_desk(() => {
    app = terminal_after(setup)
    press(app, "assign deal\r{typed}", "Editor for deal? {typed}  0/2")
    press(app, "\r!", "Editor for deal? {typed}!  0/2")
    press(app, "\u{1b}", "Canceled. Nothing has changed.\ndesk>")
    press(app, "find deal\r", "Editor    -\ndesk>")
    press(app, "assign deal\rBo Lee\r", "deal is being edited (bo-lee).\ndesk>")
    press(app, "assign suit\rjoan\r", "suit is being edited (joanna).\ndesk>")
  })
}

test "at a terminal, a sign alone leaves no row, and a space leaves them all" with scenarios {
  with_desk(() => {
    app = terminal_after("join Ann\njoin Bo\n" + filing("fire", "news", "23:30"))
    press(app, "assign fire\r?", "Editor for fire? ?  0/2")
    press(app, "\r", "Editor for fire? ?  0/2")
    press(app, "\u{7f} ", "2/2\n> ann  0 stories\n  bo   0 stories")
    press(app, "\r", "fire is being edited (ann).\ndesk>")
  })
}

// These are in name order. Each is a part of another, or of the words that follow it in its row.
table Alike | shown: Str | typed: Str {
  zero      | "0"        | "0"
  ann       | "ann"      | "Ann"
  ann_lee   | "ann-lee"  | " ANN  Lee"
  anna      | "anna"     | "A.n.n.a™"
  filed     | "filed"    | "filed"
  joanna    | "joanna"   | "Joanna "
  tori      | "tori"     | "Ｔｏｒｉ"
}

// Types the name into an open menu with these rows, and returns the row that Enter should pick.
fn type_name(app: HostProcess, wanted: Alike, rows: [Alike]) -> Alike? {
  app.type_text("{wanted.typed}\r")
  if rows.has(wanted) { wanted } else { rows.first_where(row => row.shown.contains(wanted.shown)) }
}

test "at a terminal, a menu of stories goes by slugs alone" (
  first: Alike,
  later: [Alike; 4],
  wanted: Alike,
) with scenarios {
  slugs = Set.of([first] + later[..]).keys()
  var setup = "join Bo\n"
  for rank, slug in slugs { setup.add(filing(slug.shown, "news", "23:0{rank}")) }
  with_desk(() => {
    app = terminal_after(setup)
    press(app, "next\r", "23:0{slugs.size - 1}  filed  -")
    match type_name(app, wanted, slugs) {
      some(slug) => press(app, "bo\r", "\n{slug.shown} is being edited (bo).\ndesk>")
      none => leave_menu(app)
    }
  })
}

type Standing = away | idle | busy | barred

test "at a terminal, a menu of editors goes by names alone" (
  standings: [Standing; 7],
  wanted: Alike,
) with scenarios {
  var setup = "join Zed\n" + giving("cops", "zed") + filing("deal", "acme", "23:30")
  for editor in Alike.all {
    joining = "join {editor.shown}\n"
    setup.add(match standings[Int(editor)] {
      :away => ""
      :idle => joining
      :busy => joining + giving("job {editor.shown}", editor.shown)
      :barred => joining + "conflict {editor.shown}\nacme\n"
    })
  }

  offered = [Standing.idle, :busy].flat_map(
    standing => Alike.all.filter(editor => standings[Int(editor)] == standing)
  )
  with_desk(() => {
    app = terminal_after(setup)
    press(app, "assign deal\r", "1 story")
    match type_name(app, wanted, offered) {
      some(editor) if standings[Int(wanted)] is not :barred =>
        press(app, "", "deal is being edited ({editor.shown}).\ndesk>")
      else => leave_menu(app)
    }
  })
}

test "at a terminal, a menu's other keys move its cursor or edit what's typed" with scenarios {
  (page_up, page_down, home) = ("\u{1b}[5~", "\u{1b}[6~", "\u{1b}[H")
  (keys, chosen) = each(
    (up, 25),
    ("{up}{down}", 1),
    ("\u{e}\u{e}\u{10}", 2),
    ("{page_down}", 10),
    ("{page_down}{down}{page_up}", 2),
    ("{down}{home}\t", 2),
    ("s2{down}", 20),
    ("s2{down}4", 24),
    ("s2{down}\u{15}", 1),
    ("zz{up}{down}\r\u{7f}\u{7f}", 1),
    ("3{home}s1", 13),
  )
  var setup = "join Bo\n"
  for n in 1..=25 { setup.add(filing("s{n}", "news", "23:{n.zero_pad(2)}")) }
  with_desk(() => {
    app = terminal_after(setup)
    press(app, "next\r", "s10  Mon 23:10  filed  -")
    press(app, "{keys}\r", "Editor for s{chosen}?\n> bo  0 stories")
    expect screen(app).contains("Next story? s{chosen} ")
    press(app, "\u{4}", "Editor for s{chosen}?\nCanceled. Nothing has changed.\ndesk>")
  })
}

test "at a terminal, a barred name in another spelling leaves no row, but a part of it does"
    with scenarios {
  setup = "join José\njoin Joseph\nconflict José\nAcme\n" + filing("deal", "Acme", "23:30")
  with_desk(() => {
    app = terminal_after(setup)
    press(app, "assign deal\rJos", "Jos  1/1\n> joseph  0 stories")
    press(app, "e", "Jose  0/1")
    press(app, "p\r", "deal is being edited (joseph).\ndesk>")
  })
}

test "at a terminal, what's typed is shown under a long question" with scenarios {
  with_desk(() => {
    app = terminal_after("join Bo Lee\n" + filing("a".repeat(70), "news", "23:30"))
    press(app, "assign a\rBo L", "?\nBo L  1/1\n> bo-lee  0 stories")
  })
}

test "at a terminal, an Enter from before a menu appears doesn't answer it" with scenarios {
  with_desk(() => {
    app = terminal_after(evening())
    press(app, "assign storm\r\r", "bo   0 stories")
    leave_menu(app)
  })
}
