// What Tab completes at a terminal.
import server/scenarios
import ../main { with_desk }
import ./driver { press, screen, terminal_after }
import ./setups { evening, filing, giving }

test "at a terminal, Tab completes subjects where one is wanted, and not elsewhere" with scenarios {
  with_desk(() => {
    app = terminal_after(evening())
    press(app, "under wea\t\rstocks, tax\t\r", "weather is under taxes.\ndesk>")
    press(app, "same\rsto\t\rsch\t\r", "stocks is the same as school-board.\ndesk>")
    press(app, "unlink sto\t\rtaxes, wea\t\r", "Give one subject, with no commas.\nUnlink from:")
    press(app, "wea\t\r", "Unlink stocks from weather? [y/N]")
    press(app, "y\r", "Unlinked.\ndesk>")
    press(app, "back sto\t\r", "No: that story is waiting to be assigned.\ndesk>")
    expect screen(app).contains("desk> back storm")
  })
}

test "at a terminal, Tab completes both editors of a handover" with scenarios {
  asking = each("handover an\t\r", "handover\ran\t\r")
  with_desk(() => {
    app = terminal_after(evening())
    press(app, "assign storm\r", "bo   0 stories")
    press(app, "\r", "storm is being edited (ann).\ndesk>")
    press(app, asking, "To:")
    press(app, "b\t\r", "storm is being edited (bo).\ndesk>")
  })
}

test "at a terminal, Tab completes a name as it's typed, with capitals and spaces" with scenarios {
  (keys, shown) = each(
    ("handover\rAn\t", "Editor: ann"),
    ("handover\rBo L\t", "Editor: bo-lee"),
    ("tag rents\rCit\t", "Subjects: city-hall"),
    ("tag rents\rcity h\t", "Subjects: city-hall"),
    ("conflict Bo Lee\rHousing, city h\t\r", "bo-lee is barred from: housing, city-hall.\ndesk>"),
    ("under City H\t\r", "desk> under city-hall\nUnder:"),
  )
  setup = "join Ann\njoin Bo Lee\nconflict Ann\nCity Hall\n" + filing("rents", "Housing", "23:30")
  with_desk(() => press(terminal_after(setup), keys, shown))
}

test "at a terminal, Tab goes as far as several names agree, and then lists them" with scenarios {
  with_desk(() => {
    app = terminal_after("join Ann\nconflict Ann\nCity Hall, City Council, Acme, Acme Widgets\n")
    press(app, "conflict Ann\rCIT\t", "Subjects: city-")
    press(app, "H\t, Acme™\t", "acme-widgets")
    expect screen(app).contains("Subjects: city-hall, Acme™\n")
  })
}

// Each place where Tab completes a name: the keys that lead to it, and what its line then begins
// with.
table Spot    | keys: Str              | line: Str {
  story       | "find "                | "desk> find "
  editor      | " Leave  "             | "desk>  Leave  "
  subject     | "same "                | "desk> same "
  slug_asked  | "find\r"               | "Slug: "
  from_asked  | "handover\r"           | "Editor: "
  to_asked    | "handover yard\r"      | "To: "
  one_asked   | "under\r"              | "Subject: "
  unlink_from | "unlink yard\r"        | "Unlink from: "
  list_first  | "tag yard\r"           | "Subjects: "
  after_comma | "tag yard\rNew Yard, " | "Subjects: New Yard, "
  after_semi  | "under yard\ra, b c;"  | "Under: a, b c;"
  after_wide  | "same yard\ra\u{ff0c}" | "Same as: a\u{ff0c}"
}

table WordGap | typed: Str {
  space       | " "
  spaces      | "  "
  hyphen      | "-"
  underscore  | "_"
  sign        | "™ "
  stop        | ". "
}

type LastWord = first | second | third

// The name's later words each begin another name, which is where Tab could go wrong.
test "at a terminal, Tab goes by all that's typed of a name, wherever it's asked for" (
  gaps: [WordGap; 2],
  is_upper: Bool,
  end: LastWord,
) with scenarios {
  set_time_limit(120s)
  spot = each(Spot.all)
  var setup = ""
  for known in ["New York Yankees", "Yard", "Yorkshire"] {
    setup.add("join {known}\n" + giving(known, known, subjects: known))
  }

  typed = "New{gaps[0].typed}" + match end {
    :first => ""
    :second => "Yo"
    :third => "York{gaps[1].typed}y"
  }

  keys = "{spot.keys}{if is_upper { typed.upper_ascii() } else { typed }}\t"
  with_desk(() => press(terminal_after(setup), keys, "{spot.line}new-york-yankees"))
}
