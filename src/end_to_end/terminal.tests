// Commands and questions at a terminal. Its menus and Tab have files of their own.
import server/scenarios { start_command }
import ../main { with_desk }
import ./driver { down, press, terminal_after, up }
import ./setups { evening }

test "at a terminal, a story goes from its filing to a confirmed release" with scenarios {
  with_desk(() => {
    app = terminal_after("")
    press(app, evening().replace("\n", "\r"), "Editor    -\ndesk>")
    press(app, "next\r", "budget  Mon 23:30  filed  -  embargo Tue 00:01")
    press(app, "\r", "bo   0 stories")
    press(app, "{down}\r", "storm is being edited (bo).\ndesk>")
    press(app, "edited sto\t\r", "storm is waiting for its headline (bo).\ndesk>")
    press(app, "headline storm\r\r", "That can't be blank.\nHeadline for storm:")
    press(app, "Snow\rrelease storm\r", "Release storm? [y/N]")
    press(app, "\r", "storm was not released.\ndesk>")
    press(app, "{up}\ry\r", "storm has been released.\ndesk>")
    app.type_text("\u{4}")
    expect app.wait_for_exit(1s) == 0
  })
}

test "at a terminal, the slug prompt remembers earlier slugs" with scenarios {
  with_desk(() => {
    app = terminal_after(evening())
    press(app, "find\rudg\r", "Editor    -\ndesk>")
    press(app, "list\rback\r{up}", "Slug: udg")
  })
}

test "at a terminal, subjects that are pasted on two lines aren't run together" with scenarios {
  with_desk(() => {
    app = terminal_after(evening())
    press(app, "conflict bo\r", "Subjects:")
    press(app, "\u{1b}[200~Weather\nAcme\u{1b}[201~\r", "with commas between them.\nSubjects:")
    press(app, "Weather, Acme\r", "bo is barred from: weather, acme.\ndesk>")
  })
}

test "at a terminal, a no to a lifted embargo asks for it again" with scenarios {
  (command, reply) = each(
    ("file fire\rAP\rpolice\r23:30\r", "Embargo   Tue 00:01\nState     filed\nEditor    -"),
    ("embargo storm\r", "storm has an embargo until Tue 00:01."),
  )
  with_desk(() => {
    app = terminal_after(evening())
    question = "An embargo until Mon 00:01 has already lifted. Is that right? [y/N]"
    press(app, "{command}2027-03-01 00:01\r", question)
    press(app, "n\r", "Embargo (a time, or none):")
    press(app, "2027-03-02 00:01\r", "{reply}\ndesk>")
  })
}

test "at a terminal, Ctrl-C gives up one command and not the desk" with scenarios {
  (keys, shown) = each(
    ("file arts\r", "From (reporter or wire):"),
    ("assign storm\r", "bo   0 stories"),
    ("spike storm\r", "Spike storm? [y/N]"),
  )
  with_desk(() => {
    app = terminal_after(evening())
    press(app, keys, shown)
    press(app, "\u{3}", "Canceled. Nothing has changed.\ndesk>")
  })
}

test "at a terminal, Ctrl-C at the prompt drops the line and not the desk" with scenarios {
  with_desk(() => {
    app = terminal_after(evening())
    press(app, "spike storm\u{3}", "\ndesk>")
    press(app, "join cy\r", "cy has joined the desk.\ndesk>")
  })
}

test "a terminal that can't draw gets plain lines" with scenarios {
  with_desk(() => {
    app = start_command("TERM=dumb", has_terminal: true)
    press(app, "join\rann\r", "ann has joined the desk.")
  })
}
