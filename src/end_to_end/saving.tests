// What the next run finds, and what happens when the file is changed or can't be written.
import io
import server/scenarios {
  CommandResult, HostProcess, check_all_or_nothing, main_host, read_file, remove_file, run_command,
  set_disk_fault, start_command, write_file,
}
import ../main { with_desk }
import ./driver { desk_file, exchange, expect_dialog, replies_to, saved_desk, type_or_end }
import ./setups { evening, giving, readying }

// The line gets no reply, and the file is left as it is.
fn expect_stop(app: HostProcess, line: Str?) {
  (shown, file) = (app.stdout(), read_file(desk_file))
  type_or_end(app, line)
  expect app.wait_for_exit(1s) == 1
  expect app.stdout() == shown and read_file(desk_file) == file
}

test "the next run has the same stories, embargoes and conflicts" with scenarios {
  with_desk(() => {
    _ = run_command("", input: evening() + readying("budget"))
    expect_dialog("""
      > editors
      EDITOR  STORIES  CONFLICTS
      ann     -        school-board
      bo      budget   -
      > release budget
      No: that story is under embargo until Tue 00:01.
      """)
    expect run_command("sports", input: "list\n").stdout == "No stories are on the desk.\n"
  })
}

test "a second terminal can't open the same desk" with scenarios {
  with_desk(() => {
    first = start_command("")
    exchange(first, "join ann\n", "ann has joined the desk.")
    expect run_command("", input: "join bo\n")
      == CommandResult { exit_code: 1, stderr: "copydesk: this desk is open in another terminal\n" }
    first.signal(:kill)
    _ = first.wait_for_exit(1s)
    expect_dialog("> join ann\nann is already on the desk.")
  })
}

test "a new desk needs no file" with scenarios {
  with_desk(() => {
    expect_dialog("> list\nNo stories are on the desk.{each("\n> quit", "")}")
    expect read_file(desk_file) is none
  })
}

test "a desk that's put in place of the open one isn't overwritten" with scenarios {
  with_desk(() => {
    _ = run_command("other", input: evening())
    other = saved_desk("other/desk.json")
    app = start_command("")
    exchange(app, "join cy\n", "cy has joined the desk.")
    write_file(desk_file, other)
    app.type_text("join di\n")
    exit_code = app.wait_for_exit(1s)
    expect read_file(desk_file) == other
    expect exit_code == 1 and not app.stdout().contains("di has joined")
  })
}

test "a file that's removed under the open desk is written again" with scenarios {
  with_desk(() => {
    app = start_command("")
    exchange(app, "join cy\n", "cy has joined the desk.")
    remove_file(desk_file)
    app.type_text("join di\nquit\n")
    expect app.wait_for_exit(1s) == 0
    expect_dialog("> join cy\ncy is already on the desk.")
  })
}

test "a removed file is written again though nothing has changed" with scenarios {
  listed = "EDITOR  STORIES  CONFLICTS\nann     -        acme"
  with_desk(() => {
    app = start_command("")
    exchange(app, "join Ann\nconflict Ann\nAcme\n", "ann is barred from: acme.")
    saved = read_file(desk_file)
    remove_file(desk_file)
    exchange(app, "editors\n", listed)
    expect read_file(desk_file) == saved
    remove_file(desk_file)
    type_or_end(app, each(some("quit"), none))
    expect app.wait_for_exit(1s) == 0
    expect_dialog("> editors\n{listed}")
  })
}

test "an older copy that's put back stops the desk, though nothing has changed" with scenarios {
  (line, asked) = each(
    (some("conflict Ann\nAcme"), "Subjects:\n"),
    (some("list"), ""),
    (some("quit"), ""),
    (none, ""),
  )
  with_desk(() => {
    app = start_command("")
    exchange(app, "join Ann\n", "ann has joined the desk.")
    older = saved_desk()
    exchange(app, "conflict Ann\nAcme\n", "ann is barred from: acme.")
    write_file(desk_file, older)
    seen = app.stdout().size
    type_or_end(app, line)
    expect app.wait_for_exit(1s) == 1
    expect app.stdout()[seen..] == asked
    expect app.stderr().contains("something else has changed desk.json")
    expect read_file(desk_file) == older
  })
}

test "a removed file that can't be written again stops the desk" with scenarios {
  with_desk(() => {
    app = start_command("")
    exchange(app, "join Ann\n", "ann has joined the desk.")
    remove_file(desk_file)
    set_disk_fault(:full)
    type_or_end(app, each(some("editors"), some("quit"), none))
    expect app.wait_for_exit(1s) == 1
    expect app.stdout() == "ann has joined the desk.\n"
    expect app.stderr().starts_with("copydesk: the desk may not have been saved: ")
  })
}

test "a removed folder stops the desk, and isn't made again" with scenarios {
  (line, unsaved) = each(("join Bo", "that change"), ("list", "the desk"), ("quit", "the desk"))
  with_desk(() => {
    app = start_command("")
    exchange(app, "join Ann\n", "ann has joined the desk.")
    main_host().run_function(() => io.remove_tree("data"))
    expect_stop(app, line)
    expect app.stderr().starts_with("copydesk: {unsaved} may not have been saved: ")
    expect not main_host().run_function(() => io.exists("data"))
  })
}

type Happening = change | repeat | mistake | blank | remove | put_back(version: u8)

test "whatever happens to its file, a run goes on only if the file has its desk" (
  happenings: List<Happening>,
  is_quit: Bool,
) with scenarios {
  with_desk(() => {
    app = start_command("")
    exchange(app, "join e0\n", "e0 has joined the desk.")
    var versions: List<Text> = [saved_desk()]
    var is_replaced = false
    for happening in happenings {
      line = match happening {
        :change => "join e{versions.size}"
        :repeat => "join e0"
        :mistake => "dance"
        :blank => ""
        :remove => {
          if read_file(desk_file) is not none { remove_file(desk_file) }
          is_replaced = false
          continue
        }
        :put_back(version) => {
          write_file(desk_file, versions[Int(version) % versions.size])
          is_replaced = Int(version) % versions.size != versions.size - 1
          continue
        }
      }

      if is_replaced { return expect_stop(app, line) }
      _ = replies_to(app, [line])
      if happening is :change { versions.push(saved_desk()) }
      expect read_file(desk_file) == versions.last()
    }

    ending = if is_quit { some("quit") } else { none }
    if is_replaced { return expect_stop(app, ending) }
    type_or_end(app, ending)
    expect app.wait_for_exit(1s) == 0
    expect run_command("", input: "editors\n").stdout.lines().size == 1 + versions.size
  })
}

test "whatever fails, a change is saved whole or not at all" with scenarios {
  with_desk(() => {
    _ = run_command("", input: evening() + readying("storm"))
    check_all_or_nothing("", input: "conflict bo\nweather, taxes\n")
  })
}

test "whatever fails, a handover is saved whole or not at all" with scenarios {
  with_desk(() => {
    _ = run_command("", input: evening() + readying("storm") + giving("fire", "bo"))
    check_all_or_nothing("", input: "handover bo\nann\n")
  })
}

test "a release that can't be saved isn't reported as done" with scenarios {
  with_desk(() => {
    _ = run_command("", input: evening() + readying("storm"))
    set_disk_fault(:full)
    result = run_command("", input: "release storm\ny\nlist\n")
    expect result.stdout.ends_with("Release storm? [y/N]\n")
    expect result.exit_code == 1 and result.stderr.contains("may not have been saved")
  })
}
