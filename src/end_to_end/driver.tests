// The ways that a test types into the running program, and reads what it shows and saves.
import extra/tui
import server/scenarios { HostProcess, becomes_true, read_file, run_command, start_command }
import ../commands

// Runs the program once, and checks the whole dialog. The lines that begin with ">" are typed, and
// the others are what it has to print. `after` is typed first, and its replies aren't checked.
pub fn expect_dialog(transcript: Str, after: Str = "") {
  var input = "{after}help\n", stdout = ""
  for line in transcript.lines() {
    if line.strip_prefix(">") is some(typed) {
      input.add("{typed}\n")
    } else {
      stdout.add("{line}\n")
    }
  }

  result = run_command("", input: input)
  (_, replies) = result.stdout.cut_text("{commands.help()}\n")
  expect replies == stdout
  expect result.exit_code == 0 and result.stderr == ""
}

// Types into a program that's still running, and waits for the end of its reply.
pub fn exchange(app: HostProcess, typed: Str, reply: Str) {
  seen = app.stdout().size
  app.type_text(typed)
  expect becomes_true(1s, () => app.stdout()[seen..].ends_with("{reply}\n"))
}

// Types the lines, and returns all that they print, with one space between words. An unknown
// command marks the end, so this fails if the program asks more questions than the lines answer.
pub fn replies_to(app: HostProcess, typed: [Text]) -> List<Text> {
  seen = app.stdout().size
  end = "There's no command \"end\". Type help for the list."
  exchange(app, typed.map(line => "{line}\n").join("") + "end\n", end)
  app.stdout()[seen..].trim_suffix("{end}\n").lines().map(line => line.words().list().join(" "))
}

// Types the line, or with none, ends the input.
pub fn type_or_end(app: HostProcess, line: Str?) {
  if line is some(typed) { app.type_text("{typed}\n") } else { app.close_input() }
}

// Types the setup as plain lines, and then opens that desk at a terminal.
pub fn terminal_after(setup: Str) -> HostProcess {
  _ = run_command("", input: setup)
  app = start_command("", has_terminal: true)
  press(app, "", "desk>")
  app
}

// Types the keys at a terminal, and waits for the screen to end with the text.
pub fn press(app: HostProcess, keys: Str, expected: Str) {
  app.type_text(keys)
  _ = becomes_true(1s, () => screen(app).ends_with(expected))
  expect screen(app).last_bytes(expected.size) == expected
}

// Returns what the terminal now shows.
pub fn screen(app: HostProcess) -> Text {
  var pane = tui.Pane.new(80, 24, 0)
  _ = pane.push(app.terminal_output().bytes)
  pane.frame(0).text().trim_end()
}

// Gives up a menu by Ctrl-C, and fails if none was open.
pub fn leave_menu(app: HostProcess) { press(app, "\u{3}", "Canceled. Nothing has changed.\ndesk>") }

pub const up = "\u{1b}[A"
pub const down = "\u{1b}[B"

// Where the desk is saved, if the command line names no folder.
pub const desk_file = "data/desk.json"

pub fn saved_desk(file: Str = desk_file) -> Text {
  read_file(file) else panic("the desk was saved")
}
