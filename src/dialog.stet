// Asks the slot questions. On a terminal it has line editing, history and menus, and anywhere else
// it prints and reads plain lines.
import io
import printf
import screen_io
import terminal
import unicode
import extra/prompt
import extra/term_ui { Completions, no_completions }
import ./menu
import ./names { Name }

// `lines` has a line editor for each question, so that each has its own history.
pub type Dialog {
  input: io.Reader,
  pub readonly has_terminal: Bool,
  lines: Map<Text, prompt.Input> = Map(),
}

// A question got no usable answer, so the command that asked it does nothing.
pub data Unanswered { why: Text }

const canceled = Unanswered { why: "Canceled." }

pub fn Dialog.new() -> Dialog {
  Dialog { input: io.stdin(), has_terminal: Terminal.is_terminal(:input) and can_draw() }
}

fn can_draw() -> Bool {
  terminal.prompt(_ => true) catch terminal.NoTerminal {} { false }
}

// Returns none when the input has ended. `complete` says what Tab offers for the line so far.
pub fn Dialog.read_command(edit self, complete: fn(Str) -> Completions) -> Text? {
  if not @has_terminal { return unicode.trim(try @read_plain_line()) }
  match @edit_line("desk>", complete) {
    :text(typed) => unicode.trim(typed)
    :interrupted => ""
    :eof => none
  }
}

// Asks for a value. `hint` says what's wanted, and is shown if `parse` refuses the answer.
pub fn Dialog.ask<T: Owned>(
  edit self,
  question: Str,
  hint: Str,
  parse: fn(Str) -> T?,
  complete: fn(Str) -> Completions = no_completions,
) -> T {
  loop {
    if parse(unicode.trim(@read_answer(question, complete))) is some(value) { return value }

    // Asking again would take a script's next line as the answer to the wrong question.
    if not @has_terminal { fail Unanswered { why: hint } }
    say(hint)
  }
}

// Shows a menu, and returns the index of the chosen row. A row's first cell is its name. `barred`
// has the editors who were left out, whose names mustn't be taken for a part of another's.
pub fn Dialog.pick(edit self, question: Str, rows: [List<Text>], barred: [Name] = []) -> Size {
  if not @has_terminal { return @pick_by_number(question, rows) }
  terminal.prompt(screen => with screen_io.ScreenIo = screen {
    menu.select(question, rows, barred) else fail canceled
  })
}

// Only y or yes is a yes, and a blank is a no.
pub fn Dialog.confirm(edit self, question: Str) -> Bool {
  // A yes is what the slot answered to this question, and is never the default.
  claim if succeeds and result {
    last prompt.confirm(question, false) returned true
      or (last Dialog.read_answer(_, "{question} [y/N]") returned typed
        and unicode.trim(typed).lower_ascii() is "y" | "yes")
  }

  if not @has_terminal {
    return @ask("{question} [y/N]", "Answer yes or no.", parse_yes_or_no)
  }

  terminal.prompt(screen => with screen_io.ScreenIo = screen {
    prompt.confirm(question, false) catch screen_io.Interrupted {} { fail canceled }
  })
}

fn Dialog.read_answer(edit self, question: Str, complete: fn(Str) -> Completions) -> Text {
  if @has_terminal {
    :text(typed) = @edit_line(question, complete) else fail canceled
    return typed
  }

  say(question)
  @read_plain_line() else fail Unanswered { why: "The input ended." }
}

// Returns none when the input has ended.
fn Dialog.read_plain_line(edit self) -> Text? {
  line = try @input.read_line()
  line.utf8() else fail Unanswered { why: "That isn't UTF-8." }
}

fn Dialog.edit_line(edit self, label: Str, complete: fn(Str) -> Completions) -> prompt.LineResult {
  edit line = @lines.get_or_insert(label, prompt.Input.new("{label} ", []))
  terminal.prompt(screen => with screen_io.ScreenIo = screen { line.read(complete) })
}

fn Dialog.pick_by_number(edit self, question: Str, rows: [List<Text>]) -> Size {
  var numbered = List<List<Text>>()
  for index, row in rows { numbered.push(["{index + 1}."] + row) }
  say(unicode.format_table(numbered, [:right]))
  @ask(question, "Type a row's number or its name.", typed => {
    if typed.to_int() is some(number) and 1 <= number <= rows.size { return number - 1 }
    name = try names.parse(typed)
    rows.find_where(row => row[0] == name.spelling)
  })
}

fn parse_yes_or_no(typed: Str) -> Bool? {
  match typed.lower_ascii() {
    "y" | "yes" => true
    "n" | "no" | "" => false
    else => none
  }
}

// Prints each line with its control characters replaced, since notes and headlines get pasted in.
// An empty text has no lines, so the empty reply to a blank line or to `quit` prints nothing.
pub fn say(text: Str) {
  for line in text.lines() { Console.print(printf.replace_control_chars(line)) }
}
