// Asks the slot questions, a whole line at a time.
import io
import printf
import unicode

pub type Dialog { input: io.Reader }

// A question got no usable answer, so the command that asked it does nothing.
pub data Unanswered { why: Text }

pub fn Dialog.new() -> Dialog { Dialog { input: io.stdin() } }

// Returns none when the input has ended.
pub fn Dialog.read_command(edit self) -> Text? {
  unicode.trim((try @input.read_line()).utf8_lossy())
}

// Asks for a value. `hint` says what's wanted, and is shown if `parse` refuses the answer.
pub fn Dialog.ask<T: Owned>(edit self, question: Str, hint: Str, parse: fn(Str) -> T?) -> T {
  say(question)
  line = @input.read_line() else fail Unanswered { why: "The input ended." }
  typed = line.utf8() else fail Unanswered { why: "That isn't UTF-8." }

  // Asking again would take a script's next line as the answer to the wrong question.
  parse(unicode.trim(typed)) else fail Unanswered { why: hint }
}

// Shows a menu, and returns the index of the chosen row. A row's first cell is its name.
pub fn Dialog.pick(edit self, question: Str, rows: [List<Text>]) -> Size {
  var numbered = List<List<Text>>()
  for index, row in rows { numbered.push(["{index + 1}."] + row) }
  say(unicode.format_table(numbered, [:right]))
  @ask(question, "Type a row's number or its name.", typed => {
    if typed.to_int() is some(number) and 1 <= number <= rows.size { return number - 1 }
    rows.find_where(row => unicode.equals_no_case(row[0], typed))
  })
}

// Only y or yes is a yes, and a blank is a no.
pub fn Dialog.confirm(edit self, question: Str) -> Bool {
  @ask("{question} [y/N]", "Answer yes or no.", parse_yes_or_no)
}

fn parse_yes_or_no(typed: Str) -> Bool? {
  match typed.lower_ascii() {
    "y" | "yes" => true
    "n" | "no" | "" => false
    else => none
  }
}

// Prints each line with its control characters replaced, since notes and headlines get pasted in.
pub fn say(text: Str) {
  for line in text.lines() { Console.print(printf.replace_control_chars(line)) }
}
