// What Tab offers for the text before the cursor.
import unicode
import extra/term_ui { Completions }
import ./commands { Command }
import ./desk { Desk }
import ./names

// What a line is asking for. A `subject` may be the last of a list, and a `new_name` is one that's
// being added to the desk, so there's nothing to complete it to.
pub type Wanted = command | slug | editor | subject | new_name

// `typed` is all that's been typed of one name, and ends the line. `known` has the spellings that
// it may be completed to.
data Unfinished { typed: Str, known: List<Text> }

pub fn offer(desk: Desk, wanted: Wanted, line: Str) -> Completions {
  unfinished = find_unfinished(desk, wanted, line)
  typed = without_leading_spaces(unfinished.typed)
  Completions { start: line.size - typed.size, candidates: fitting(typed, unfinished.known) }
}

fn find_unfinished(desk: Desk, wanted: Wanted, line: Str) -> Unfinished {
  match wanted {
    :command => in_command(desk, line)
    :slug => Unfinished { typed: line, known: slugs(desk) }
    :editor => Unfinished { typed: line, known: editors(desk) }
    :subject => Unfinished { typed: names.last_of_list(line), known: subjects(desk) }
    :new_name => Unfinished { typed: line, known: [] }
  }
}

// Finds the operand, or the command itself until a space ends it. Subjects are only offered to a
// command that takes one, and everything else is offered everywhere else.
fn in_command(desk: Desk, line: Str) -> Unfinished {
  (word, operand) = unicode.split_prefix_where(without_leading_spaces(line), c => not c.is_space())
  if not operand.is_empty() and Command.from_name(word.lower_ascii())?.operand == "SUBJECT" {
    return find_unfinished(desk, :subject, operand)
  }

  known = Command.all.map(command => "{command.name}") + slugs(desk) + editors(desk)
  Unfinished { typed: if operand.is_empty() { word } else { operand }, known: Set.of(known).keys() }
}

fn slugs(desk: Desk) -> List<Text> { desk.stories.values.map(story => story.slug.spelling) }

fn editors(desk: Desk) -> List<Text> { desk.editors.values.map(editor => editor.name.spelling) }

fn subjects(desk: Desk) -> List<Text> { desk.subjects().map(subject => subject.spelling) }

fn without_leading_spaces(text: Str) -> Str {
  unicode.split_prefix_where(text, c => c.is_space()).1
}

fn fitting(typed: Str, known: [Text]) -> List<Text> {
  start = names.parse_start(typed) else return []

  // Enter reads "Acme™" or "Acme " as acme, so Tab mustn't go straight past that to acme-widgets.
  whole = if typed.ends_with("-") { none } else { names.parse(typed)?.spelling }
  known.filter(spelling => spelling.starts_with(start) or spelling == whole).sorted()
}
