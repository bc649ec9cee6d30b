// The commands that the slot can type. Each takes at most one operand, which is the rest of the
// line, and asks for anything else that it needs. So a name can have spaces, with no quoting.
import unicode

pub table Command | operand: Str | summary: Str {
  list            | ""           | "list the stories by deadline"
  find            | "STORY"      | "show a story, with its headline and notes"
  file            | "SLUG"       | "add a story to the queue"
  next            | ""           | "pick a waiting story by deadline, and assign it"
  assign          | "STORY"      | "give a story to an editor, or to a different one"
  edited          | "STORY"      | "finish editing, and send the story on for a headline"
  headline        | "STORY"      | "write the headline, which makes the story ready"
  release         | "STORY"      | "release a ready story for publication"
  back            | "STORY"      | "send a story back one step, with a note"
  deadline        | "STORY"      | "change a story's deadline"
  embargo         | "STORY"      | "set, move or lift a story's embargo"
  tag             | "STORY"      | "add subjects to a story"
  spike           | "STORY"      | "kill a story that hasn't been released"
  clear           | ""           | "forget the released stories, so their slugs can be used again"
  editors         | ""           | "list the editors, their stories and their conflicts"
  join            | "NAME"       | "add an editor to the desk"
  leave           | "EDITOR"     | "take an editor off the desk"
  handover        | "EDITOR"     | "give an editor's stories to another editor"
  conflict        | "EDITOR"     | "declare an editor's conflicts of interest"
  subjects        | ""           | "list the subjects, the editors that they bar and their links"
  under           | "SUBJECT"    | "put a subject under broader ones, whose conflicts then reach it"
  same            | "SUBJECT"    | "give a subject's other names, which share its conflicts"
  unlink          | "SUBJECT"    | "remove the direct links between two subjects"
  help            | ""           | "list the commands"
  quit            | ""           | "close the desk"
}

// A command that can't be done as it was typed.
pub data Mistake { message: Text }

pub fn parse(line: Str) -> (Command, Text) {
  (word, rest) = unicode.split_prefix_where(line, c => not c.is_space())
  command = Command.from_name(word.lower_ascii())
    else fail Mistake { message: "There's no command \"{word}\". Type help for the list." }
  operand = unicode.trim(rest)
  if command.operand.is_empty() and not operand.is_empty() {
    fail Mistake { message: "Type {command.name} by itself." }
  }

  (command, operand)
}

pub fn help() -> Text {
  rows: List<List<Text>> =
    Command.all.map(command => ["{command.name} {command.operand}", "{command.summary}"])
  unicode.format_table(rows, [])
    + "Part of a slug is enough for STORY. EDITOR and SUBJECT need the whole name."
}
