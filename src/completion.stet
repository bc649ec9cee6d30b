// What Tab offers for the text before the cursor. `known` has the spellings that it may complete.
import unicode
import extra/term_ui { Completions }
import ./names

// Completes the slug, name or subject that `typed` is the beginning of. `typed` ends the line.
pub fn of_name(line: Str, typed: Str, known: [Text]) -> Completions {
  (_, begun) = unicode.split_prefix_where(typed, c => c.is_space())
  Completions { start: line.size - begun.size, candidates: fitting(begun, known) }
}

// Completes the last subject of a list.
pub fn of_subject(line: Str, typed: Str, known: [Text]) -> Completions {
  of_name(line, names.last_of_list(typed), known)
}

fn fitting(typed: Str, known: [Text]) -> List<Text> {
  start = names.parse_start(typed) else return []

  // Enter reads "Acme™" or "Acme " as acme, so Tab mustn't go straight past that to acme-widgets.
  whole = if typed.ends_with("-") { none } else { names.parse(typed)?.spelling }
  known.filter(spelling => spelling.starts_with(start) or spelling == whole).sorted()
}
