pub fn name(typed: Str) -> Name { parse(typed) else panic("a test's name has a letter") }

test "case, spacing and punctuation don't make a different name" {
  typed = each("School Board", " school_board ", "SCHOOL–BOARD!", "school\u{a0}bo\u{ad}ard")
  expect name(typed).spelling == "school-board"
}

expect name("U.S. Steel") == name("us steel")
expect name("O’Brien") == name("o'brien")
expect name("Cafe\u{301}") == name("CAFÉ")
expect name("हिन्दी").spelling == "हिन्दी"
expect parse("ann\njoin bo") is none
expect parse(" -?\u{1b} ") is none

expect parse_list("Taxes, school board; taxes") == [name("taxes"), name("school-board")]
expect parse_list("taxes,,parks") is none
expect parse_list("") is none

test "a name that's shown can be typed again" (typed: Text) {
  if parse(typed) is some(found) { expect parse(found.spelling) == found }
}

// What people put between the letters of a name, or leave out.
pub table Gap    | typed: Str {
  nothing        | ""
  space          | " "
  hyphen         | "-"
  stop           | "."
  stop_and_space | ". "
  ampersand      | " & "
  apostrophe     | "'"
  left_quote     | "\u{2018}"
  right_quote    | "\u{2019}"
  backtick       | "`"
  acute          | "\u{b4}"
  okina          | "\u{2bb}"
  raised_comma   | "\u{2bc}"
  zero_width     | "\u{200b}"
}

// Puts one of the gaps after each letter, for as long as they last.
pub fn spell(letters: Str, gaps: [Gap]) -> Text {
  var typed = ""
  for index, letter in letters.char_list() { typed.add("{letter}{gaps.get(index)?.typed else ""}") }
  typed
}

// What stands between the items of a list, as it's typed or pasted.
table Divider       | typed: Str | is_comma: Bool {
  comma             | ", "       | true
  semicolon         | ";"        | true
  comma_and_break   | ",\n"      | true
  wide_comma        | "\u{ff0c}" | true
  ideographic_comma | "\u{3001}" | true
  arabic_comma      | "\u{60c} " | true
  arabic_semicolon  | "\u{61b} " | true
  line_feed         | "\n"       | false
  carriage_return   | "\r"       | false
  bullet            | "\r\n- "   | false
  tab               | "\t"       | false
  vertical_tab      | "\u{b}"    | false
  line_separator    | "\u{2028}" | false
}

test "a list gives each of its names, or is refused" (items: List<(Divider, List<Gap>)>) {
  var typed = "taxes", expected: List<Name> = [name("taxes")]
  for index, (divider, gaps) in items {
    item = spell("ward{index}", gaps)
    typed.add("{divider.typed}{item}")
    expected.push(name(item))
  }

  has_commas = items.all(((divider, _)) => divider.is_comma)
  expect parse_list(typed) == if has_commas { some(expected) } else { none }
}
