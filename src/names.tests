pub fn name(typed: Str) -> Name { parse(typed) else panic("a test's name has a letter") }

test "case, spacing and punctuation don't make a different name" {
  typed = each("School Board", " school_board ", "SCHOOL–BOARD!", "school\u{a0}bo\u{ad}ard")
  expect name(typed).spelling == "school-board"
}

expect name("U.S. Steel") == name("us steel")
expect name("O’Brien") == name("o'brien")
expect name("Cafe\u{301}") == name("CAFÉ")
expect name("हिन्दी").spelling == "हिन्दी"
expect parse("ann\njoin bo") is none
expect parse(" -?\u{1b} ") is none

expect parse_list("Taxes, school board; taxes") == [name("taxes"), name("school-board")]
expect parse_list("taxes,,parks") is none
expect parse_list("") is none

test "a name that's shown can be typed again" (typed: Text) {
  if parse(typed) is some(found) { expect parse(found.spelling) == found }
}

// What people put between the letters of a name, or leave out.
pub table Gap    | typed: Str {
  nothing        | ""
  space          | " "
  hyphen         | "-"
  stop           | "."
  stop_and_space | ". "
  ampersand      | " & "
  apostrophe     | "'"
  left_quote     | "\u{2018}"
  right_quote    | "\u{2019}"
  backtick       | "`"
  acute          | "\u{b4}"
  okina          | "\u{2bb}"
  raised_comma   | "\u{2bc}"
  zero_width     | "\u{200b}"
}

// Puts one of the gaps after each letter, for as long as they last.
pub fn spell(letters: Str, gaps: [Gap]) -> Text {
  var typed = ""
  for index, letter in letters.char_list() { typed.add("{letter}{gaps.get(index)?.typed else ""}") }
  typed
}

// Unicode calls these symbols, but they're ways of writing letters, words or marks, as Ⓐ, ℃ and ⽇
// are.
fn is_writing(c: Char) -> Bool {
  c is '₨' | '﷼' | '℀' | '℁' | '℃' | '℅' | '℆' | '℉' | '№' | '℡' | '℻'
    or c is '⒜'..='ⓩ' | '\u{2e80}'..='\u{33ff}' | '\u{1ccd6}'..='\u{1ccef}'
    or c is '\u{1d15e}'..='\u{1d1c0}' | '\u{1f110}'..='\u{1f14f}' | '\u{1f190}'..='\u{1f251}'
}

test "no symbol or private-use character adds a letter to a name" {
  // The last two planes are all for private use, so a sample of them will do.
  (first, end, step) = each((0, 0x20000, 1), (0xf0000, 0x110000, 101))
  for code in first..end by step {
    c = Char.of(u32(code)) else continue
    is_symbol = unicode.is_punctuation_or_symbol(c) or unicode.category(c) is :private_use
    if not is_symbol or is_writing(c) { continue }
    expect (c, name("{c}Ac{c}me{c}").letters) == (c, "acme")
  }
}

test "other ways of writing letters are still letters" {
  (written, plain) =
    each(("Ａｃｍｅ", "Acme"), ("Oﬃce", "Office"), ("Ⓐⓒⓜⓔ", "Acme"), ("⽇本", "日本"))
  expect name(written) == name(plain)
}

type PrivateUse = u32 where 0xe000 <= it <= 0xf8ff
type PrivatePlane = u32 where 0xf0000 <= it <= 0xffffd
type Sign = trademark | service_mark | raised_mc | private(PrivateUse) | private_plane(PrivatePlane)

fn Sign.typed(self) -> Char {
  match self {
    :trademark => '™'
    :service_mark => '℠'
    :raised_mc => '\u{1f16a}'
    :private(code) => Char.of(code) else panic("it's a character")
    :private_plane(code) => Char.of(code) else panic("it's a character")
  }
}

test "a sign counts as ® does, however the name is read" (before: Text, sign: Sign, after: Text) {
  (signed, registered) = ("{before}{sign.typed()}{after}", "{before}®{after}")
  expect parse(signed) == parse(registered)
  expect parse_single(signed) == parse_single(registered)
  expect parse_list(signed) == parse_list(registered)
}

test "a sign at either end of a subject leaves it the same subject" (typed: Text, sign: Sign) {
  subject = parse(typed) else return
  trimmed = unicode.trim(typed)
  expect name("{sign.typed()}{trimmed}").is_like(subject)
  expect name("{trimmed}{sign.typed()}").is_like(subject)
}

// What stands between the items of a list, as it's typed or pasted.
table Divider       | typed: Str | is_comma: Bool {
  comma             | ", "       | true
  semicolon         | ";"        | true
  comma_and_break   | ",\n"      | true
  wide_comma        | "\u{ff0c}" | true
  ideographic_comma | "\u{3001}" | true
  arabic_comma      | "\u{60c} " | true
  arabic_semicolon  | "\u{61b} " | true
  line_feed         | "\n"       | false
  carriage_return   | "\r"       | false
  bullet            | "\r\n- "   | false
  tab               | "\t"       | false
  vertical_tab      | "\u{b}"    | false
  line_separator    | "\u{2028}" | false
}

test "a list gives each of its names, or is refused" (items: List<(Divider, List<Gap>)>) {
  var typed = "taxes", expected: List<Name> = [name("taxes")]
  for index, (divider, gaps) in items {
    item = spell("ward{index}", gaps)
    typed.add("{divider.typed}{item}")
    expected.push(name(item))
  }

  has_commas = items.all(((divider, _)) => divider.is_comma)
  expect parse_list(typed) == if has_commas { some(expected) } else { none }
}

test "a list isn't taken for a single name" {
  expect parse_single("Acme{each(Divider.all).typed}{each("Inc.", "acme")}") is none
}

expect parse_single("Acme Inc.") == name("acme-inc")
expect parse_single("Acme,") is none

// The marks that Latin alphabets put on their letters, above, below and to the side.
pub table Accent | mark: Str {
  grave          | "\u{300}"
  acute          | "\u{301}"
  circumflex     | "\u{302}"
  tilde          | "\u{303}"
  dot_above      | "\u{307}"
  diaeresis      | "\u{308}"
  ring           | "\u{30a}"
  caron          | "\u{30c}"
  horn           | "\u{31b}"
  dot_below      | "\u{323}"
  cedilla        | "\u{327}"
  ogonek         | "\u{328}"
}

// A letter may have several accents, which a keyboard may send as part of it or after it.
pub data Accenting { accents: List<List<Accent>>, is_composed: Bool }

pub fn Accenting.spell(self, letters: Str) -> Text {
  var typed = ""
  for index, letter in letters.char_list() {
    typed.push_char(letter)
    if @accents.get(index) is some(accents) {
      for accent in accents { typed.add(accent.mark) }
    }
  }

  if @is_composed { unicode.nfc(typed) } else { typed }
}

test "every accented letter is like its bare one, if it's Latin and only then" {
  for code in 0..0x20000 {
    letter = Char.of(u32(code)) else continue
    if not unicode.is_letter(letter) { continue }
    [bare, _, ..] = unicode.nfd("{letter}").char_list() else continue
    is_latin = unicode.script(letter) is :latin
    expect (letter, name("a{letter}z").is_like(name("a{bare}z"))) == (letter, is_latin)
  }
}

test "a stroke is part of its letter, and marks count in other scripts" {
  (marked, bare) = each(
    ("Ørsted", "Orsted"),
    ("Łódź", "Lodz"),
    ("Αθήνα", "Αθηνα"),
    ("Café Йорк", "Cafe Иорк"),
    ("Tata कुल", "Tata कल"),
    ("ガス", "カス"),
  )
  expect not name(marked).is_like(name(bare))
}

expect name("İstanbul").is_like(name("Istanbul"))
expect name("Café Йорк").is_like(name("Cafe Йорк"))
expect name("Nestle\u{301}").spelling == "nestlé"

test "names are near if a run of whole words in one is like the other" {
  (a, b, is_near) = each(
    ("County School Board", "Schoolboard", true),
    ("Mayor Lina Ortíz", "Lina Ortiz", true),
    ("New New York Times", "new york", true),
    ("Hawaiʻi Electric", "Hawaii", true),
    ("Mayor Lina Ortíz", "Mayor Tom Ortiz", false),
    ("Mayor Lina Ortíz", "Mayor Ortiz", false),
    ("Walmart", "art", false),
    ("Modern Arts", "modern art", false),
    ("Schoolboard Vote", "Board Vote", false),
  )
  expect name(a).is_near(name(b)) == is_near and name(b).is_near(name(a)) == is_near
}

// These words often run together into one another.
type Word = a | b | ab | ba

fn phrase(words: [Word]) -> Name { name(words.map(word => "{word.name}").join(" ")) }

fn has_run(words: [Word], other: Name) -> Bool {
  for first in 0..words.size {
    for last in first..words.size {
      if phrase(words[first..=last]).is_like(other) { return true }
    }
  }

  false
}

test "nearness agrees with trying every run of words" (long: [Word; 5], short: [Word; 2]) {
  (one, other) = (long[..each(1..=5)], short[..each(1, 2)])
  expect phrase(one).is_near(phrase(other))
    == (has_run(one, phrase(other)) or has_run(other, phrase(one)))
}
