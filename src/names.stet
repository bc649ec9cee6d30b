// Slugs, editors and subjects are all typed by hand, and a conflict is found by comparing them. So
// each is reduced to one spelling as it comes in: "School Board" and "school_board" are both
// school-board.
import unicode

// `letters` is the spelling with nothing between or inside its words, as in schoolboard, and with
// no accents on its Latin letters.
pub type Name { pub readonly spelling: Text, pub readonly letters: Text }

pub Name is Ordered

pub Name is Shown {
  fn text(self) -> Text { @spelling }
}

pub Name is FromText {
  fn read(text: Str) -> Name? { reduce(text) }
}

// Returns none if the text has no letter or digit. It does too if there's a tab or a line break
// inside it, as in a pasted list, since that could be one name or several.
pub fn parse(typed: Str) -> Name? {
  if unicode.split_where(unicode.trim(typed), is_tab_or_line_break).size > 1 { return none }
  reduce(as_registered(typed, is_private_use))
}

// Returns what the spelling of a name begins with, if it's still being typed. So "Bo " gives "bo-".
pub fn parse_start(typed: Str) -> Text? {
  // One more letter keeps a break at the end from being dropped.
  longer = try parse("{typed}x")
  longer.spelling.trim_suffix("x")
}

// Saved names are read by this too, so a change here changes what an old desk means. It leaves
// private-use characters in, since an old desk may need them to tell two names apart.
fn reduce(typed: Str) -> Name? {
  var plain = ""
  for c in unicode.name_key(plain_forms(typed)).chars {
    if not is_silent(c) { plain.push_char(c) }
  }

  words = unicode.split_where(plain, is_word_break).filter(word => not word.is_empty())
  if words.is_empty() { return none }
  spelling = unicode.nfc(words.join("-"))
  Name { spelling, letters: without_latin_accents(letters_of(spelling)) }
}

// People don't agree on where a name's words end, and wires drop accents, so a conflict goes by
// this and not by `==`. It takes J.P. Morgan for JPMorgan, and Nestlé for Nestle.
pub fn Name.is_like(self, other: Name) -> Bool { @letters == other.letters }

// Whether a run of whole words in one is like the other, as school-board is in county-school-board.
pub fn Name.is_near(self, other: Name) -> Bool {
  @has_words_like(other) or other.has_words_like(self)
}

fn Name.has_words_like(self, other: Name) -> Bool {
  // Most names stop here, before the slow work of taking them apart.
  if not @letters.contains(other.letters) { return false }
  words = @spelling.split('-').map(word => without_latin_accents(letters_of(word)))
  for first in 0..words.size {
    var rest = other.letters[..]
    for word in words[first..] {
      rest = rest.strip_prefix(word) else break
      if rest.is_empty() { return true }
    }
  }

  false
}

// Reads names that have commas or semicolons between them. Returns none unless each is a name.
pub fn parse_list(typed: Str) -> List<Name>? {
  var found = List<Name>()
  for part in unicode.split_where(plain_forms(typed), is_comma_or_semicolon) {
    found.push_unique(try parse(part))
  }

  found
}

// Returns what's been typed of a list since its last comma or semicolon.
pub fn last_of_list(typed: Str) -> Str {
  unicode.split_suffix_where(typed, c => not plain_forms("{c}").chars.any(is_comma_or_semicolon)).1
}

// Returns none for a list, which `parse` would run together into one name.
pub fn parse_single(typed: Str) -> Name? {
  if unicode.split_where(plain_forms(typed), is_comma_or_semicolon).size > 1 { return none }
  parse(typed)
}

pub fn join(names: [Name]) -> Text { names.map(name => name.spelling).join(", ") }

// Makes full-width letters and ligatures plain. NFKC alone would make letters of ™ too.
fn plain_forms(typed: Str) -> Text { unicode.nfkc(as_registered(typed, is_trademark_sign)) }

// Puts ®, which only ends a word, in place of each of these signs.
fn as_registered(typed: Str, is_sign: fn(Char) -> Bool) -> Text {
  unicode.split_where(typed, is_sign).join("®")
}

// The range has the raised MC, MD and MR of French and Spanish.
fn is_trademark_sign(c: Char) -> Bool { c is '™' | '℠' | '\u{1f16a}'..='\u{1f16c}' }

pub fn is_private_use(c: Char) -> Bool { unicode.category(c) is :private_use }

// Chinese, Japanese and Arabic have their own.
fn is_comma_or_semicolon(c: Char) -> Bool { c is ',' | ';' | '、' | '\u{60c}' | '\u{61b}' }

fn is_tab_or_line_break(c: Char) -> Bool { c is '\t'..='\r' | '\u{85}' | '\u{2028}' | '\u{2029}' }

// These are dropped without ending a word, so that U.S. is US and O'Brien is OBrien.
fn is_silent(c: Char) -> Bool { c is '.' | '\'' | '’' or unicode.is_default_ignorable(c) }

fn letters_of(spelling: Str) -> Text {
  var letters = ""
  for word in spelling.split('-') {
    // An accent that was typed for an apostrophe, as in O´Brien, is left at the start of a word.
    (_, rest) = unicode.split_prefix_where(word, c => unicode.category(c) is :nonspacing_mark)
    for c in rest.chars {
      if not is_apostrophe_letter(c) { letters.push_char(c) }
    }
  }

  letters
}

// In other scripts a mark may be a vowel, or make another letter, so those are kept.
fn without_latin_accents(letters: Str) -> Text {
  var bare = "", is_on_latin = false
  for c in unicode.nfd(letters).chars {
    is_mark = unicode.category(c) is :nonspacing_mark
    if not is_mark { is_on_latin = unicode.script(c) is :latin }
    if not (is_mark and is_on_latin) { bare.push_char(c) }
  }

  bare
}

// Unicode counts these as letters, such as the one in Hawaiʻi, but they're often typed as '.
fn is_apostrophe_letter(c: Char) -> Bool { c is '\u{2b9}'..='\u{2bf}' }

fn is_word_break(c: Char) -> Bool {
  c.is_space() or c.is_unsafe_to_print() or unicode.is_punctuation_or_symbol(c)
}
