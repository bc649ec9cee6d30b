// Slugs, editors and subjects are all typed by hand, and a conflict is found by comparing them. So
// each is reduced to one spelling as it comes in: "School Board" and "school_board" are both
// school-board.
import unicode

pub type Name { pub readonly spelling: Text }

pub Name is Ordered

pub Name is Shown {
  fn text(self) -> Text { @spelling }
}

pub Name is FromText {
  fn read(text: Str) -> Name? { parse(text) }
}

// Returns none if the text has no letter or digit.
pub fn parse(typed: Str) -> Name? {
  var plain = ""
  for c in unicode.name_key(unicode.nfkc(typed)).chars {
    if not is_silent(c) { plain.push_char(c) }
  }

  words = unicode.split_where(plain, is_word_break).filter(word => not word.is_empty())
  if words.is_empty() { none } else { Name { spelling: unicode.nfc(words.join("-")) } }
}

// Reads names that have commas or semicolons between them. Returns none unless each is a name.
pub fn parse_list(typed: Str) -> List<Name>? {
  var found = List<Name>()
  for part in unicode.split_where(unicode.nfkc(typed), c => c is ',' | ';') {
    found.push_unique(try parse(part))
  }

  found
}

pub fn join(names: [Name]) -> Text { names.map(name => name.spelling).join(", ") }

// These are dropped without ending a word, so that U.S. is US and O'Brien is OBrien.
fn is_silent(c: Char) -> Bool { c is '.' | '\'' | '’' or unicode.is_default_ignorable(c) }

fn is_word_break(c: Char) -> Bool {
  c.is_space() or c.is_unsafe_to_print() or unicode.is_punctuation_or_symbol(c)
}
