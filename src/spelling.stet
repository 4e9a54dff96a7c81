// What typed text means to a person who reads it.
import unicode

// Names that read the same have one key, whatever their case, spacing and invisible characters.
// Otherwise a car whose market was typed as jp would escape `except market = JP`.
pub fn name_key(name: Str) -> Text {
  if name.bytes.all(byte => byte is '!'..='~') { return name.lower_ascii() }  // Only for speed.
  var visible = ""
  for char in name.chars {
    if not unicode.is_default_ignorable(char) { visible.push_char(char) }
  }

  unicode.name_key(unicode.words(visible).join(" "))
}

pub fn looks_blank(text: Str) -> Bool { text.chars.all(char => is_unseen(char)) }

// Whether nothing shows but ditto marks.
pub fn looks_like_ditto(text: Str) -> Bool {
  text.chars.all(char => is_ditto_mark(char) or is_unseen(char))
}

fn is_unseen(char: Char) -> Bool { char.is_space() or unicode.is_default_ignorable(char) }

// The quotes that a spreadsheet may save for a typed one, a double prime, and the ditto sign.
fn is_ditto_mark(char: Char) -> Bool {
  char is '"' | '\'' | '\u{201c}' | '\u{201d}' | '\u{201e}' | '\u{2033}' | '\u{3003}'
}
