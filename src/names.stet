// Names as people type them, and when two of them count as the same.
import unicode

// `written` is what's shown. Two names mean the same thing if they have the same `key`.
pub type Name { pub readonly written: Text, pub readonly key: Text }

pub Name is Equal

pub Name is Shown {
  fn text(self) -> Text { @written }
}

pub Name is FromText {
  misfit = "must be a name that isn't blank and has no control characters"

  fn read(text: Str) -> Name? {
    written = tidied(text)
    key = key_of(written)
    if key.is_empty() or written.char_list().any(char => char.is_unsafe_to_print()) { return none }
    Name { written, key }
  }
}

pub fn Name.matches(self, other: Name) -> Bool { @key == other.key }

// Text that's pasted from a supplier's sheet often has odd spaces and invisible characters.
fn tidied(text: Str) -> Text {
  var visible = ""
  for char in text.chars {
    if not unicode.is_default_ignorable(char) { visible.push_char(char) }
  }

  unicode.words(visible).join(" ")
}

// Writes full-width characters and the like as plain ones. A footnote's mark, such as ² or ①, stays
// as it is, since it would change the number that it follows.
pub fn plain_form(text: Str) -> Text {
  if text.is_ascii() { return text }

  var plain = ""
  for char in text.chars {
    folded = unicode.nfkc("{char}")
    is_mark = not unicode.is_digit(char) and folded.bytes.any(byte => byte.is_digit())
    if is_mark { plain.push_char(char) } else { plain.add(folded) }
  }

  plain
}

// Ignores case, spaces, the kind of dash, full-width forms and how Hangul or an accent is composed.
pub fn key_of(text: Str) -> Text {
  var key = ""
  for char in unicode.name_key(plain_form(tidied(text))).chars {
    match char {
      ' ' => {}
      '\u{2010}'..='\u{2015}' | '\u{2212}' => key.push('-')
      '₀'..='₉' => key.add(unicode.nfkc("{char}"))  // as in TiO₂
      else => key.push_char(char)
    }
  }

  key
}
