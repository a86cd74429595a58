// Names as people type them, and when two of them count as the same.
import unicode

// `written` is what's shown. Two names mean the same thing if they have the same `key`.
pub type Name { pub readonly written: Text, pub readonly key: Text }

pub Name is Equal

pub Name is Shown {
  fn text(self) -> Text { @written }
}

pub Name is FromText {
  misfit = "must be a name that isn't blank and has no control characters"

  fn read(text: Str) -> Name? {
    written = tidied(text)
    key = key_of(written)
    if key.is_empty() or written.char_list().any(char => char.is_unsafe_to_print()) { return none }
    Name { written, key }
  }
}

pub fn Name.matches(self, other: Name) -> Bool { @key == other.key }

// Text that's pasted from a supplier's sheet often has odd spaces and invisible characters.
fn tidied(text: Str) -> Text {
  var visible = ""
  for char in text.chars {
    if not unicode.is_default_ignorable(char) { visible.push_char(char) }
  }

  unicode.words(visible).join(" ")
}

// Ignores case, spaces, the kind of dash, full-width forms and how Hangul or an accent is composed.
pub fn key_of(text: Str) -> Text {
  var key = ""
  for char in unicode.name_key(unicode.nfkc(tidied(text))).chars {
    match char {
      ' ' => {}
      '\u{2010}'..='\u{2015}' | '\u{2212}' => key.push('-')
      else => key.push_char(char)
    }
  }

  key
}
