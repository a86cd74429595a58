// A short message on the screen: a remark on a record or a row, or a notice of what a key did.
pub data Note { text: Text = "", needs_attention: Bool = false }

pub fn warning(text: Str) -> Note { Note { text, needs_attention: true } }
