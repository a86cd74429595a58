// What a test types: the special keys, and the keys that fill in a box and save it.
pub const backspace = "\x7f"
pub const clear = "\x15"  // Ctrl-U, which empties a field
pub const ctrl_r = "\x12"
pub const enter = "\r"
pub const escape = "\x1b"
pub const down = "\x1b[B"
pub const end = "\x1b[F"
pub const home = "\x1b[H"
pub const left = "\x1b[D"
pub const right = "\x1b[C"
pub const shift_tab = "\x1b[Z"

// Each of the boxes below is filled in field by field, and the last Enter saves it. An answer is
// typed after what its field has, unless it starts with `clear`. The fields' order is written out
// here and not read from the program, so that the tests would notice a change to it.
fn typed(answers: [Str]) -> Text { answers.map(answer => answer + enter).join("") }

pub fn recipe_box(name: Str = "", kind: Str = "") -> Text { typed([name, kind]) }

pub fn blend_box(name: Str = "", supplier: Str = "") -> Text { typed([name, supplier]) }

pub fn line_box(name: Str = "", percent: Str = "") -> Text { typed([name, percent]) }

pub fn member_box(name: Str = "", counts_as: Str = "") -> Text { typed([name, counts_as]) }

pub fn row_box(
  name: Str = "",
  limit: Str = "",
  label_name: Str = "",
  only_for: Str = "",
  list_above: Str = "",
) -> Text {
  typed([name]) + limit_box(limit, label_name, only_for, list_above)
}

// A market's row as Labels opens it, with the focus already on the limit.
pub fn limit_box(
  limit: Str = "",
  label_name: Str = "",
  only_for: Str = "",
  list_above: Str = "",
) -> Text {
  typed([limit, label_name, only_for, list_above])
}
