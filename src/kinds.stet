// The kinds of product that markets tell apart.
import ./names

pub table Kind | word: Str {
  leave_on     | "leave-on"
  rinse_off    | "rinse-off"
}

pub Kind is Shown {
  fn text(self) -> Text { @word }
}

pub Kind is FromText {
  misfit = "must be leave-on or rinse-off"

  fn read(text: Str) -> Kind? {
    key = names.key_of(text)
    Kind.all.first_where(kind => kind.word == key)
  }
}

// What follows a recipe's name, as in "Cleanser (rinse-off)".
pub fn suffix(kind: Kind?) -> Text {
  if kind is some(known) { " ({known})" } else { "" }
}

test "a kind is matched as names are" {
  expect Kind.read(each("leave-on", " Leave – ON ", "ｌｅａｖｅ－ｏｎ")) == :leave_on
  expect Kind.read(each("rinse-off", "RINSE−OFF")) == :rinse_off
  expect Kind.read(each("", "rinse", "rinse off", "leave_on", "both")) is none
}
