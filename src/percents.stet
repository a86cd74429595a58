// Percentages as they're entered.
import unicode

// Nine places reach a hundredth of one part per billion.
pub type Points = Decimal(9)
pub type Percent = Points where 0 <= it <= 100

// How much of a recipe one line makes up.
pub type Dose = Points where 0 < it <= 100

// Reads a number such as "2.5" or "2.5 %". A comma is refused, since "1,500" has two meanings.
pub fn read_percent(typed: Str) -> Percent? {
  plain = unicode.nfkc(typed)
  digits = plain.trim().trim_suffix("%").trim()
  if not digits.bytes.all(byte => byte.is_digit() or byte == '.') { return none }
  Percent.of(try Points.read(digits))
}

pub fn show(points: Points) -> Text { points.text().without_trailing_zeros() }

test "a percentage is read exactly" {
  expect read_percent(each("2.5", " 2.50 % ", "２．５％")) == 2.5
  expect read_percent("0.000000001") == 0.000000001
  expect read_percent("100") == 100
}

test "what can't be held exactly is refused, and not rounded" {
  expect read_percent(each("", ".", "%", "1,5", "-1", "1e1", "100.1", "0.0000000001")) is none
}

test "a percentage reads back as it's shown" (percent: Percent) {
  expect read_percent(show(percent)) == percent
}
