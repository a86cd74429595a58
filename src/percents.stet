// Percentages as they're entered.
import ./names

// Nine places reach a hundredth of one part per billion.
pub type Points = Decimal(9)
pub type Percent = Points where 0 <= it <= 100

// How much of a recipe one line makes up, or how much of a member counts toward its group.
pub type Dose = Points where 0 < it <= 100

// Reads a number such as "2.5" or "2.5 %". A comma is refused, since "1,500" has two meanings.
pub fn read_percent(typed: Str) -> Percent? {
  plain = names.plain_form(typed)
  digits = plain.trim().trim_suffix("%").trim()
  if not digits.bytes.all(byte => byte.is_digit() or byte == '.') { return none }
  Percent.of(try Points.read(digits))
}

pub fn show(points: Points) -> Text { points.text().without_trailing_zeros() }

// How much of a blend one line makes up. An exact figure has both ends the same.
pub data Share { low: Percent, high: Percent } where low <= high and high > 0

pub Share is Shown {
  fn text(self) -> Text {
    if @low == @high { show(@low) } else { "{show(@low)}-{show(@high)}" }
  }
}

pub Share is FromText {
  misfit = "must be a percentage above 0 and up to 100, or a range such as 1-5 or <0.1"

  // "<0.1" is read as 0 to 0.1. Korean sheets write a range with a tilde.
  fn read(text: Str) -> Share? {
    var plain = copy names.plain_form(text).trim()
    for sign in ["<=", "<", "≤"] {
      if plain.starts_with(sign) { plain = "0-{plain.trim_prefix(sign)}" }
    }

    for dash in ["~", "–", "∼", "〜"] { plain = plain.replace(dash, "-") }

    (first, second) = plain.cut('-')
    low = try read_percent(first)
    high = try read_percent(second else first)
    if low <= high and high > 0 { Share { low, high } } else { none }
  }
}

test "a percentage is read exactly" {
  expect read_percent(each("2.5", " 2.50 % ", "２．５％")) == 2.5
  expect read_percent("0.000000001") == 0.000000001
  expect read_percent("100") == 100
}

test "what can't be held exactly is refused, and not rounded" {
  expect read_percent(each("", ".", "%", "1,5", "-1", "1e1", "100.1", "0.0000000001")) is none
}

test "a percentage reads back as it's shown" (percent: Percent) {
  expect read_percent(show(percent)) == percent
}

test "a range is read as suppliers write it" {
  expect Share.read(each("1-5", "1 ~ 5 %", "1%–5%", "１～５")) == Share { low: 1, high: 5 }
  expect Share.read(each("<0.1", "<= 0.1", "≤0.1%")) == Share { low: 0, high: 0.1 }
  expect Share.read("7") == Share { low: 7, high: 7 }
}

test "a range that's backward, empty or open at the top is refused" {
  expect Share.read(each("5-1", "0", "0-0", "1-", "-5", "1-2-3", ">50", "<1-2", "50-101")) is none
}

test "a share reads back as it's shown" (share: Share) { expect Share.read("{share}") == share }
