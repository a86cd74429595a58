import ./fixtures { named }

test "spelling that differs only in form is the same name" {
  expect named("Butylene Glycol").matches(named("  butylene\u{a0} GLYCOL "))
  expect named("부틸렌 글라이콜").matches(named("부틸렌글라이콜"))
  expect named("물").matches(named("\u{1106}\u{116e}\u{11af}"))
  expect named("PEG-40").matches(named("ＰＥＧ–４０"))
  expect named("Glycerin").matches(named("Gly\u{ad}cerin\u{200b}"))
}

test "every kind of dash is the same" {
  dash = each("\u{2010}", "\u{2011}", "\u{2012}", "\u{2013}", "\u{2014}", "\u{2015}", "\u{2212}")
  expect named("PEG{dash}40").matches(named("PEG-40"))
}

test "digits and punctuation tell names apart" {
  expect not named("PEG-4").matches(named("PEG-40"))
  expect not named("1,2-Hexanediol").matches(named("12-Hexanediol"))
}

test "a footnote mark doesn't make one ingredient's name into another's" {
  expect not named("Laureth-2³").matches(named("Laureth-23"))
}

test "only a digit or a subscript counts as a digit of a name" {
  for char in fixtures.digit_lookalikes() {
    for name in ["PEG-1{char}", "Ceramide{char}"] {
      expect named(name).matches(named(unicode.nfkd(name))) == (char is '₀'..='₉')
    }
  }
}

test "letters that are typed in pieces, or in narrow forms, are put together" {
  (typed, whole) = each(("ㄱㅏ", "가"), ("ｶﾞﾑ", "ガム"), ("Ｅ\u{301}", "é"), ("B₁₂", "B12"))
  expect named(typed).matches(named(whole))
}

test "a name keeps its spelling, without stray spaces" {
  expect named(" Shea \t Butter\n").written == "Shea Butter"
}

test "a blank name or a control character is refused" {
  expect Name.read(each("", "  ", "\u{200b}", "a\x1b[2Jb")) is none
}

test "a name reads back as it was written" (text: Text) {
  if Name.read(text) is some(name) { expect Name.read(name.written) == name }
}
