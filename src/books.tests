import ./fixtures { blend_of }

fn completeness_of(lines: Str) -> Completeness { blend_of("A", lines).completeness() }

test "a breakdown is complete if its ranges allow 100%, and not only at their tops" {
  expect completeness_of(each("B 100", "B 50-60; C 30-41", "B 60-70; C 40-50")) == :complete
  expect completeness_of("B 50-60; C 30-40") == :may_lack_a_line
  expect completeness_of(each("", "B 99.9", "B 50-60; C 30-39", "B 61-70; C 40-50")) == :impossible
}
