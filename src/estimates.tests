import ./fixtures { blend_of }

fn estimated(lines: Str) -> Text {
  of(blend_of("Mix", lines)).map(figure => percents.show(figure)).join(" ")
}

test "what's left of 100% is shared by the widths of the ranges" {
  expect estimated("A 20-40; B 10-70; C 50") == "25 25 50"
  expect estimated("A 30; B 70") == "30 70"
  expect estimated("A 100; B <0.1") == "100 0"
  expect estimated("A 10-40; B <60") == "40 60"
}

test "the last billionths go to the first lines that were rounded" {
  expect estimated("A 30-40; B 30-40; C 30-40") == "33.333333334 33.333333333 33.333333333"
  expect estimated("A 20; B <60; C <20; D <20; E <20")
    == "20 40 13.333333334 13.333333333 13.333333333"
  expect estimated("A 80; B <10; C <10; D <10") == "80 6.666666667 6.666666667 6.666666666"
}
