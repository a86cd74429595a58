import ./percents

test "a share of a share is exact" {
  expect Amount.of(2).times(0.5).show(each(:down, :up)) == "0.01"
  expect Amount.of(0.1).plus(Amount.of(0.2)).compare(Amount.of(0.3)) == 0
  expect Amount.whole().plus(Amount.of(20)).show(:up) == "120"
  expect Amount.zero().show(:up) == "0"
}

test "a trace that's too small to show still counts" {
  var trace_amount = Amount.whole()
  for _ in 0..20 { trace_amount = trace_amount.times(0.000000001) }

  total = Amount.of(1).plus(trace_amount)
  expect total.show(:down) == "1" and total.show(:up) == "1.000000001"
  expect total.excess_over(1) is some(excess) and excess.compare(trace_amount) == 0
}

test "an amount that equals its limit has no excess" {
  expect Amount.of(10).times(10).excess_over(1) is none
  expect Amount.zero().excess_over(0) is none
}

test "percentages keep their order and their text" (first: Percent, second: Percent) {
  expect Amount.of(first).compare(Amount.of(second)) == (first.units - second.units).sign()
  expect (Amount.of(first).excess_over(second) is none) == (first <= second)
  expect Amount.of(first).show(each(:down, :up)) == percents.show(first)
}
