import ./fixtures { market_of }

fn verdict(rows: Str, top: Percent) -> Verdict {
  judge(market_of("EU", rows).rules, Amount.of(top))
}

test "a total may reach its limit, but not pass it" {
  expect verdict("A: 1", 1) == :within(1)
  expect verdict("A: 1", 1.000000001) == :over(1)
  expect verdict("A: banned", 0.000000001) == :over(0)
}

test "a missing row and a blank limit are both unchecked" {
  expect verdict(each("", "A:", "A: : 물"), 50) == :unchecked
  expect verdict("A: free", 100) == :free
}

test "the strictest row counts, wherever it is" {
  expect verdict(each("A: 1; B: 3", "A: 3; B: 1", "A: free; B: 1", "A: 1; B:"), 2) == :over(1)
}

test "a limit that could mean two things is refused" {
  expect Limit.read(each("", "none", "no", "1-2", "0,5", "101")) is none
}

test "a limit reads back as it's shown" (limit: Limit) { expect Limit.read("{limit}") == limit }
