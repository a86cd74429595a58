import ./fixtures { market_of }

fn verdict(rows: Str, top: Percent, kind: Kind? = none) -> Verdict {
  judge(market_of("EU", rows).rules, kind, Amount.of(top))
}

test "a total may reach its limit, but not pass it" {
  expect verdict("A: 1", 1) == :within(1)
  expect verdict("A: 1", 1.000000001) == :over(1)
  expect verdict("A: banned", 0.000000001) == :over(0)
}

test "a missing row and a blank limit are both unchecked" {
  expect verdict(each("", "A:", "A: : 물"), 50) == :unchecked
  expect verdict("A: free", 100) == :free
}

test "the strictest row counts, wherever it is" {
  expect verdict(each("A: 1; B: 3", "A: 3; B: 1", "A: free; B: 1", "A: 1; B:"), 2) == :over(1)
}

test "only the rows for the recipe's kind, or for no particular kind, count" {
  rows = "A: 2:: leave-on; A: 3:: rinse-off"
  expect verdict(rows, 2.5, :rinse_off) == :within(3) and verdict(rows, 2.5, :leave_on) == :over(2)
  expect verdict("{rows}; A: 2.4", 2.5, :rinse_off) == :over(2.4)
  expect verdict("A: banned:: leave-on", 1, :rinse_off) == :unchecked
  expect verdict("A: banned:: leave-on; A: free", 1, :rinse_off) == :free
}

test "a recipe with no kind must pass as both" {
  expect verdict("A: 3:: rinse-off; A: 2:: leave-on", 4) == :over(2)
  expect verdict("A: 3:: rinse-off; A: 2:: leave-on", 2) == :within(2)
  expect verdict("A: 3:: rinse-off", 4) == :over(3)
  expect verdict(each("A: 3:: rinse-off", "A: free:: leave-on; A:"), 2) == :unchecked
  expect verdict("A: 3:: rinse-off; A: free:: leave-on", 2) == :within(3)
  expect verdict("A: free:: rinse-off; A: free:: leave-on", 2) == :free
}

fn decider(rows: Str, kind: Kind?) -> Size? {
  rules = market_of("EU", rows).rules
  rules.find(try deciding_row(rules, kind, verdict(rows, 1, kind)))
}

test "a row for the other kind never decides, even if it has the same limit" {
  limit = each("2", "banned", "free", "")
  expect decider("A: {limit}:: leave-on; A: {limit}:: rinse-off", :rinse_off) == 1
  expect decider("A: {limit}:: leave-on", :rinse_off) is none
}

test "with no kind, the blank row to fill in is one for a kind that's unchecked" {
  expect decider("A::: rinse-off; B: 3:: rinse-off; A::: leave-on", none) == 2
  expect decider("A: 3:: rinse-off; A:", none) == 1
  expect decider("A: 3:: rinse-off", none) is none
}

test "a limit that could mean two things is refused" {
  expect Limit.read(each("", "none", "no", "1-2", "0,5", "101")) is none
}

test "a limit reads back as it's shown" (limit: Limit) { expect Limit.read("{limit}") == limit }

fn leaves_off(rows: Str, top: Percent, kind: Kind?) -> Bool {
  is_left_off(market_of("EU", rows).rules, kind, Amount.of(top))
}

test "the lowest threshold that applies wins, and blanks are passed over" {
  rows = each("A:::: 0.5; A::: leave-on: 0.1; A::: rinse-off", "A:; A::: leave-on: 0.1; B:::: 0.5")
  expect leaves_off(rows, 0.5, :rinse_off) and not leaves_off(rows, 0.500000001, :rinse_off)
  kind = each(none, some(Kind.leave_on))
  expect leaves_off(rows, 0.1, kind) and not leaves_off(rows, 0.100000001, kind)
  expect not leaves_off(each("", "A: free", "A::: rinse-off: 1"), 0.000000001, kind)
}
