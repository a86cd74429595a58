// Compares whole sheets with a slow model, which follows every route from a recipe to an
// ingredient, in whole numbers. It's written from the spec and the notes, and calls none of the
// code's arithmetic, rounding or matching of names.
import big { Nat }
import random { Rng }
import unicode
import ./books { BlendLine, Book, Group, Ingredient, Recipe, RecipeLine }
import ./fixtures { catalog_of, named }
import ./formulas { Target }
import ./kinds { Kind }
import ./markets { Market, Threshold }
import ./names { Name }
import ./percents { Percent, Share }
import ./random_books { blend_count, hundred, percent_of, random_book }
import ./reports
import ./traces

// Amounts are counted in units so small that no route leaves a fraction of one. This is how many
// make the smallest percentage that can be shown.
fn tick() -> Nat { nat(hundred).pow(blend_count + 1) }

fn whole() -> Nat { tick().mul(nat(hundred)) }

fn nat(number: Int) -> Nat { Nat.from_u64(u64(number)) }

fn divided(amount: Nat, divisor: Nat) -> big.NatDivision {
  amount.div_rem(divisor) else panic("the divisor isn't zero")
}

fn share_of(amount: Nat, percent: Percent) -> Nat {
  division = divided(amount.mul(nat(percent.units)), nat(hundred))
  if not division.remainder.is_zero() { panic("a route is longer than the model can count") }
  division.quotient
}

fn ticks_down(amount: Nat) -> Int {
  Int(divided(amount, tick()).quotient.to_u64() else panic("a total is a few times 100% at most"))
}

fn ticks_up(amount: Nat) -> Int {
  ticks_down(amount) + if divided(amount, tick()).remainder.is_zero() { 0 } else { 1 }
}

fn figure(ticks: Int) -> Text {
  "{ticks / 1_000_000_000}.{(ticks % 1_000_000_000).zero_pad(9)}".without_trailing_zeros()
}

fn is_same(first: Name, second: Name) -> Bool {
  first.written.lower_ascii().replace(" ", "") == second.written.lower_ascii().replace(" ", "")
}

fn means(name: Name, ingredient: Ingredient) -> Bool {
  is_same(name, ingredient.name) or ingredient.other_names.any(other => is_same(name, other))
}

fn lines_of(recipe: Recipe) -> List<BlendLine> {
  recipe.lines.map(line => {
    BlendLine { name: line.name, share: Share { low: line.percent, high: line.percent } }
  })
}

// It's empty for a name that isn't a blend's.
fn breakdown(book: Book, name: Name) -> List<BlendLine> {
  book.blends.first_where(blend => is_same(blend.name, name))?.lines else []
}

data Span { low: Nat, high: Nat }

// The ingredients that make up a total, each with the percentage that it counts at.
type Counted = List<(Ingredient, Percent)>

fn alone(ingredient: Ingredient) -> Counted { [(ingredient, percent_of(hundred))] }

fn members_of(book: Book, group: Group) -> Counted {
  var counted: Counted = []
  for ingredient in book.ingredients {
    members = group.members.filter(member => means(member.name, ingredient))
    largest = members.map(member => member.counts_as.units).max() else continue
    counted.push((ingredient, percent_of(largest)))
  }

  counted
}

// Returns the least and the most that these lines add to a total, if they make up `weight`.
fn brought(book: Book, lines: [BlendLine], counted: Counted, weight: Span) -> Span {
  var sum = Span { low: nat(0), high: nat(0) }
  for line in lines {
    var added = Span {
      low: share_of(weight.low, line.share.low),
      high: share_of(weight.high, line.share.high),
    }

    if counted.first_where(each => means(line.name, each.0)) is some((_, percent)) {
      added = Span { low: share_of(added.low, percent), high: share_of(added.high, percent) }
    } else {
      added = brought(book, breakdown(book, line.name), counted, added)
    }

    sum = Span { low: sum.low.add(added.low), high: sum.high.add(added.high) }
  }

  sum
}

fn total_of(book: Book, recipe: Recipe, counted: Counted) -> Span {
  brought(book, lines_of(recipe), counted, Span { low: whole(), high: whole() })
}

// Returns the ingredient at the end of each route, in the order of the lines.
fn reached(book: Book, lines: [BlendLine]) -> List<Ingredient> {
  lines.flat_map(line => {
    book.ingredients.filter(ingredient => means(line.name, ingredient))
      + reached(book, breakdown(book, line.name))
  })
}

// A trace's rows so far, each a figure and its wording, and the blends that it has broken down.
data Trace { counted: Counted, rows: List<(Text, Text)> = [], opened: Set<Text> = Set() }

fn Trace.follow(edit self, book: Book, lines: [BlendLine], weight: Nat, indent: Str) {
  span = Span { low: weight, high: weight }
  var sources = lines.map(line => (line, brought(book, [line], @counted, span).high))
  sources.retain(source => not source.1.is_zero())
  sources.sort_with((first, second) => first.1.compare(second.1) > 0)
  for (line, amount) in sources {
    shown = "{figure(ticks_up(amount))}%"
    blend = book.blends.first_where(each => is_same(each.name, line.name)) else {
      how = if indent.is_empty() { ", added directly" } else { " at {line.share}%" }
      @rows.push((shown, "{indent}{line.name}{how}"))
      continue
    }

    wording = "{indent}{blend.name} at {line.share}%"
    if @opened.add(blend.name.written) {
      @rows.push((shown, wording))
      @follow(book, blend.lines, share_of(weight, line.share.high), "{indent}  ")
    } else {
      @rows.push((shown, "{wording}, broken down above"))
    }
  }
}

fn trace_of(book: Book, recipe: Recipe, counted: Counted) -> List<Text> {
  var found = Trace { counted }
  found.follow(book, lines_of(recipe), whole(), "")
  width = found.rows.map(row => row.0.size).max() else 0
  found.rows.map(((shown, wording)) => "{shown.pad_end(width)}  {wording}")
}

// Returns the lines, with each range narrowed to its estimate.
fn estimated(lines: [BlendLine]) -> List<BlendLine> {
  left = nat(hundred - lines.sum(line => line.share.low.units))
  widths = lines.map(line => line.share.high.units - line.share.low.units)
  var figures = lines.map(line => line.share.low.units), rounded = List<Size>()
  for at, width in widths {
    if width == 0 { continue }
    division = divided(left.mul(nat(width)), nat(widths.sum()))
    figures[at] += Int(division.quotient.to_u64() else panic("it's 100% at most"))
    if not division.remainder.is_zero() { rounded.push(at) }
  }

  for at in rounded[..hundred - figures.sum()] { figures[at] += 1 }

  var narrowed = List<BlendLine>()
  for at, line in lines {
    figure = percent_of(figures[at])
    if figure > 0 {
      narrowed.push(BlendLine { ..line, share: Share { low: figure, high: figure } })
    }
  }

  narrowed
}

fn estimate_of(book: Book, lines: [BlendLine], ingredient: Ingredient, weight: Nat) -> Nat {
  var sum = nat(0)
  for line in estimated(lines) {
    (added, inner) = (share_of(weight, line.share.low), breakdown(book, line.name))
    if means(line.name, ingredient) { sum = sum.add(added) }
    if not inner.is_empty() { sum = sum.add(estimate_of(book, inner, ingredient, added)) }
  }

  sum
}

data Item {
  ingredient: Ingredient,
  total: Span,
  estimate: Nat,
  sources: List<Text>,
  is_group: Bool = false,
}

// What's in the recipe, in the label's order.
fn items_of(book: Book, recipe: Recipe) -> List<Item> {
  var ingredients = List<Ingredient>()
  for ingredient in reached(book, lines_of(recipe)) { _ = ingredients.push_unique(ingredient) }

  var items = ingredients.map(ingredient => Item {
    ingredient,
    total: total_of(book, recipe, alone(ingredient)),
    estimate: estimate_of(book, lines_of(recipe), ingredient, whole()),
    sources: trace_of(book, recipe, alone(ingredient)),
  })

  items.sort_with((first, second) => first.estimate.compare(second.estimate) > 0)
  items
}

// The groups that have a member in the recipe. Each is judged like an ingredient with one name.
fn group_items(book: Book, recipe: Recipe) -> List<Item> {
  present = reached(book, lines_of(recipe))
  book.groups
    .filter(group => members_of(book, group).any(member => present.has(member.0)))
    .map(group => Item {
      ingredient: Ingredient { name: group.name },
      total: total_of(book, recipe, members_of(book, group)),
      estimate: nat(0),
      sources: trace_of(book, recipe, members_of(book, group)),
      is_group: true,
    })
}

// What one market's sheet says of an item. `finding` is empty unless it's over.
data Row { name: Name, range: Text, check: Text, limit: Int? = none, finding: Text = "" }

fn row_of(item: Item, market: Market, kind: Kind?) -> Row {
  if kind is some(known) { return row_as(item, market, known) }

  // It must pass as both, so it gets the worse row, and of two alike the stricter.
  var both: List<Row> = [row_as(item, market, :leave_on), row_as(item, market, :rinse_off)]
  both.sort_by(
    row => (row.finding.is_empty(), row.check != "UNCHECKED", row.limit else (hundred + 1))
  )
  both[0]
}

fn row_as(item: Item, market: Market, kind: Kind) -> Row {
  var name = copy item.ingredient.name, limits = List<Int>(), is_free = false
  for rule in reverse market.rules {
    if not means(rule.name, item.ingredient) { continue }
    if rule.label_name is some(given) and not item.is_group { name = given }
    if rule.only_for is some(only) and only != kind { continue }
    if rule.limit is some(:at_most(percent)) { limits.push(percent.units) }
    if rule.limit is some(:free) { is_free = true }
  }

  top = ticks_up(item.total.high)
  is_exact = item.total.low == item.total.high
  range = if is_exact { figure(top) } else { "{figure(ticks_down(item.total.low))}-{figure(top)}" }
  limit = limits.min()
    else return Row { name, range, check: if is_free { "ok, free" } else { "UNCHECKED" } }

  if item.total.high.compare(tick().mul(nat(limit))) <= 0 {
    return Row { name, range, check: "ok, max {figure(limit)}%", limit }
  }

  reach = "{name} reaches {figure(top)}%"
  if limit == 0 {
    return Row { name, range, check: "BANNED", limit, finding: "{reach}, and is banned" }
  }

  finding = "{reach}, which is {figure(top - limit)} over its limit of {figure(limit)}%"
  Row { name, range, check: "OVER {figure(limit)}%", limit, finding }
}

fn is_left_off(item: Item, market: Market, kind: Kind?) -> Bool {
  if kind is none {
    return is_left_off(item, market, :leave_on) and is_left_off(item, market, :rinse_off)
  }

  rules = market.rules.filter(rule => {
    means(rule.name, item.ingredient) and (rule.only_for is none or rule.only_for == kind)
  })

  lowest = rules.filter_map(rule => rule.list_above?.units).min() else return false
  not item.is_group and item.total.high.compare(tick().mul(nat(lowest))) <= 0
}

fn standing(rows: [Row]) -> Text {
  over = rows.count(row => not row.finding.is_empty())
  unchecked = rows.count(row => row.check == "UNCHECKED")
  if over > 0 and unchecked > 0 {
    return "DO NOT USE: {over} over the limit, {unchecked} unchecked"
  }

  if over > 0 { return "DO NOT USE: {over} over the limit" }
  if unchecked > 0 { return "NOT FULLY CHECKED: {unchecked} unchecked" }
  "All ingredients checked, and none is over its limit"
}

fn section_of(book: Book, items: [Item], market: Market) -> Text {
  rows = items.map(item => row_of(item, market, book.recipes[0].kind))
  ingredients = rows[..items.count(item => not item.is_group)]
  for at, row in ingredients {
    if rows[..at].any(earlier => is_same(earlier.name, row.name)) {
      return "NO LABEL: Two ingredients would both be printed as {row.name}. "
        + "Merge them, or change a label name.\n"
    }
  }

  for at, row in ingredients {
    meant = book.ingredients.first_where(each => means(row.name, each)) else continue
    if rows[..at].first_where(each => means(each.name, meant)) is some(earlier) {
      return "NO LABEL: Two ingredients would both be printed as {earlier.name}, "
        + "also called {row.name}. Merge them, or change a label name.\n"
    }
  }

  var printed = List<Size>(), unnumbered = List<Size>(), left_off = List<Text>()
  for at, item in items {
    if is_left_off(item, market, book.recipes[0].kind) {
      left_off.push("{rows[at].name} {figure(ticks_up(item.total.high))}%")
      if not rows[at].check.starts_with("ok") { unnumbered.push(at) }
    } else if item.is_group {
      unnumbered.push(at)
    } else {
      printed.push(at)
    }
  }

  var cells: List<List<Text>> = [["#", "Ingredient", "Total %", "Check"]], findings = ""
  for position, at in printed + unnumbered {
    row = rows[at]
    place = if position < printed.size { "{position + 1}" } else { "" }
    cells.push([place, row.name.written, row.range, row.check])
    if row.finding.is_empty() { continue }
    findings.add("\n{row.finding}:\n")
    for line in items[at].sources { findings.add("  {line}\n") }
  }

  list = printed.map(at => rows[at].name.written).join(", ")
  checks = unicode.format_table(cells, [:right, :left, :left, :left])
  record = if left_off.is_empty() { "" } else { "\nNot listed: {left_off.join(", ")}\n" }
  "{standing(rows)}\n\n{list}\n\n{checks}{record}{findings}"
}

// Moves some limits and thresholds to the figure just above or just below a total's top, where a
// random one would never be.
fn tighten_limits(edit book: Book, edit rng: Rng) {
  subjects = book.ingredients.map(each => (copy each, alone(each)))
    + book.groups.map(group => (Ingredient { name: group.name }, members_of(book, group)))
  for (ingredient, counted) in subjects {
    top = total_of(book, book.recipes[0], counted).high
    for edit rule in book.markets[0].rules {
      ticks = if rng.below(2) == 0 { ticks_down(top) } else { ticks_up(top) }
      if means(rule.name, ingredient) and ticks <= hundred {
        rule.limit = :at_most(percent_of(ticks))
      }
    }

    for edit rule in book.markets[1].rules {
      ticks = if rng.below(4) == 0 { ticks_down(top) } else { ticks_up(top) }
      if means(rule.name, ingredient) and 0 < ticks <= hundred / 100 {
        rule.list_above = Threshold(percent_of(ticks))
      }
    }
  }
}

fn sound_book(seed: u64) -> Book {
  var rng = random.new(seed), book = random_book(edit rng)
  tighten_limits(edit book, edit rng)
  book
}

// Returns the first recipe's sheet, once it has been compared with the model's.
fn checked_sheet(book: Book) -> Text {
  report = reports.build(catalog_of(book), book.recipes[0])
  items = items_of(book, book.recipes[0])
  groups = group_items(book, book.recipes[0])
  sections =
    book.markets.map(market => "\n== {market.name} ==\n{section_of(book, items + groups, market)}")
  sheet = report.sheet()
  title = match book.recipes[0].kind {
    none => "Cream"
    some(:leave_on) => "Cream (leave-on)"
    some(:rinse_off) => "Cream (rinse-off)"
  }

  expect sheet == "Ingredient labels for {title}\n{sections.join("")}"

  // The screen also traces the ingredients that aren't over.
  for item in items {
    node = report.formula.nodes.find_where(each => each.title == item.ingredient.name.written)
    expect node is some(target)
      and traces.describe(report.formula, [Target { node: target }]) == item.sources
  }

  sheet
}

test "a report agrees with following every route" (seed: u64) {
  _ = checked_sheet(sound_book(seed))
}

test "a few random workbooks reach every kind of line that a sheet has" {
  sheets = List.filled_by(40, seed => checked_sheet(sound_book(u64(seed)))).join("")
  for text in [
    "All ingredients checked",
    "NOT FULLY CHECKED",
    "over the limit\n",
    "over the limit, ",
    "NO LABEL",
    ", also called ",
    "BANNED",
    "ok, max",
    "ok, free",
    ", Label ",
    "which is 0.000000001 over",
    "added directly",
    "broken down above",
    "Cream (rinse-off)",
    "\n   Group 0 ",
    "Group 0 reaches",
    "\nNot listed: ",
    "%, Label ",
    "\n   Label ",
  ] {
    expect sheets.contains(text)
  }
}

// Returns the least that 100% plus the first ingredient, less the second, can be in any batch of
// these lines. That batch gives all that it can to the lines that favor the second.
fn least_lead(book: Book, lines: [BlendLine], first: Ingredient, second: Ingredient) -> Nat {
  var leads = lines.map(line => {
    if means(line.name, first) { return (line.share, whole().add(whole())) }
    if means(line.name, second) { return (line.share, nat(0)) }
    inner = breakdown(book, line.name)
    (line.share, if inner.is_empty() { whole() } else { least_lead(book, inner, first, second) })
  })

  leads.sort_with((one, other) => one.1.compare(other.1) < 0)
  var left = hundred - lines.sum(line => line.share.low.units), sum = nat(0)
  for (share, lead) in leads {
    extra = min(left, share.high.units - share.low.units)
    left -= extra
    sum = sum.add(share_of(lead, percent_of(share.low.units + extra)))
  }

  sum
}

// This knows nothing of how the order is chosen. Few workbooks tempt a wrong one, so it draws many.
test "no ingredient comes after one that it exceeds in every batch" (seed: u64) {
  var rng = random.new(seed)
  for _ in 0..10 {
    book = Book { ..random_book(edit rng), markets: [fixtures.market_of("EU", "")] }
    recipe = book.recipes[0]
    :label(label) = reports.build(catalog_of(book), recipe).sections[0].outcome
      else panic("an empty table refuses no label")
    listed = label.entries.map(entry => book.ingredients[entry.total.ingredient])
    for at, later in listed {
      for earlier in listed[..at] {
        expect least_lead(book, lines_of(recipe), later, earlier).compare(whole()) <= 0
      }
    }
  }
}

// Whether the lines can come to 100%, and not just at the very top of their ranges, and lead only
// to known names and to breakdowns that can too. A route through more blends than there are has
// gone in a circle.
fn can_unpack(book: Book, lines: [BlendLine], depth: Int) -> Bool {
  bottoms = lines.sum(line => line.share.low.units)
  tops = lines.sum(line => line.share.high.units)
  depth <= book.blends.size
    and bottoms <= hundred <= tops
    and not (tops == hundred and bottoms < hundred)
    and lines.all(line => {
      book.ingredients.any(ingredient => means(line.name, ingredient))
        or can_unpack(book, breakdown(book, line.name), depth + 1)
    })
}

fn check_labels_or_refusal(book: Book) {
  if can_unpack(book, lines_of(book.recipes[0]), 0) {
    _ = checked_sheet(book)
  } else {
    expect reports.build(catalog_of(book), book.recipes[0]) fails _
  }
}

type Slip = unknown_name | other_blend | lost_line | extra_line | lost_dose | extra_dose

// Makes a slip that may or may not matter to the first recipe.
fn make_slip(edit book: Book, slip: Slip, blend: Size, other: Size) {
  line = copy book.blends[blend].lines[0]
  match slip {
    :unknown_name => book.blends[blend].lines[0].name = named("Mystery")
    :other_blend => book.blends[blend].lines[0].name = book.blends[other].name
    :lost_line => _ = book.blends[blend].lines.pop()
    :extra_line => book.blends[blend].lines.push(line)
    :lost_dose => _ = book.recipes[0].lines.pop()
    :extra_dose => book.recipes[0].lines.push(RecipeLine { name: line.name, percent: 0.000000001 })
  }
}

test "a recipe gets its labels exactly when no fault is on its routes" (
  seed: u64,
  blend: u8,
  other: u8,
) {
  var book = sound_book(seed)
  make_slip(edit book, each(Slip.all), blend % blend_count, other % blend_count)
  check_labels_or_refusal(book)
}

test "labels are given or refused rightly where a breakdown's ends are a billionth from 100%" (
  seed: u64,
  blend: u8,
) {
  var book = sound_book(seed)
  (bottoms, tops) = each((-1, -1), (-1, 0), (-1, 1), (0, 0), (0, 1), (1, 1))
  half = hundred / 2
  book.blends[blend % blend_count].lines = [
    BlendLine { name: named("M 0"), share: Share { low: 50, high: 50 } },
    BlendLine {
      name: named("M 1"),
      share: Share { low: percent_of(half + bottoms), high: percent_of(half + tops) },
    },
  ]

  check_labels_or_refusal(book)
}
