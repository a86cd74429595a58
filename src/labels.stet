// One market's ingredient list.
import big { Nat }
import ./amounts { Amount }
import ./books { Book, Ingredient }
import ./catalogs { Catalog }
import ./formulas { Tally, Total }
import ./groups { GroupTotal }
import ./kinds { Kind }
import ./markets { Market, Rule, Verdict }
import ./names { Name }

// `name` is what's printed in this market, unless a threshold leaves the ingredient off.
pub data Entry { name: Name, total: Total, verdict: Verdict, is_listed: Bool }

// A line of the table that goes with a label. A group's has no ingredient, and only what's in the
// printed list has a number.
pub data Check {
  name: Name,
  number: Size? = none,
  ingredient: Size? = none,
  tally: Tally,
  verdict: Verdict,
}

// The entries include those that are left off the list, since they're checked all the same.
pub type Label { pub readonly entries: List<Entry>, pub readonly groups: List<Check> }
  // No name is printed twice.
  claim every later in 0..@entries.size {
    every earlier in 0..later { @entries[earlier].name.key != @entries[later].name.key }
  }
  // A group is never numbered.
  claim every group in @groups { group.number is none }
  // No ingredient comes after one whose estimate is lower.
  claim every at in 1..@entries.size {
    not has_higher_estimate(@entries[at].total, @entries[at - 1].total)
  }

// The market's table would print two ingredients under one name, or under two names that the
// workbook has for one ingredient.
pub data SharedName { name: Name, synonym: Name? = none }

pub SharedName is Shown {
  fn text(self) -> Text {
    also = if @synonym is some(other) { ", also called {other}" } else { "" }
    "Two ingredients would both be printed as {@name}{also}. Merge them, or change a label name."
  }
}

pub fn build(
  catalog: Catalog,
  totals: [Total],
  group_totals: [GroupTotal],
  market: Market,
  kind: Kind?,
) -> Label {
  spec book = catalog.book

  // Nothing is dropped, added or repeated.
  claim if succeeds and are_distinct(totals) {
    are_distinct(result.entries.map(entry => entry.total))
  }

  claim if succeeds { result.names_each_once(book) }
  claim if succeeds { result.entries.size == totals.size }
  claim if succeeds {
    every total in totals {
      any entry in result.entries { entry.total == total }
    }
  }

  claim if succeeds {
    every entry in result.entries { totals.has(entry.total) }
  }

  claim if succeeds {
    every entry in result.entries {
      is_judged(entry, book.ingredients[entry.total.ingredient], market, kind)
    }
  }

  claim if succeeds {
    every entry in result.entries {
      entry.name == printed_name(book.ingredients[entry.total.ingredient], market)
    }
  }

  claim if succeeds {
    every entry in result.entries {
      is_listed_if_due(entry, book.ingredients[entry.total.ingredient], market, kind)
    }
  }

  claim if succeeds {
    result.groups.size == group_totals.size and every at, check in result.groups {
      check.name == group_totals[at].name
        and check.tally == group_totals[at].tally
        and is_group_judged(check, market, kind)
    }
  }

  // It's refused only if two of the totals would be printed under names that mean the same.
  claim if fails and are_distinct(totals) { has_shared_name(catalog, totals, market) }

  entries = ranked(totals)
    .map(total => entry_for(catalog.book.ingredients[total.ingredient], total, market, kind))
  printed = entries.map(entry => entry.name)
  if catalogs.repeated(printed) is some(name) { fail SharedName { name } }
  if catalog.synonyms_in(printed) is some((name, synonym)) { fail SharedName { name, synonym } }
  prove every later in 0..entries.size {
    every earlier in 0..later { not book.are_synonyms(printed[earlier], printed[later]) }
  }

  Label { entries, groups: group_totals.map(total => group_check(total, market, kind)) }
}

// No two of the totals are of one ingredient.
pub spec fn are_distinct(totals: [Total]) -> Bool {
  every later in 0..totals.size {
    every earlier in 0..later { totals[earlier].ingredient != totals[later].ingredient }
  }
}

pub spec fn has_shared_name(catalog: Catalog, totals: [Total], market: Market) -> Bool {
  any first in totals {
    any second in totals {
      first.ingredient != second.ingredient
        and catalog.are_same(
          printed_name(catalog.book.ingredients[first.ingredient], market),
          printed_name(catalog.book.ingredients[second.ingredient], market),
        )
    }
  }
}

spec fn names_it(rule: Rule, ingredient: Ingredient) -> Bool {
  rule.name.key == ingredient.name.key
    or any other in ingredient.other_names { rule.name.key == other.key }
}

// The first label name that the market has under any of the ingredient's names, or else its own.
pub spec fn printed_name(ingredient: Ingredient, market: Market) -> Name {
  row = market.rules.first_where(rule => names_it(rule, ingredient) and rule.label_name is not none)
  if row is some(rule) and rule.label_name is some(name) { name } else { ingredient.name }
}

// The entry is judged by the market's rows under any of the ingredient's names.
pub spec fn is_judged(entry: Entry, ingredient: Ingredient, market: Market, kind: Kind?) -> Bool {
  markets.is_fair(
    entry.verdict,
    market.rules,
    kind,
    entry.total.high,
    rule => names_it(rule, ingredient),
  )
}

// The entry is listed unless the rows under any of the ingredient's names exempt it.
pub spec fn is_listed_if_due(
  entry: Entry,
  ingredient: Ingredient,
  market: Market,
  kind: Kind?,
) -> Bool {
  entry.is_listed
    != markets.is_exempt(market.rules, kind, entry.total.high, rule => names_it(rule, ingredient))
}

fn entry_for(ingredient: Ingredient, total: Total, market: Market, kind: Kind?) -> Entry {
  claim result.total == total and is_judged(result, ingredient, market, kind)
  claim result.name == printed_name(ingredient, market)
  claim is_listed_if_due(result, ingredient, market, kind)

  rules = market.rules_for(ingredient)
  name = rules.filter_map(rule => rule.label_name).first() else ingredient.name
  Entry {
    name,
    total,
    verdict: markets.judge(rules, kind, total.high),
    is_listed: not markets.is_left_off(rules, kind, total.high),
  }
}

pub spec fn is_group_judged(check: Check, market: Market, kind: Kind?) -> Bool {
  markets.is_fair(
    check.verdict,
    market.rules,
    kind,
    check.tally.high,
    rule => rule.name.key == check.name.key,
  )
}

fn group_check(total: GroupTotal, market: Market, kind: Kind?) -> Check {
  claim result.name == total.name and result.tally == total.tally and result.number is none
  claim is_group_judged(result, market, kind)

  verdict = markets.judge(market.rules_for_group(total.name), kind, total.tally.high)
  Check { name: total.name, tally: total.tally, verdict }
}

pub spec fn has_higher_estimate(first: Total, second: Total) -> Bool {
  places = max(first.estimate.places, second.estimate.places)
  first.estimate.scaled(places) > second.estimate.scaled(places)
}

proof fn compares_at(first: Total, second: Total, fine: Int) {
  require fine >= max(first.estimate.places, second.estimate.places)
  claim has_higher_estimate(first, second)
    == (first.estimate.scaled(fine) > second.estimate.scaled(fine))

  coarse = max(first.estimate.places, second.estimate.places)
  amounts.rescaled(first.estimate, coarse, fine)
  amounts.rescaled(second.estimate, coarse, fine)
}

data Ranked { total: Total, units: Nat }

// Orders totals by their estimates, the largest first.
fn ranked(totals: [Total]) -> List<Total> {
  claim result.size == totals.size and every total in totals { result.has(total) }
  claim every total in result { totals.has(total) }
  claim if are_distinct(totals) { are_distinct(result) }
  claim every at in 1..result.size { not has_higher_estimate(result[at], result[at - 1]) }

  // In units that suit every total, the estimates are whole numbers.
  var places: Size = 0
  for at, total in totals {
    invariant every done in totals[..at] { done.estimate.places <= places }

    places = max(places, total.estimate.places)
  }

  var list = totals.map(total => Ranked { total, units: total.estimate.units_at(places) })
  list.sort_with((first, second) => first.units.compare(second.units) > 0)
  prove every item in list {
    item.total.estimate.places <= places
      and item.units.value() == item.total.estimate.scaled(places)
  }

  prove every at in 1..list.size { list[at].units.value() <= list[at - 1].units.value() }
  prove every at in 1..list.size {
    not has_higher_estimate(list[at].total, list[at - 1].total)
  } by {
    compares_at(list[at].total, list[at - 1].total, places)
  }

  list.map(item => item.total)
}

pub fn Label.listed(self) -> List<Entry> { @entries.filter(entry => entry.is_listed) }

pub fn Label.left_off(self) -> List<Entry> { @entries.filter(entry => not entry.is_listed) }

// The list as it's printed on the package.
pub fn Label.list_text(self) -> Text { @listed_names().join(", ") }

// This runs at every key, so it doesn't copy the entries' totals.
fn Label.listed_names(self) -> List<Text> {
  claim result == @listed().map(entry => entry.name.written)

  var written = List<Text>()
  for entry in @entries {
    if entry.is_listed { written.push(entry.name.written) }
  }

  written
}

// The listed ingredients' checks, and then the groups'. One that's left off has a line between them
// if it didn't pass, so that a threshold never hides an excess or a missing limit.
pub fn Label.checks(self) -> List<Check> {
  // The numbered lines are the printed list, from 1 and without gaps.
  claim result.size >= @listed().size and every at, check in result {
    if at < @listed().size {
      check.number == at + 1 and is_check_of(check, @listed()[at])
    } else {
      check.number is none
    }
  }

  // Whatever didn't pass has a line, and so has every group.
  claim every entry in @entries {
    entry.verdict is :within(_) | :free or any check in result { is_check_of(check, entry) }
  }

  claim result.ends_with(@groups)

  var numbered = List<Check>(), unnumbered = List<Check>()
  for at, entry in @entries {
    invariant are_numbered(numbered, @entries[..at].filter(each => each.is_listed))

    if entry.is_listed {
      numbered.push(entry.check(numbered.size + 1))
    } else if entry.verdict is :over(_) | :unchecked {
      unnumbered.push(entry.check(none))
    }
  }

  numbered + unnumbered + @groups
}

spec fn are_numbered(checks: [Check], entries: [Entry]) -> Bool {
  checks.size == entries.size
    and every at, check in checks { check.number == at + 1 and is_check_of(check, entries[at]) }
}

spec fn is_check_of(check: Check, entry: Entry) -> Bool {
  check.name == entry.name and check.verdict == entry.verdict and check.tally == entry.total.tally()
}

fn Entry.check(self, number: Size?) -> Check {
  Check {
    name: @name,
    number,
    ingredient: @total.ingredient,
    tally: @total.tally(),
    verdict: @verdict,
  }
}

// No ingredient of the workbook is named twice, by any of its names.
pub spec fn Label.names_each_once(self, book: Book) -> Bool {
  every later in 0..@entries.size {
    every earlier in 0..later {
      not book.are_synonyms(@entries[earlier].name, @entries[later].name)
    }
  }
}

pub spec fn Label.has_excess(self) -> Bool {
  (any entry in @entries { entry.verdict is :over(_) })
    or any group in @groups { group.verdict is :over(_) }
}

pub spec fn Label.is_passed(self) -> Bool {
  (every entry in @entries { entry.verdict is :within(_) | :free })
    and every group in @groups { group.verdict is :within(_) | :free }
}

// A label stands as the worst of its checks does.
pub table Standing | mark: Str {
  failed           | "✗"
  unchecked        | "?"
  passed           | "✓"
}

pub fn Label.standing(self) -> Standing {
  claim (result is :passed) == @is_passed()
  claim (result is :failed) == @has_excess()

  if @over_count() > 0 { :failed } else if @unchecked_count() > 0 { :unchecked } else { :passed }
}

pub fn Label.over_count(self) -> Int {
  @entries.count(entry => entry.verdict is :over(_))
    + @groups.count(group => group.verdict is :over(_))
}

pub fn Label.unchecked_count(self) -> Int {
  @entries.count(entry => entry.verdict is :unchecked)
    + @groups.count(group => group.verdict is :unchecked)
}

pub fn Check.excess(self) -> Amount? {
  if @verdict is :over(limit) { @tally.high.excess_over(limit) } else { none }
}
