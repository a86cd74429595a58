// A market's table, and what it says of an ingredient's total.
import ./amounts { Amount }
import ./books { Ingredient }
import ./kinds { Kind }
import ./names { Name }
import ./percents { Percent, Points }

// A ban is a limit of 0. `free` records that the market sets no limit, which isn't the same as not
// knowing of one.
pub type Limit = at_most(Percent) | free

pub Limit is Shown {
  fn text(self) -> Text {
    match self {
      :at_most(percent) => if percent == 0 { "banned" } else { percents.show(percent) }
      :free => "free"
    }
  }
}

pub Limit is FromText {
  misfit = "must be a percentage from 0 to 100, banned or free"

  fn read(text: Str) -> Limit? {
    word = names.key_of(text)
    if word == "banned" { return :at_most(0) }
    if word == "free" { return :free }
    :at_most(try percents.read_percent(text))
  }
}

// An ingredient needs to be on the label only if its total may be above this.
pub type Threshold = Points where 0 < it <= 1

// A row may name a substance that isn't an ingredient yet. It applies once an ingredient has that
// name.
pub data Rule {
  name: Name,
  limit: Limit? = none,
  label_name: Name? = none,
  only_for: Kind? = none,
  list_above: Threshold? = none,
}

// A recipe with no kind must pass as both, so every row applies to it.
fn Rule.applies_to(self, kind: Kind?) -> Bool {
  @only_for is none or kind is none or @only_for == kind
}

pub data Market { name: Name, rules: List<Rule> = [] }

pub fn Market.has_thresholds(self) -> Bool { @rules.any(rule => rule.list_above is not none) }

// One kind can have several, when names that each had a row turn out to mean one ingredient.
pub fn Market.rules_for(self, ingredient: Ingredient) -> List<Rule> {
  @rules.filter(rule => ingredient.is_called(rule.name))
}

pub fn Market.rules_for_group(self, group: Name) -> List<Rule> {
  @rules.filter(rule => rule.name.matches(group))
}

pub type Verdict = over(Percent) | within(Percent) | free | unchecked

fn Verdict.limit(self) -> Limit? {
  match self {
    :over(percent) | :within(percent) => :at_most(percent)
    :free => :free
    :unchecked => none
  }
}

// Whether the row counts when a recipe of this kind is checked as `checked_as`.
spec fn counts(rule: Rule, kind: Kind?, checked_as: Kind) -> Bool {
  is_checked_as(kind, checked_as) and (rule.only_for is none or rule.only_for == checked_as)
}

spec fn is_checked_as(kind: Kind?, checked_as: Kind) -> Bool { kind is none or kind == checked_as }

spec fn applies(rule: Rule, kind: Kind?) -> Bool {
  counts(rule, kind, :leave_on) or counts(rule, kind, :rinse_off)
}

// Of the rows that `is_its_row` picks, only those that apply are heard. A total is over exactly
// when it passes one's limit. Otherwise it's unchecked exactly when, as some kind that the recipe
// is checked as, none says anything of its limit.
pub spec fn is_fair(
  verdict: Verdict,
  rules: [Rule],
  kind: Kind?,
  top: Amount,
  is_its_row: fn(Rule) -> Bool,
) -> Bool {
  is_over = any rule in rules {
    is_its_row(rule)
      and applies(rule, kind)
      and rule.limit is some(:at_most(limit))
      and top.is_above(limit)
  }

  is_unknown =
    is_silent(rules, kind, :leave_on, is_its_row) or is_silent(rules, kind, :rinse_off, is_its_row)
  (verdict is :over(_)) == is_over
    and (verdict is :unchecked) == (is_unknown and not is_over)
    and cites_strictest(verdict, rules, kind, is_its_row)
}

spec fn is_silent(
  rules: [Rule],
  kind: Kind?,
  checked_as: Kind,
  is_its_row: fn(Rule) -> Bool,
) -> Bool {
  is_checked_as(kind, checked_as) and every rule in rules {
    if is_its_row(rule) and counts(rule, kind, checked_as) { rule.limit is none }
  }
}

// The limit that's shown is the strictest that applies.
spec fn cites_strictest(
  verdict: Verdict,
  rules: [Rule],
  kind: Kind?,
  is_its_row: fn(Rule) -> Bool,
) -> Bool {
  (if verdict is :over(cited) | :within(cited) {
    any rule in rules {
      is_its_row(rule) and applies(rule, kind) and rule.limit == :at_most(cited)
    }
  })
    and every rule in rules {
      if is_its_row(rule) and applies(rule, kind) and rule.limit is some(:at_most(limit)) {
        verdict is :unchecked or (verdict is :over(cited) | :within(cited) and cited <= limit)
      }
    }
}

// Two tables that differ only in rows for the other kind allow just the same verdict.
pub proof fn other_kind_changes_nothing(
  first: Verdict,
  second: Verdict,
  one: [Rule],
  other: [Rule],
  kind: Kind,
  top: Amount,
  is_its_row: fn(Rule) -> Bool,
) {
  require every rule in one {
    other.has(rule) or (rule.only_for is some(only) and only != kind)
  }

  require every rule in other {
    one.has(rule) or (rule.only_for is some(only) and only != kind)
  }

  require is_fair(first, one, kind, top, is_its_row), is_fair(second, other, kind, top, is_its_row)
  claim first == second
}

// Judges the top of a total by the strictest of its rows that applies.
pub fn judge(rules: [Rule], kind: Kind?, top: Amount) -> Verdict {
  claim is_fair(result, rules, kind, top, _ => true)

  lowest = lowest_limit(rules, kind)
  if lowest is some(limit) and top.excess_over(limit) is not none { return :over(limit) }
  if not unchecked_kinds(rules, kind).is_empty() { return :unchecked }
  if lowest is some(limit) { :within(limit) } else { :free }
}

fn lowest_limit(rules: [Rule], kind: Kind?) -> Percent? {
  claim if result is some(found) {
    any rule in rules { applies(rule, kind) and rule.limit == :at_most(found) }
  }

  claim every rule in rules {
    if applies(rule, kind) and rule.limit is some(:at_most(limit)) {
      result is some(found) and found <= limit
    }
  }

  var lowest: Percent? = none
  for rule in rules {
    if rule.applies_to(kind) and rule.limit is some(:at_most(limit)) {
      lowest = min(lowest else limit, limit)
    }
  }

  lowest
}

// The kinds that the recipe must pass as, and for which no row gives a limit or says `free`.
pub fn unchecked_kinds(rules: [Rule], kind: Kind?) -> List<Kind> {
  Kind.all.filter(each => {
    (kind else each) == each
      and not rules.any(rule => rule.applies_to(each) and rule.limit is not none)
  })
}

// Returns the row that decided the verdict. If that's unchecked, it's one whose blank limit needs
// filling in.
pub fn deciding_row(rules: [Rule], kind: Kind?, verdict: Verdict) -> Rule? {
  unchecked = unchecked_kinds(rules, kind)
  rules.first_where(rule => {
    rule.applies_to(kind)
      and rule.limit == verdict.limit()
      and (verdict is not :unchecked or unchecked.any(each => rule.applies_to(each)))
  })
}

// Of the rows that `is_its_row` picks, one gives a threshold for each kind that the recipe is
// checked as, and the total is above none that applies.
pub spec fn is_exempt(
  rules: [Rule],
  kind: Kind?,
  top: Amount,
  is_its_row: fn(Rule) -> Bool,
) -> Bool {
  not lacks_threshold(rules, kind, :leave_on, is_its_row)
    and not lacks_threshold(rules, kind, :rinse_off, is_its_row)
    and every rule in rules {
      if is_its_row(rule) and applies(rule, kind) and rule.list_above is some(threshold) {
        not top.is_above(threshold)
      }
    }
}

spec fn lacks_threshold(
  rules: [Rule],
  kind: Kind?,
  checked_as: Kind,
  is_its_row: fn(Rule) -> Bool,
) -> Bool {
  is_checked_as(kind, checked_as) and every rule in rules {
    if is_its_row(rule) and counts(rule, kind, checked_as) { rule.list_above is none }
  }
}

// Whether the top of a total is at or below its threshold, as each kind that the recipe may be.
pub fn is_left_off(rules: [Rule], kind: Kind?, top: Amount) -> Bool {
  claim result == is_exempt(rules, kind, top, _ => true)

  Kind.all.all(each => {
    lowest_threshold(rules, kind else each) is some(lowest) and top.excess_over(lowest) is none
  })
}

fn lowest_threshold(rules: [Rule], kind: Kind) -> Threshold? {
  claim if result is some(found) {
    any rule in rules { applies(rule, kind) and rule.list_above == found }
  }

  claim every rule in rules {
    if applies(rule, kind) and rule.list_above is some(threshold) {
      result is some(found) and found <= threshold
    }
  }

  var lowest: Threshold? = none
  for rule in rules {
    if rule.applies_to(kind) and rule.list_above is some(threshold) {
      lowest = min(lowest else threshold, threshold)
    }
  }

  lowest
}
