// A market's table, and what it says of an ingredient's total.
import ./amounts { Amount }
import ./books { Ingredient }
import ./names { Name }
import ./percents { Percent }

// A ban is a limit of 0. `free` records that the market sets no limit, which isn't the same as not
// knowing of one.
pub type Limit = at_most(Percent) | free

pub Limit is Shown {
  fn text(self) -> Text {
    match self {
      :at_most(percent) => if percent == 0 { "banned" } else { percents.show(percent) }
      :free => "free"
    }
  }
}

pub Limit is FromText {
  misfit = "must be a percentage from 0 to 100, banned or free"

  fn read(text: Str) -> Limit? {
    word = names.key_of(text)
    if word == "banned" { return :at_most(0) }
    if word == "free" { return :free }
    :at_most(try percents.read_percent(text))
  }
}

// A row may name a substance that isn't an ingredient yet. It applies once an ingredient has that
// name.
pub data Rule { name: Name, limit: Limit? = none, label_name: Name? = none }

pub data Market { name: Name, rules: List<Rule> = [] }

// There can be several, when names that each had a row turn out to mean one ingredient.
pub fn Market.rules_for(self, ingredient: Ingredient) -> List<Rule> {
  @rules.filter(rule => ingredient.is_called(rule.name))
}

pub type Verdict = over(Percent) | within(Percent) | free | unchecked

pub fn Verdict.limit(self) -> Limit? {
  match self {
    :over(percent) | :within(percent) => :at_most(percent)
    :free => :free
    :unchecked => none
  }
}

// An ingredient is over exactly when a row's limit is passed, and is unchecked exactly when no row
// says anything of its limit.
pub spec fn is_fair(verdict: Verdict, rules: [Rule], top: Amount) -> Bool {
  (verdict is :over(_))
      == (any rule in rules { rule.limit is some(:at_most(limit)) and top.is_above(limit) })
    and (verdict is :unchecked) == (every rule in rules { rule.limit is none })
}

// Judges the top of an ingredient's total by the strictest of its rows.
pub fn judge(rules: [Rule], top: Amount) -> Verdict {
  claim is_fair(result, rules, top)

  if lowest_limit(rules) is some(limit) {
    return if top.excess_over(limit) is not none { :over(limit) } else { :within(limit) }
  }

  if rules.any(rule => rule.limit is some(:free)) { :free } else { :unchecked }
}

fn lowest_limit(rules: [Rule]) -> Percent? {
  claim if result is some(found) {
    any rule in rules { rule.limit == :at_most(found) }
  }

  claim every rule in rules {
    if rule.limit is some(:at_most(limit)) { result is some(found) and found <= limit }
  }

  var lowest: Percent? = none
  for rule in rules {
    if rule.limit is some(:at_most(limit)) { lowest = min(lowest else limit, limit) }
  }

  lowest
}
