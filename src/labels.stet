// One market's ingredient list.
import ./amounts { Amount }
import ./books { Book, Ingredient }
import ./catalogs
import ./formulas { Total }
import ./markets { Market, Verdict }
import ./names { Name }

// `name` is what's printed in this market.
pub data Entry { name: Name, total: Total, verdict: Verdict }

pub type Label { pub readonly entries: List<Entry> }

// The market's table would print two ingredients under one name.
pub data SharedName { name: Name }

pub SharedName is Shown {
  fn text(self) -> Text {
    "Two ingredients would both be printed as {@name}. Merge them, or change a label name."
  }
}

pub fn build(book: Book, totals: [Total], market: Market) -> Label {
  var entries = totals.map(total => entry_for(book.ingredients[total.ingredient], total, market))
  entries.sort_with((first, second) => is_larger(first.total, second.total))
  if catalogs.repeated(entries.map(entry => entry.name)) is some(name) { fail SharedName { name } }
  Label { entries }
}

fn entry_for(ingredient: Ingredient, total: Total, market: Market) -> Entry {
  rules = market.rules_for(ingredient)
  name = rules.filter_map(rule => rule.label_name).first() else ingredient.name
  Entry { name, total, verdict: markets.judge(rules, total.high) }
}

// Compares the middles of two ranges.
fn is_larger(first: Total, second: Total) -> Bool {
  first.low.plus(first.high).compare(second.low.plus(second.high)) > 0
}

// The list as it's printed on the package.
pub fn Label.list_text(self) -> Text { @entries.map(entry => entry.name.written).join(", ") }

pub fn Label.over_count(self) -> Int { @entries.count(entry => entry.verdict is :over(_)) }

pub fn Label.unchecked_count(self) -> Int { @entries.count(entry => entry.verdict is :unchecked) }

pub fn Entry.excess(self) -> Amount? {
  if @verdict is :over(limit) { @total.high.excess_over(limit) } else { none }
}
