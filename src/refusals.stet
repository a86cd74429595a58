// Changes that a workbook could hold, but that wouldn't do what they seem to.
import ./books { Book, Group }
import ./catalogs { Catalog }
import ./kinds { Kind }
import ./markets { Market, Rule }
import ./names { Name }

pub type Refusal =
  | second_row(existing: Name, only_for: Kind?, market: Name)
  | second_label_name(printed: Name, row: Name, market: Name)
  | second_member(existing: Name, group: Name)
  | label_name_on_group(Name)
  | threshold_on_group(Name)
  | name_in_use(name: Name, groups: List<Name>, markets: List<Name>)

pub Refusal is Shown {
  fn text(self) -> Text {
    match self {
      :second_row(existing, only_for, market) =>
        "{market} already has a row for {existing}{kinds.suffix(only_for)}. Edit that one."
      :second_label_name(printed, row, market) =>
        "{market} prints {printed}, from its earlier row for {row}. Edit that one under 4 Markets."
      :second_member(existing, group) => "{group} already has the member {existing}. Edit that one."
      :label_name_on_group(group) =>
        "{group} is a group, which is never printed, so it takes no label name."
      :threshold_on_group(group) =>
        "{group} is a group, which is never printed, so it takes no threshold."
      :name_in_use(name, groups, markets) => {
        var reasons = List<Text>()
        if not groups.is_empty() { reasons.push("is a member of {joined(groups)}") }
        if not markets.is_empty() { reasons.push("has a row in {joined(markets)}") }
        "{name} can't be deleted while it {reasons.join(" and ")}."
      }
    }
  }
}

fn joined(list: [Name]) -> Text { list.map(name => name.written).join(", ") }

// Fails if the rule can't replace the market's row at this position, or with none be added.
pub fn check_row(catalog: Catalog, market: Market, at: Size?, rule: Rule) {
  refuse_second_row(catalog, market, at, rule)
  refuse_label_name_on_group(catalog, market, at, rule)
  refuse_second_label_name(catalog, market, at, rule)
  refuse_threshold_on_group(catalog, market, at, rule)
}

// The strictest row wins, so a second one that was meant to raise a limit would do nothing.
fn refuse_second_row(catalog: Catalog, market: Market, at: Size?, rule: Rule) {
  if at is some(row) and have_same_scope(catalog, market.rules[row], rule) { return }
  if market.rules.first_where(each => have_same_scope(catalog, each, rule)) is some(existing) {
    fail Refusal.second_row(existing.name, existing.only_for, market.name)
  }
}

fn have_same_scope(catalog: Catalog, first: Rule, second: Rule) -> Bool {
  first.only_for == second.only_for and catalog.are_same(first.name, second.name)
}

fn refuse_label_name_on_group(catalog: Catalog, market: Market, at: Size?, rule: Rule) {
  if catalog.is_group(rule.name) and has_new_label_name(catalog, market, at, rule) {
    fail Refusal.label_name_on_group(rule.name)
  }
}

// The first label name wins, so a new one in a later row would never be printed.
fn refuse_second_label_name(catalog: Catalog, market: Market, at: Size?, rule: Rule) {
  if not has_new_label_name(catalog, market, at, rule) { return }
  for earlier in market.rules[..at else market.rules.size] {
    if earlier.label_name is some(printed) and catalog.are_same(earlier.name, rule.name) {
      fail Refusal.second_label_name(printed, earlier.name, market.name)
    }
  }
}

// Whether the rule has a label name that the row it replaces didn't give the same ingredient.
fn has_new_label_name(catalog: Catalog, market: Market, at: Size?, rule: Rule) -> Bool {
  if rule.label_name is none { return false }
  row = at else return true
  rule.label_name != market.rules[row].label_name
    or not catalog.are_same(market.rules[row].name, rule.name)
}

fn refuse_threshold_on_group(catalog: Catalog, market: Market, at: Size?, rule: Rule) {
  if catalog.is_group(rule.name) and has_new_threshold(market, at, rule) {
    fail Refusal.threshold_on_group(rule.name)
  }
}

// Whether the rule has a threshold that the row it replaces didn't have under the same name.
fn has_new_threshold(market: Market, at: Size?, rule: Rule) -> Bool {
  if rule.list_above is none { return false }
  row = at else return true
  rule.list_above != market.rules[row].list_above or not market.rules[row].name.matches(rule.name)
}

// The largest percentage wins, so a second member that was meant to lower it would do nothing.
pub fn check_member(catalog: Catalog, group: Group, at: Size?, name: Name) {
  if at is some(row) and catalog.are_same(group.members[row].name, name) { return }
  if group.members.first_where(member => catalog.are_same(member.name, name)) is some(existing) {
    fail Refusal.second_member(existing.name, group.name)
  }
}

// A member or a row that outlived its name would quietly stop counting. The refusal gives the first
// of the names.
pub fn check_unused(book: Book, going: [Name]) {
  (counting, limiting) = (groups_naming(book, going), markets_naming(book, going))
  if not counting.is_empty() or not limiting.is_empty() {
    fail Refusal.name_in_use(going[0], counting, limiting)
  }
}

fn markets_naming(book: Book, list: [Name]) -> List<Name> {
  book.markets
    .filter(market => market.rules.any(rule => list.any(name => rule.name.matches(name))))
    .map(market => market.name)
}

fn groups_naming(book: Book, list: [Name]) -> List<Name> {
  book.groups
    .filter(group => group.members.any(member => list.any(name => member.name.matches(name))))
    .map(group => group.name)
}
