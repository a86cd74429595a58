// The workbook's five lists as text, in the one shape that the screen draws them all in.
import ./books { Book, Group }
import ./catalogs { Catalog }
import ./changes { Shelf }
import ./fields { Field }
import ./formulas { Problem }
import ./markets { Market }
import ./names { Name }
import ./notes { Note, warning }
import ./percents

pub fn record_count(book: Book, shelf: Shelf) -> Size {
  match shelf {
    :recipes => book.recipes.size
    :blends => book.blends.size
    :ingredients => book.ingredients.size
    :markets => book.markets.size
    :groups => book.groups.size
  }
}

pub fn record_name(book: Book, shelf: Shelf, at: Size) -> Name {
  match shelf {
    :recipes => book.recipes[at].name
    :blends => book.blends[at].name
    :ingredients => book.ingredients[at].name
    :markets => book.markets[at].name
    :groups => book.groups[at].name
  }
}

pub fn row_count(book: Book, shelf: Shelf, record: Size) -> Size {
  match shelf {
    :recipes => book.recipes[record].lines.size
    :blends => book.blends[record].lines.size
    :ingredients => book.ingredients[record].other_names.size
    :markets => book.markets[record].rules.size
    :groups => book.groups[record].members.size
  }
}

pub fn row_name(book: Book, shelf: Shelf, record: Size, at: Size) -> Name {
  match shelf {
    :recipes => book.recipes[record].lines[at].name
    :blends => book.blends[record].lines[at].name
    :ingredients => book.ingredients[record].other_names[at]
    :markets => book.markets[record].rules[at].name
    :groups => book.groups[record].members[at].name
  }
}

// One of a row's values, as it would be typed.
pub fn row_value(book: Book, shelf: Shelf, record: Size, at: Size, field: Field) -> Text {
  match field {
    :own_name | :material | :ingredient | :subject => row_name(book, shelf, record, at).written
    :dose => percents.show(book.recipes[record].lines[at].percent)
    :share => "{book.blends[record].lines[at].share}"
    :counts_as => percents.show(book.groups[record].members[at].counts_as)
    :limit => book.markets[record].rules[at].limit.map(limit => "{limit}") else ""
    :label_name => book.markets[record].rules[at].label_name?.written else ""
    :only_for => book.markets[record].rules[at].only_for?.word else ""
    :list_above =>
      book.markets[record].rules[at].list_above.map(threshold => percents.show(threshold)) else ""
    :supplier | :kind => panic("only a record has that field")
  }
}

pub fn row_note(catalog: Catalog, shelf: Shelf, record: Size, at: Size) -> Note {
  name = row_name(catalog.book, shelf, record, at)
  match shelf {
    :recipes | :blends => material_note(catalog, name)
    :ingredients => Note {}
    :markets => rule_note(catalog, catalog.book.markets[record], at)
    :groups => member_note(catalog, catalog.book.groups[record], at)
  }
}

fn material_note(catalog: Catalog, name: Name) -> Note {
  match catalog.find(name) {
    none => warning(if catalog.is_group(name) { "can't be a group" } else { "unknown name" })
    some(:blend(at)) => {
      if catalog.book.blends[at].completeness() is :complete {
        Note { text: "blend" }
      } else {
        warning("blend, incomplete")
      }
    }
    some(:ingredient(at)) => {
      main_name = catalog.book.ingredients[at].name
      Note { text: if main_name.matches(name) { "" } else { "= {main_name}" } }
    }
  }
}

fn rule_note(catalog: Catalog, market: Market, at: Size) -> Note {
  rule = market.rules[at]
  is_group = catalog.is_group(rule.name)
  rules = match catalog.find(rule.name) {
    some(:ingredient(found)) => market.rules_for(catalog.book.ingredients[found])
    none if is_group => market.rules_for_group(rule.name)
    else => return Note { text: "unknown name" }
  }

  rows = rules.count(each => each.only_for == rule.only_for)
  if rows > 1 { return warning("one of {rows} rows") }
  if not markets.unchecked_kinds(rules, rule.only_for).is_empty() { return warning("unchecked") }
  if is_group { Note { text: "group" } } else { material_note(catalog, rule.name) }
}

fn member_note(catalog: Catalog, group: Group, at: Size) -> Note {
  name = group.members[at].name
  some(:ingredient(found)) = catalog.find(name) else return Note { text: "unknown name" }
  members = group.members.count(member => catalog.book.ingredients[found].is_called(member.name))
  if members > 1 { warning("one of {members} members") } else { material_note(catalog, name) }
}

// The line below a record's rows.
pub fn record_note(catalog: Catalog, shelf: Shelf, at: Size) -> Note {
  match shelf {
    :recipes => {
      total = catalog.book.recipes[at].total()
      gap = percents.show((total - 100).abs())
      if total == 100 { return Note { text: "Total 100%" } }
      warning(
        "Total {percents.show(total)}%, which is {gap} {if total < 100 { "short of" } else { "over" }} 100%"
      )
    }
    :blends => {
      blend = catalog.book.blends[at]
      match blend.completeness() {
        :complete => Note { text: "Total {blend.total_text()}%" }
        :may_lack_a_line => warning("{Problem.may_lack_a_line(blend)}")
        :impossible => warning("Total {blend.total_text()}%, which can't be 100%")
      }
    }
    :ingredients => Note { text: "All of these are counted and listed as one." }
    :markets => Note { text: "An ingredient with no limit here is unchecked." }
    :groups => Note { text: "Give the group its limits under 4 Markets." }
  }
}

// Whether a recipe or a blend has a fault of its own that would block a label.
pub fn is_unfinished(catalog: Catalog, shelf: Shelf, at: Size) -> Bool {
  if shelf is :ingredients | :markets | :groups { return false }
  for row in 0..row_count(catalog.book, shelf, at) {
    if row_note(catalog, shelf, at, row).needs_attention { return true }
  }

  record_note(catalog, shelf, at).needs_attention
}
