// A recipe's labels for all markets, and the sheet that's exported from them.
import unicode
import ./books { Book, Group, Ingredient, Recipe }
import ./catalogs { Catalog }
import ./formulas { Formula, Total }
import ./groups { GroupTotal }
import ./kinds { Kind }
import ./labels { Check, Label, SharedName }
import ./markets { Market, Rule, Verdict }
import ./names { Name }
import ./percents
import ./traces
import ./amounts

pub type Outcome = label(Label) | refused(SharedName)

pub data Section { market: Name, outcome: Outcome }

// The sections are in the order of the book's markets.
pub type Report {
  pub readonly recipe: Name,
  pub readonly kind: Kind?,
  pub readonly formula: Formula,
  pub readonly sections: List<Section>,
}

// If the section has a label, that has every ingredient of the formula, with its exact total, as
// named, judged and listed by this market's table.
spec fn is_sound(
  section: Section,
  formula: Formula,
  book: Book,
  market: Market,
  kind: Kind?,
) -> Bool {
  :label(label) = section.outcome else return true
  section.market == market.name
    and label.names_each_once(book)
    and (every entry in label.entries {
      formula.is_total(entry.total)
        and entry.total.ingredient < book.ingredients.size
        and labels.is_judged(entry, book.ingredients[entry.total.ingredient], market, kind)
        and labels.is_listed_if_due(entry, book.ingredients[entry.total.ingredient], market, kind)
        and entry.name == labels.printed_name(book.ingredients[entry.total.ingredient], market)
    })
    and every at in 0..formula.nodes.size {
      formula.nodes[at].material is not some(:ingredient(_))
        or any entry in label.entries { entry.total.node == at }
    }
}

// The label has just the ingredients that the recipe may hold, each once and with its exact total.
// This is in the workbook's own terms, with amounts in units of 10^-places.
spec fn is_true_to(label: Label, catalog: Catalog, recipe: Recipe, places: Int) -> Bool {
  labels.are_distinct(label.entries.map(entry => entry.total))
    and (every entry in label.entries { entry.total.is_exact(catalog, recipe, places) })
    and every ingredient in 0..catalog.book.ingredients.size {
      (any entry in label.entries { entry.total.ingredient == ingredient })
        == (formulas.in_recipe(catalog, recipe, ingredient, :top, places) > 0)
    }
}

// The label has a line for just the groups that have a member in the recipe, in their order, each
// with its exact total, as judged by this market's table.
spec fn has_its_groups(
  label: Label,
  totals: [Total],
  catalog: Catalog,
  recipe: Recipe,
  market: Market,
  places: Int,
) -> Bool {
  present = catalog.book.groups.filter(group => groups.has_member_in(catalog, group, totals))
  label.groups.size == present.size and every at, check in label.groups {
    check.name == present[at].name
      and groups.is_exact(check.tally, catalog, recipe, present[at], places)
      and labels.is_group_judged(check, market, recipe.kind)
  }
}

// The top of the group's total is within each limit on it that isn't for the other kind. This is in
// the workbook's own terms, and knows nothing of lines or verdicts.
spec fn is_allowed(
  group: Group,
  catalog: Catalog,
  recipe: Recipe,
  market: Market,
  places: Int,
) -> Bool {
  every rule in market.rules {
    if rule.name.key == group.name.key
        and rule.limit is some(:at_most(limit))
        and not (rule.only_for is some(only) and recipe.kind is some(kind) and only != kind) {
      groups.in_recipe(catalog, recipe, group, :top, places) <= limit.units * pow10(places - 11)
    }
  }
}

proof fn passed_is_allowed(
  label: Label,
  formula: Formula,
  totals: [Total],
  catalog: Catalog,
  recipe: Recipe,
  market: Market,
) {
  spec places = formula.group_places()

  require formula.is_unpacking_of(catalog.book, recipe), formula.are_totals(totals)
  require label.is_passed(), has_its_groups(label, totals, catalog, recipe, market, places)

  claim every group in catalog.book.groups {
    is_allowed(group, catalog, recipe, market, places)
  } by {
    present = catalog.book.groups.filter(each => groups.has_member_in(catalog, each, totals))
    if present.find(group) is some(at) {
      amounts.is_above_at(label.groups[at].tally.high, places)
    } else {
      groups.is_absent_without_member(formula, totals, catalog, recipe, group)
    }
  }
}

// The printed list has each ingredient that the recipe may hold, unless a threshold applies to it
// and the top of its total is above none that does. This is in the workbook's own terms, and knows
// nothing of which threshold wins.
spec fn prints_all_due(
  label: Label,
  catalog: Catalog,
  recipe: Recipe,
  market: Market,
  places: Int,
) -> Bool {
  every at, ingredient in catalog.book.ingredients {
    top = formulas.in_recipe(catalog, recipe, at, :top, places)
    if top > 0 and not is_below_thresholds(ingredient, top, recipe.kind, market, places) {
      any entry in label.listed() { entry.total.ingredient == at }
    }
  }
}

spec fn is_below_thresholds(
  ingredient: Ingredient,
  top: Int,
  kind: Kind?,
  market: Market,
  places: Int,
) -> Bool {
  (any rule in market.rules {
    covers(rule, ingredient, kind) and rule.list_above is not none
  })
    and every rule in market.rules {
      if covers(rule, ingredient, kind) and rule.list_above is some(threshold) {
        top <= threshold.units * pow10(places - 11)
      }
    }
}

spec fn covers(rule: Rule, ingredient: Ingredient, kind: Kind?) -> Bool {
  ingredient.has_key(rule.name.key)
    and not (rule.only_for is some(only) and kind is some(known) and only != known)
}

proof fn all_due_are_printed(
  label: Label,
  catalog: Catalog,
  recipe: Recipe,
  market: Market,
  places: Int,
) {
  require places >= 11, is_true_to(label, catalog, recipe, places)
  require every entry in label.entries {
    entry.total.ingredient < catalog.book.ingredients.size
      and labels.is_listed_if_due(
        entry,
        catalog.book.ingredients[entry.total.ingredient],
        market,
        recipe.kind,
      )
  }

  claim prints_all_due(label, catalog, recipe, market, places)

  prove every entry in label.entries {
    entry.is_listed
      or is_below_thresholds(
        catalog.book.ingredients[entry.total.ingredient],
        entry.total.high.scaled(places),
        recipe.kind,
        market,
        places,
      )
  } by {
    amounts.is_above_at(entry.total.high, places)
  }
}

pub fn build(catalog: Catalog, recipe: Recipe) -> Report {
  claim if succeeds {
    recipe.lines.sum(line => line.percent.units) == 100_000_000_000
  }

  claim if succeeds { result.formula.is_unpacking_of(catalog.book, recipe) }
  claim if succeeds { result.sections.size == catalog.book.markets.size }
  claim if succeeds {
    every at in 0..result.sections.size {
      is_sound(
        result.sections[at],
        result.formula,
        catalog.book,
        catalog.book.markets[at],
        recipe.kind,
      )
    }
  }

  claim if succeeds {
    every section in result.sections {
      if section.outcome is :label(label) {
        is_true_to(label, catalog, recipe, result.formula.ingredient_places())
      }
    }
  }

  claim if succeeds {
    every at, section in result.sections {
      if section.outcome is :label(label) {
        has_its_groups(
          label,
          result.formula.totals(),
          catalog,
          recipe,
          catalog.book.markets[at],
          result.formula.group_places(),
        )
      }
    }
  }

  // No market passes the recipe while any of the workbook's groups is over a limit that applies.
  claim if succeeds {
    every at, section in result.sections {
      if section.outcome is :label(label) and label.is_passed() {
        every group in catalog.book.groups {
          is_allowed(
            group,
            catalog,
            recipe,
            catalog.book.markets[at],
            result.formula.group_places(),
          )
        }
      }
    }
  }

  // An ingredient is always printed if no threshold applies, or if it may be above one that does.
  claim if succeeds {
    every at, section in result.sections {
      if section.outcome is :label(label) {
        prints_all_due(
          label,
          catalog,
          recipe,
          catalog.book.markets[at],
          result.formula.ingredient_places(),
        )
      }
    }
  }

  // A market goes without its label only if two ingredients would share a name there.
  claim if succeeds {
    every at, section in result.sections {
      if section.outcome is :refused(_) {
        labels.has_shared_name(catalog, result.formula.totals(), catalog.book.markets[at])
      }
    }
  }

  formula = formulas.unpack(catalog, recipe)
  totals = formula.totals()
  spec places = formula.ingredient_places()
  prove labels.are_distinct(totals)
  prove every total in totals { total.is_exact(catalog, recipe, places) } by {
    formulas.total_is_exact(formula, catalog, recipe, total)
  }

  prove every ingredient in 0..catalog.book.ingredients.size {
    (any total in totals { total.ingredient == ingredient })
      == (formulas.in_recipe(catalog, recipe, ingredient, :top, places) > 0)
  } by {
    formulas.has_node_if_present(formula, catalog, recipe, ingredient)
  }

  group_totals = groups.totals_of(catalog, totals)
  spec present = catalog.book.groups.filter(group => groups.has_member_in(catalog, group, totals))
  prove every at, total in group_totals {
    groups.is_exact(total.tally, catalog, recipe, present[at], formula.group_places())
  } by {
    groups.tally_is_exact(total.tally, formula, totals, catalog, recipe, present[at])
  }

  sections = catalog.book.markets.map(
    market => section_for(catalog, totals, group_totals, market, recipe.kind)
  )
  prove every at, section in sections {
    if section.outcome is :label(label) and label.is_passed() {
      every group in catalog.book.groups {
        is_allowed(group, catalog, recipe, catalog.book.markets[at], formula.group_places())
      }
    }
  } by {
    if section.outcome is :label(passed) {
      passed_is_allowed(passed, formula, totals, catalog, recipe, catalog.book.markets[at])
    }
  }

  prove every at, section in sections {
    if section.outcome is :label(label) {
      prints_all_due(label, catalog, recipe, catalog.book.markets[at], places)
    }
  } by {
    if section.outcome is :label(built) {
      prove is_true_to(built, catalog, recipe, places)
      all_due_are_printed(built, catalog, recipe, catalog.book.markets[at], places)
    }
  }

  Report { recipe: recipe.name, kind: recipe.kind, formula, sections }
}

fn section_for(
  catalog: Catalog,
  totals: [Total],
  group_totals: [GroupTotal],
  market: Market,
  kind: Kind?,
) -> Section {
  outcome = Outcome.label(labels.build(catalog, totals, group_totals, market, kind)) catch e {
    :refused(e)
  }

  Section { market: market.name, outcome }
}

// A label's standing. One that's over a limit or unchecked never reads as passed.
pub fn summary(label: Label) -> Text {
  claim result.starts_with("All ingredients checked") == label.is_passed()
  claim result.starts_with("DO NOT USE") == label.has_excess()

  match (label.over_count(), label.unchecked_count()) {
    (0, 0) => "All ingredients checked, and none is over its limit"
    (0, unchecked) => "NOT FULLY CHECKED: {unchecked} unchecked"
    (over, 0) => "DO NOT USE: {over} over the limit"
    (over, unchecked) => "DO NOT USE: {over} over the limit, {unchecked} unchecked"
  }
}

pub fn check_text(verdict: Verdict) -> Text {
  claim result.starts_with("ok") == (verdict is :within(_) | :free)
  claim (result == "UNCHECKED") == (verdict is :unchecked)

  match verdict {
    :over(limit) => if limit == 0 { "BANNED" } else { "OVER {percents.show(limit)}%" }
    :within(limit) => "ok, max {percents.show(limit)}%"
    :free => "ok, free"
    :unchecked => "UNCHECKED"
  }
}

// Says how much there may be, and by how much that's too much.
pub fn finding(check: Check) -> Text {
  claim result.starts_with("{check.name} reaches {check.tally.high.show(:up)}%")

  reach = "{check.name} reaches {check.tally.high.show(:up)}%"
  :over(limit) = check.verdict else return reach
  if limit == 0 { return "{reach}, and is banned" }

  excess = check.excess() else panic("a total that's over its limit has an excess")
  "{reach}, which is {excess.show(:up)} over its limit of {percents.show(limit)}%"
}

// An ingredient's place, name, total and check, or the headings of those.
pub type Row = [Text; 4]

pub fn row_of(check: Check) -> Row {
  place = if check.number is some(number) { "{number}" } else { "" }
  [place, check.name.written, check.tally.range_text(), check_text(check.verdict)]
}

// A piece of a sheet. A table is kept as cells, since the file and the screen each lay it out.
pub type Block = text(Text) | table(List<Row>)

pub fn Report.sheet(self) -> Text {
  @blocks()
    .map(block => match block {
      :text(text) => copy text
      :table(rows) => {
        unicode.format_table(rows.map(row => copy row[..]), [:right, :left, :left, :left])
      }
    })
    .join("")
}

pub fn Report.blocks(self) -> List<Block> {
  var blocks: List<Block> = [:text("Ingredient labels for {@recipe}{kinds.suffix(@kind)}\n")]
  for section in @sections {
    blocks.push(:text("\n== {section.market} ==\n"))
    match section.outcome {
      :label(label) => blocks.append(@label_blocks(label))
      :refused(reason) => blocks.push(:text("NO LABEL: {reason}\n"))
    }
  }

  blocks
}

fn Report.label_blocks(self, label: Label) -> List<Block> {
  var rows: List<Row> = [["#", "Ingredient", "Total %", "Check"]]
  var findings = ""
  for check in label.checks() {
    rows.push(row_of(check))
    if check.verdict is not :over(_) { continue }
    findings.add("\n{finding(check)}:\n")
    for line in traces.describe(@formula, check.tally.targets) { findings.add("  {line}\n") }
  }

  [
    :text("{summary(label)}\n\n{label.list_text()}\n\n"),
    :table(rows),
    :text(not_listed(label) + findings),
  ]
}

fn not_listed(label: Label) -> Text {
  tops = label.left_off().map(entry => "{entry.name} {entry.total.high.show(:up)}%")
  if tops.is_empty() { "" } else { "\nNot listed: {tops.join(", ")}\n" }
}
