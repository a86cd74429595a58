// A recipe's labels for all markets, and the sheet that's exported from them.
part report_terms

import unicode
import ./amounts
import ./books { Book, Group, Ingredient, Recipe }
import ./catalogs { Catalog }
import ./formulas { Formula, Total }
import ./groups { GroupTotal }
import ./kinds { Kind }
import ./labels { Check, Label, SharedName, Standing }
import ./markets { Market, Rule, Verdict }
import ./names { Name }
import ./percents
import ./traces
import ./unknowns

pub type Outcome = label(Label) | refused(SharedName)

pub data Section {
  market: Name,
  outcome: Outcome,
  // Labels shows this whatever the outcome. It isn't on the sheet.
  unknown_names_warning: Text?,
}

// The sections are in the order of the book's markets.
pub type Report {
  pub readonly recipe: Name,
  pub readonly kind: Kind?,
  pub readonly formula: Formula,
  pub readonly sections: List<Section>,
}

// Unpacks the recipe, adds it up and judges it in each market, or fails with why it can't be
// unpacked.
pub fn build(catalog: Catalog, recipe: Recipe) -> Report {
  claim if succeeds {
    recipe.lines.sum(line => line.percent.units) == 100_000_000_000
  }

  claim if succeeds { result.formula.is_unpacking_of(catalog.book, recipe) }
  claim if succeeds { result.sections.size == catalog.book.markets.size }
  claim if succeeds { result.follows_each_table(catalog.book, recipe.kind) }
  claim if succeeds { result.has_exact_ingredients(catalog, recipe) }
  claim if succeeds { result.has_exact_groups(catalog, recipe) }

  // No market passes the recipe while any of the workbook's groups is over a limit that applies.
  claim if succeeds { result.passes_only_allowed_groups(catalog, recipe) }

  // An ingredient is always printed if no threshold applies, or if it may be above one that does.
  claim if succeeds { result.omits_nothing_due(catalog, recipe) }

  // A market goes without its label only if two ingredients would share a name there.
  claim if succeeds { result.refuses_only_shared_names(catalog) }

  formula = formulas.unpack(catalog, recipe)
  totals = formula.totals()
  group_totals = groups.totals_of(catalog, totals)
  sections = catalog.book.markets.map(
    market => section_for(catalog, totals, group_totals, market, recipe.kind)
  )
  report = Report { recipe: recipe.name, kind: recipe.kind, formula, sections }

  proof totals_are_exact(report.formula, totals, catalog, recipe)
  proof group_totals_are_exact(group_totals, report.formula, totals, catalog, recipe)
  proof hides_nothing(report, catalog, recipe)
  report
}

fn section_for(
  catalog: Catalog,
  totals: [Total],
  group_totals: [GroupTotal],
  market: Market,
  kind: Kind?,
) -> Section {
  outcome = Outcome.label(labels.build(catalog, totals, group_totals, market, kind)) catch e {
    :refused(e)
  }

  unknown_names_warning = unknowns.warning(catalog, market)
  Section { market: market.name, outcome, unknown_names_warning }
}

// A market that gets no label has failed.
pub fn Section.standing(self) -> Standing {
  if @outcome is :label(label) { label.standing() } else { :failed }
}

// A label's standing, in words. One that's over a limit or unchecked never reads as passed.
pub fn summary(label: Label) -> Text {
  claim result.starts_with("All ingredients checked") == label.is_passed()
  claim result.starts_with("DO NOT USE") == label.has_excess()

  match label.standing() {
    :passed => "All ingredients checked, and none is over its limit"
    :unchecked => "NOT FULLY CHECKED: {label.unchecked_count()} unchecked"
    :failed => {
      unchecked = label.unchecked_count()
      rest = if unchecked > 0 { ", {unchecked} unchecked" } else { "" }
      "DO NOT USE: {label.over_count()} over the limit{rest}"
    }
  }
}

pub fn check_text(verdict: Verdict) -> Text {
  claim result.starts_with("ok") == (verdict is :within(_) | :free)
  claim (result == "UNCHECKED") == (verdict is :unchecked)

  match verdict {
    :over(limit) => if limit == 0 { "BANNED" } else { "OVER {percents.show(limit)}%" }
    :within(limit) => "ok, max {percents.show(limit)}%"
    :free => "ok, free"
    :unchecked => "UNCHECKED"
  }
}

// Says how much there may be, and by how much that's too much.
pub fn finding(check: Check) -> Text {
  claim result.starts_with("{check.name} reaches {check.tally.high.show(:up)}%")

  reach = "{check.name} reaches {check.tally.high.show(:up)}%"
  :over(limit) = check.verdict else return reach
  if limit == 0 { return "{reach}, and is banned" }

  excess = check.excess() else panic("a total that's over its limit has an excess")
  "{reach}, which is {excess.show(:up)} over its limit of {percents.show(limit)}%"
}

// An ingredient's place, name, total and check, or the headings of those.
pub type Row = [Text; 4]

pub fn row_of(check: Check) -> Row {
  place = if check.number is some(number) { "{number}" } else { "" }
  [place, check.name.written, check.tally.range_text(), check_text(check.verdict)]
}

// A piece of a sheet. A table is kept as cells, since the file and the screen each lay it out.
pub type Block = text(Text) | table(List<Row>)

pub fn Report.sheet(self) -> Text {
  @blocks()
    .map(block => match block {
      :text(text) => copy text
      :table(rows) => {
        unicode.format_table(rows.map(row => copy row[..]), [:right, :left, :left, :left])
      }
    })
    .join("")
}

pub fn Report.blocks(self) -> List<Block> {
  var blocks: List<Block> = [:text("Ingredient labels for {@recipe}{kinds.suffix(@kind)}\n")]
  for section in @sections {
    blocks.push(:text("\n== {section.market} ==\n"))
    match section.outcome {
      :label(label) => blocks.append(@label_blocks(label))
      :refused(reason) => blocks.push(:text("NO LABEL: {reason}\n"))
    }
  }

  blocks
}

fn Report.label_blocks(self, label: Label) -> List<Block> {
  var rows: List<Row> = [["#", "Ingredient", "Total %", "Check"]]
  var findings = ""
  for check in label.checks() {
    rows.push(row_of(check))
    if check.verdict is not :over(_) { continue }
    findings.add("\n{finding(check)}:\n")
    for line in traces.describe(@formula, check.tally.targets) { findings.add("  {line}\n") }
  }

  [
    :text("{summary(label)}\n\n{label.list_text()}\n\n"),
    :table(rows),
    :text(not_listed(label) + findings),
  ]
}

fn not_listed(label: Label) -> Text {
  tops = label.left_off().map(entry => "{entry.name} {entry.total.high.show(:up)}%")
  if tops.is_empty() { "" } else { "\nNot listed: {tops.join(", ")}\n" }
}
