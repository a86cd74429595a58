// Small random workbooks, in which names, routes and rows often meet.
import random { Rng }
import ./books { Blend, BlendLine, Book, Group, Member, Recipe, RecipeLine }
import ./fixtures { ingredient_of, named }
import ./kinds { Kind }
import ./markets { Limit, Market, Rule, Threshold }
import ./names { Name }
import ./percents { Dose, Percent, Points, Share }

const ingredient_count = 4
pub const blend_count = 4
const group_count = 3

// 100%, in a percentage's smallest units.
pub const hundred = 100_000_000_000

pub fn percent_of(units: Int) -> Percent { Percent(Points.units(units)) }

// Returns a workbook whose recipes can all be unpacked.
//
// Materials are numbered: the ingredients, and then the blends. Each uses only those before it.
pub fn random_book(edit rng: Rng) -> Book {
  // Coarse figures make ties, and fine ones make totals that have to be rounded.
  step = [hundred / 4, hundred / 100, 1][rng.below(3)]
  material_count = ingredient_count + blend_count

  var book = Book {}
  for at in 0..ingredient_count {
    book.ingredients.push(ingredient_of("M {at} = Other {at} = Third {at}"))
  }

  for at in ingredient_count..material_count {
    book.blends.push(Blend { name: named("M {at}"), lines: random_lines(edit rng, at, step) })
  }

  for edit blend in book.blends {
    var ranged = copy blend.lines
    for edit line in ranged {
      if rng.below(4) > 0 { line.share = range_around(edit rng, line.share.low, step) }
    }

    // Ranges that reach 100% only at their tops would get no labels.
    if ranged.sum(line => line.share.high.units) > hundred { blend.lines = ranged }
  }

  for name in ["Cream", "Lotion"] {
    var lines = random_lines(edit rng, material_count, step)
      .map(line => RecipeLine { name: line.name, percent: Dose(line.share.low) })
    if rng.below(3) == 0 { dilute(edit lines, random_name(edit rng, 0)) }
    book.recipes.push(Recipe { name: named(name), kind: random_kind(edit rng), lines })
  }

  for at in 0..rng.below(group_count + 1) {
    members = List.filled_by(rng.below(5), _ => Member {
      name: random_substance(edit rng),
      counts_as: Dose(percent_of((1 + rng.below(hundred / step)) * step)),
    })

    book.groups.push(Group { name: named("Group {at}"), members })
  }

  for name in ["EU", "Korea", "Japan"] {
    rules = List.filled_by(rng.below(24), _ => random_rule(edit rng, step))
    book.markets.push(Market { name: named(name), rules })
  }

  rng.shuffle(edit book.ingredients)
  rng.shuffle(edit book.blends)
  rng.shuffle(edit book.groups)
  book
}

// Shares 100% out exactly, among up to four of the first materials.
fn random_lines(edit rng: Rng, material_count: Int, step: Int) -> List<BlendLine> {
  var lines = List<BlendLine>(), left = hundred / step
  while left > 0 {
    steps = if lines.size == 3 { left } else { 1 + rng.below(left) }
    left -= steps

    // The latest material is favored, so that blends nest deeply.
    material = if rng.below(3) == 0 { material_count - 1 } else { rng.below(material_count) }
    percent = percent_of(steps * step)
    name = random_name(edit rng, material)
    lines.push(BlendLine { name, share: Share { low: percent, high: percent } })
  }

  lines
}

// Shrinks the lines to about 2% in all, where thresholds are, and fills the recipe up again.
fn dilute(edit lines: List<RecipeLine>, filler: Name) {
  for edit line in lines {
    line.percent = Dose(percent_of(line.percent.units.ceil_div(50)))
  }

  rest = hundred - lines.sum(line => line.percent.units)
  lines.push(RecipeLine { name: filler, percent: Dose(percent_of(rest)) })
}

fn range_around(edit rng: Rng, percent: Percent, step: Int) -> Share {
  below = rng.below(percent.units / step + 1) * step
  above = rng.below((hundred - percent.units) / step + 1) * step
  Share { low: percent_of(percent.units - below), high: percent_of(percent.units + above) }
}

fn random_name(edit rng: Rng, material: Int) -> Name {
  word = if material < ingredient_count { ["M", "Other", "Third"][rng.below(3)] } else { "M" }
  named(if rng.below(4) == 0 { "{word.lower_ascii()}{material}" } else { "{word} {material}" })
}

// An ingredient, or now and then what isn't one yet.
fn random_substance(edit rng: Rng) -> Name {
  ingredient = rng.below(ingredient_count)
  if rng.below(10) == 0 { named("Mercury") } else { random_name(edit rng, ingredient) }
}

fn random_rule(edit rng: Rng, step: Int) -> Rule {
  name = if rng.below(3) == 0 {
    named("group{rng.below(group_count)}")
  } else {
    random_substance(edit rng)
  }

  limit: Limit? = match rng.below(8) {
    0 => none
    1 | 2 => :free
    3 => :at_most(0)
    else => :at_most(percent_of(rng.below(hundred / step + 1) * step))
  }

  label_name: Name? = match rng.below(16) {
    0 => named("m{rng.below(ingredient_count)}")
    1 => named("Other {rng.below(ingredient_count)}")
    2..=8 => named("Label {rng.below(30)}")
    else => none
  }

  list_above: Threshold? = match rng.below(3) {
    0 => none
    1 => 1
    else => Threshold(percent_of(1 + rng.below(hundred / 100)))
  }

  Rule { name, limit, label_name, only_for: random_kind(edit rng), list_above }
}

// It's none half of the time.
fn random_kind(edit rng: Rng) -> Kind? { Kind.all.get(rng.below(4)) }
