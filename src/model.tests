// Compares whole reports with a slow model, which follows every route from the recipe to an
// ingredient, in whole numbers. It's written from the spec, and calls none of the code's
// arithmetic.
import ./books { Book }
import ./fixtures { blend_of, catalog_of, ingredient_of, market_of, recipe_of }
import ./reports
import ./traces

const ingredient_count = 4
const blend_count = 4

// 100^5, since a route has at most five percentages to multiply.
const whole = 10_000_000_000

// Materials are numbered: the ingredients, then the blends, and then the recipe. Each may use only
// those before it.
data Line { material: Int, low: Int, high: Int, is_other_name: Bool }

data Draw { material: u8, size: u8, below: u8, above: u8, is_other_name: Bool }

// Shares 100% out among the lines, and puts a range around each share if that's allowed.
fn lines_from(draws: [Draw], holder: Int, has_ranges: Bool) -> List<Line> {
  var lines = List<Line>(), left = 100
  for at, draw in draws {
    if left == 0 { break }
    share = if at == draws.size - 1 { left } else { 1 + draw.size % left }
    left -= share
    lines.push(Line {
      material: holder - 1 - draw.material % holder,
      low: if has_ranges { share - draw.below % (share + 1) } else { share },
      high: if has_ranges { share + draw.above % (101 - share) } else { share },
      is_other_name: draw.is_other_name,
    })
  }

  lines
}

fn name_of(material: Int, is_other_name: Bool) -> Text {
  if material < ingredient_count and is_other_name { "Other {material}" } else { "M{material}" }
}

fn lines_text(lines: [Line]) -> Text {
  lines
    .map(line => {
      figure = if line.low == line.high { "{line.low}" } else { "{line.low}-{line.high}" }
      "{name_of(line.material, line.is_other_name)} {figure}"
    })
    .join("; ")
}

// Returns the least and the most that this line adds of the ingredient, out of `whole`.
fn brought(lines_of: [List<Line>], line: Line, ingredient: Int, weight: (Int, Int)) -> (Int, Int) {
  share = (weight.0 * line.low / 100, weight.1 * line.high / 100)
  if line.material == ingredient { return share }

  inner = lines_of[line.material].map(each => brought(lines_of, each, ingredient, share))
  (inner.sum(pair => pair.0), inner.sum(pair => pair.1))
}

fn percent_text(part: Int) -> Text {
  "{part / 100_000_000}.{(part % 100_000_000).zero_pad(8)}".without_trailing_zeros()
}

test "a report agrees with following every route" (
  draws: [[Draw; 4]; blend_count + 1],
  limits: [u8?; ingredient_count],
) {
  var lines_of = List.filled(ingredient_count, List<Line>()), book = Book {}, rows = List<Text>()
  for at, limit in limits {
    book.ingredients.push(ingredient_of("M{at} = Other {at}"))
    if limit is some(number) { rows.push("{name_of(at, number % 2 == 0)}: {number % 101}") }
  }

  for at, drawn in draws {
    lines = lines_from(drawn, lines_of.size, has_ranges: at < blend_count)
    if at < blend_count {
      book.blends.push(blend_of("M{lines_of.size}", lines_text(lines)))
    }

    lines_of.push(lines)
  }

  recipe = lines_of[lines_of.size - 1]
  book.markets.push(market_of("EU", rows.join(";")))
  report = reports.build(catalog_of(book), recipe_of("Cream", lines_text(recipe)))
  :label(label) = report.sections[0].outcome else panic("no two ingredients share a name")

  var middles = List.filled(label.entries.size, 0)
  for ingredient, limit in limits {
    by_line = recipe.map(line => brought(lines_of, line, ingredient, (whole, whole)))
    (low, high) = (by_line.sum(pair => pair.0), by_line.sum(pair => pair.1))
    expect label.entries.count(entry => entry.name.written == "M{ingredient}") == min(high, 1)
    place = label.entries.find_where(entry => entry.name.written == "M{ingredient}") else continue
    entry = label.entries[place]
    middles[place] = low + high

    expect entry.total.low.show(:down) == percent_text(low)
    expect entry.total.high.show(:up) == percent_text(high)
    expect (entry.verdict is :unchecked) == (limit is none)
    expect (entry.verdict is :over(_))
      == (limit is some(number) and high * 100 > whole * Int(number % 101))

    // The recipe's lines that are blamed are those that bring it in, each for its own amount.
    var blamed = List<Text>(), responsible = List<Text>()
    for source in traces.sources_of(report.formula, entry.total.node) {
      if source.depth == 0 {
        blamed.push("{source.part.written_as} {source.amount.show(:up)}")
      }
    }

    for at, line in recipe {
      name = name_of(line.material, line.is_other_name)
      if by_line[at].1 > 0 { responsible.push("{name} {percent_text(by_line[at].1)}") }
    }

    expect blamed.sorted() == responsible.sorted()
    expect blends_named(report, entry.total.node) == blends_responsible(lines_of, ingredient)
  }

  expect middles.reversed().is_sorted() and not middles.has(0)
}

fn blends_named(report: reports.Report, target: Size) -> Set<Text> {
  sources = traces.sources_of(report.formula, target).filter(source => source.part.node != target)
  Set.of(sources.map(source => source.part.written_as.written))
}

fn holds(lines_of: [List<Line>], holder: Int, material: Int) -> Bool {
  lines_of[holder].any(
    line => line.material == material or holds(lines_of, line.material, material)
  )
}

fn blends_responsible(lines_of: [List<Line>], ingredient: Int) -> Set<Text> {
  var found = Set<Text>()
  for blend in ingredient_count..ingredient_count + blend_count {
    if holds(lines_of, lines_of.size - 1, blend) and holds(lines_of, blend, ingredient) {
      _ = found.add("M{blend}")
    }
  }

  found
}
