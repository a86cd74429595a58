// Short ways to write test data.
import json
import unicode
import ./books { Blend, BlendLine, Book, Group, Ingredient, Member, Recipe, RecipeLine }
import ./catalogs { Catalog }
import ./kinds { Kind }
import ./markets { Limit, Market, Rule, Threshold }
import ./names { Name }
import ./percents { Dose, Share }
import ./reports

pub fn named(text: Str) -> Name { Name.read(text) else panic("that isn't a name") }

// Every character that isn't a digit, but that Unicode's normal forms can turn into one.
pub fn digit_lookalikes() -> List<Char> {
  var found = List<Char>()
  for code in 0x80..0x20000 {
    char = Char.of(u32(code)) else continue
    if unicode.is_digit(char) { continue }
    if unicode.nfkd("{char}").bytes.any(byte => byte.is_digit()) { found.push(char) }
  }

  found
}

// Splits "Water 90; Glycerin 5-10" into names and figures.
fn entries(lines: Str) -> List<(Name, Text)> {
  var found = List<(Name, Text)>()
  for line in lines.split(';') {
    if line.cut_last(' ') is (name, some(figure)) { found.push((named(name), figure)) }
  }

  found
}

pub fn recipe_of(name: Str, lines: Str) -> Recipe {
  var recipe = Recipe { name: named(name) }
  for (material, figure) in entries(lines) {
    percent = percents.read_percent(figure) else panic("that isn't a percentage")
    recipe.lines.push(RecipeLine { name: material, percent: Dose(percent) })
  }

  recipe
}

pub fn blend_of(name: Str, lines: Str) -> Blend {
  var blend = Blend { name: named(name) }
  for (material, figure) in entries(lines) {
    share = Share.read(figure) else panic("that isn't a share")
    blend.lines.push(BlendLine { name: material, share })
  }

  blend
}

pub fn group_of(name: Str, members: Str) -> Group {
  lines = recipe_of(name, members).lines
  Group {
    name: named(name),
    members: lines.map(line => Member { name: line.name, counts_as: line.percent }),
  }
}

// Takes names such as "Water = Aqua".
pub fn ingredient_of(all_names: Str) -> Ingredient {
  list = all_names.split('=').map(name => named(name))
  Ingredient { name: list[0], other_names: copy list[1..] }
}

// Takes rows such as "Glycerin: 10; Water: free: Aqua; Urea: 5:: leave-on". A third part is a name
// for the label, a fourth is the kind that the row is for, and a fifth is its threshold.
pub fn market_of(name: Str, rows: Str) -> Market {
  var market = Market { name: named(name) }
  for row in rows.split(';').filter(row => not row.is_blank()) {
    cells = row.split(':').list()
    market.rules.push(Rule {
      name: named(cells[0]),
      limit: Limit.read(cells[1]),
      label_name: Name.read(cells.get(2) else ""),
      only_for: Kind.read(cells.get(3) else ""),
      list_above: percents.read_percent(cells.get(4) else "").map(percent => Threshold(percent)),
    })
  }

  market
}

// A workbook with one recipe, Cream, and one market, EU, whose table is empty.
pub fn book_of(recipe: Str, ingredients: Str, blends: List<Blend> = []) -> Book {
  Book {
    recipes: [recipe_of("Cream", recipe)],
    blends,
    ingredients: ingredients.split(';').map(name => ingredient_of(name)),
    markets: [market_of("EU", "")],
  }
}

pub fn catalog_of(take book: Book) -> Catalog {
  Catalog(book) catch _ { panic("a name has two meanings") }
}

// The sheet of the workbook's first recipe.
pub fn sheet_of(book: Book) -> Text { reports.build(catalog_of(book), book.recipes[0]).sheet() }

// The preservative comes by three routes, one of them under another name.
pub fn cream_book() -> Book {
  Book {
    recipes: [recipe_of("Cream", "Water 80; Glycerin 9; Tea Base 10; Guard 1")],
    blends: [
      blend_of("Guard", "Phenoxyethanol 80-90; Glycerin 10-20"),
      blend_of("Tea Base", "Aqua 90-95; Tea Extract 4; Guard 1-2; 페녹시에탄올 <0.5"),
    ],
    ingredients: [
      ingredient_of("Water = Aqua"),
      ingredient_of("Glycerin"),
      ingredient_of("Phenoxyethanol = 페녹시에탄올"),
      ingredient_of("Tea Extract"),
    ],
    markets: [
      market_of("EU", "Water: free: Aqua; Glycerin: free; Phenoxyethanol: 1"),
      market_of(
        "Korea",
        "Aqua: free: 정제수; Glycerin: 10: 글리세린; 페녹시에탄올: 2; Tea Extract: free",
      ),
    ],
  }
}

// Each list has a second record, which has a second row.
pub fn two_of_each_book() -> Book {
  var book = cream_book()
  book.recipes.push(recipe_of("Lotion", "Water 99; Guard 1"))
  book.ingredients[1] = ingredient_of("Glycerin = Glycerol = E422")
  book.groups = [
    group_of("Metals", "Mercury 100"),
    group_of("Glycols", "Glycol 100; Hexanediol 50"),
  ]
  book
}

// The cream, under this name, with markets whose tables are empty.
pub fn book_with_markets(count: Size, recipe: Str) -> Book {
  var book = cream_book()
  book.recipes[0].name = named(recipe)
  book.markets = List.filled_by(count, at => market_of("Country {at.zero_pad(2)}", ""))
  book
}

// The cream has 1% of parabens, but only Ethylparaben is a member of their group so far.
pub fn parabens_book() -> Book {
  free = "Water: free; Methylparaben: free; Ethylparaben: free"
  Book {
    recipes: [recipe_of("Cream", "Water 99; Methylparaben 0.6; Ethylparaben 0.4")],
    ingredients: ["Methylparaben = Nipagin", "Ethylparaben", "Water"].map(
      name => ingredient_of(name)
    ),
    markets: [market_of("EU", "{free}; Parabens: 0.8"), market_of("US", free)],
    groups: [group_of("Parabens", "Ethylparaben 100")],
  }
}

pub fn eu_parabens_book() -> Book {
  var book = parabens_book()
  book.markets.truncate(1)
  book
}

const sample: [u8] = embed "../sample/workbook.json"

pub fn sample_book() -> Book {
  json.decode_saved<Book>(sample) catch _ { panic("the sample is a workbook") }
}
