import ./books { Book }
import ./fixtures { blend_of, catalog_of, cream_book, ingredient_of, recipe_of }

fn traced(book: Book, ingredient: Str) -> List<Text> {
  formula = formulas.unpack(catalog_of(book), book.recipes[0])
  target = formula.nodes.find_where(node => node.title == ingredient) else panic("it isn't there")
  describe(formula, target)
}

test "an ingredient is traced through every blend, the largest source first" {
  expect traced(cream_book(), "Phenoxyethanol") == [
    "0.9%   Guard at 1%",
    "0.9%     Phenoxyethanol at 80-90%",
    "0.23%  Tea Base at 10%",
    "0.18%    Guard at 1-2%, broken down above",
    "0.05%    페녹시에탄올 at 0-0.5%",
  ]
}

test "a blend that doesn't bring it in isn't blamed" {
  expect traced(cream_book(), "Water")
    == ["80%   Water, added directly", "9.5%  Tea Base at 10%", "9.5%    Aqua at 90-95%"]
}

test "2^100 routes are traced in 201 lines" {
  var book = Book { recipes: [recipe_of("Cream", "B100 100")], ingredients: [ingredient_of("B0")] }
  for level in 1..=100 {
    book.blends.push(blend_of("B{level}", "B{level - 1} 50; B{level - 1} 50"))
  }

  expect traced(book, "B0").size == 201
}
