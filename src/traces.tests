import ./books { Book }
import ./fixtures { blend_of, catalog_of, cream_book, group_of, ingredient_of, recipe_of }

// Takes the ingredients with the percentages that they count at.
fn traced(book: Book, members: Str) -> List<Text> {
  formula = formulas.unpack(catalog_of(book), book.recipes[0])
  targets = group_of("Any", members).members.map(member => {
    node = formula.nodes.find_where(each => each.title == member.name.written)
      else panic("it isn't there")
    Target { node, counts_as: member.counts_as }
  })

  describe(formula, targets)
}

test "an ingredient is traced through every blend, the largest source first" {
  expect traced(cream_book(), "Phenoxyethanol 100") == [
    "0.9%   Guard at 1%",
    "0.9%     Phenoxyethanol at 80-90%",
    "0.23%  Tea Base at 10%",
    "0.18%    Guard at 1-2%, broken down above",
    "0.05%    페녹시에탄올 at 0-0.5%",
  ]
}

test "a blend that doesn't bring it in isn't blamed" {
  expect traced(cream_book(), "Water 100")
    == ["80%   Water, added directly", "9.5%  Tea Base at 10%", "9.5%    Aqua at 90-95%"]
}

test "one trace covers several ingredients, in the order of what each line counts for" {
  expect traced(cream_book(), "Phenoxyethanol 10; Glycerin 50") == [
    "4.5%    Glycerin, added directly",
    "0.19%   Guard at 1%",
    "0.1%      Glycerin at 10-20%",
    "0.09%     Phenoxyethanol at 80-90%",
    "0.043%  Tea Base at 10%",
    "0.038%    Guard at 1-2%, broken down above",
    "0.005%    페녹시에탄올 at 0-0.5%",
  ]
}

test "2^100 routes are traced in 201 lines" {
  var book = Book { recipes: [recipe_of("Cream", "B100 100")], ingredients: [ingredient_of("B0")] }
  for level in 1..=100 {
    book.blends.push(blend_of("B{level}", "B{level - 1} 50; B{level - 1} 50"))
  }

  expect traced(book, "B0 100").size == 201
}
