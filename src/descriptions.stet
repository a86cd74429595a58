// What a change is called when it's undone or redone.
import ./books { Book }
import ./changes { Change, Shelf }
import ./names { Name }
import ./shelves

// Returns the start of a sentence, such as "Adding the market EU". The book is the one that the
// change is made to.
pub fn of(book: Book, change: Change) -> Text {
  match change {
    :put_recipe(at, name, _) => put_record(book, :recipes, at, name)
    :put_blend(at, name, _) => put_record(book, :blends, at, name)
    :put_ingredient(at, name) => put_record(book, :ingredients, at, name)
    :put_market(at, name) => put_record(book, :markets, at, name)
    :put_group(at, name) => put_record(book, :groups, at, name)
    :put_recipe_line(recipe, at, line) => put_row(book, :recipes, recipe, at, line.name)
    :put_blend_line(blend, at, line) => put_row(book, :blends, blend, at, line.name)
    :put_other_name(ingredient, at, name) => put_row(book, :ingredients, ingredient, at, name)
    :put_rule(market, at, rule) => put_row(book, :markets, market, at, rule.name)
    :put_member(group, at, member) => put_row(book, :groups, group, at, member.name)
    :remove_record(shelf, at) => "Deleting the {shelf.noun} {shelves.record_name(book, shelf, at)}"
    :remove_row(shelf, record, at) => {
      name = shelves.row_name(book, shelf, record, at)
      "Deleting the {shelf.row_noun} {name} {place(book, shelf, record)}"
    }
    :merge(from, into) =>
      "Merging the ingredient {book.ingredients[from].name} into {book.ingredients[into].name}"
  }
}

fn put_record(book: Book, shelf: Shelf, at: Size?, name: Name) -> Text {
  put(shelf.noun, at.map(record => shelves.record_name(book, shelf, record)), name)
}

fn put_row(book: Book, shelf: Shelf, record: Size, at: Size?, name: Name) -> Text {
  former = at.map(row => shelves.row_name(book, shelf, record, row))
  "{put(shelf.row_noun, former, name)} {place(book, shelf, record)}"
}

fn put(noun: Str, former: Name?, name: Name) -> Text {
  was = former else return "Adding the {noun} {name}"
  if was == name {
    "The change to the {noun} {name}"
  } else {
    "Changing the {noun} {was} to {name}"
  }
}

fn place(book: Book, shelf: Shelf, record: Size) -> Text {
  preposition = if shelf is :ingredients { "for" } else { "in" }
  "{preposition} the {shelf.noun} {shelves.record_name(book, shelf, record)}"
}
