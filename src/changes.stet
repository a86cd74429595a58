// Each way in which the form changes the workbook.
part kept_rows

import ./books { Blend, BlendLine, Book, Group, Ingredient, Member, Recipe, RecipeLine }
import ./catalogs { Catalog, Material, has_name }
import ./kinds { Kind }
import ./markets { Market, Rule }
import ./names { Name }
import ./refusals

// One of the book's lists. Each of its records has rows: lines, other names, rules or members.
pub table Shelf | title: Str    | noun: Str    | row_noun: Str {
  recipes       | "Recipes"     | "recipe"     | "line"
  blends        | "Blends"      | "blend"      | "line"
  ingredients   | "Ingredients" | "ingredient" | "other name"
  markets       | "Markets"     | "market"     | "row"
  groups        | "Groups"      | "group"      | "member"
}

// A position of none adds to the end of the list.
pub type Change =
  | put_recipe(at: Size?, name: Name, kind: Kind?)
  | put_blend(at: Size?, name: Name, supplier: Name?)
  | put_ingredient(at: Size?, name: Name)
  | put_market(at: Size?, name: Name)
  | put_group(at: Size?, name: Name)
  | put_recipe_line(recipe: Size, at: Size?, line: RecipeLine)
  | put_blend_line(blend: Size, at: Size?, line: BlendLine)
  | put_other_name(ingredient: Size, at: Size?, name: Name)
  | put_rule(market: Size, at: Size?, rule: Rule)
  | put_member(group: Size, at: Size?, member: Member)
  | remove_record(shelf: Shelf, at: Size)
  | remove_row(shelf: Shelf, record: Size, at: Size)
  | merge(from: Size, into: Size)

// Returns the workbook after the change, or fails with a Refusal or a Clash.
pub fn apply(catalog: Catalog, change: Change) -> Catalog {
  // No rename or merge takes a line, a limit or a member from its material, or changes a figure.
  claim if succeeds and is_rename_or_merge(change) {
    keeps_rows(
      catalog.book,
      result.book,
      (was, now) => means_the_same(catalog.book, result.book, change, was, now),
    )
  }

  // Nor does it touch an unknown name, such as a ban on what isn't an ingredient yet.
  claim if succeeds and is_rename_or_merge(change) {
    keeps_rows(catalog.book, result.book, (was, now) => {
      now.key == was.key or catalog.find(was) is not none
    })
  }

  // A renamed group keeps its rows in every market, and no other row changes.
  claim if succeeds and change is :put_group(some(at), name) {
    result.book.groups[at].name == name
      and pairs_up(catalog.book.markets, result.book.markets, (before, after) => {
        keeps_rules(
          before,
          after,
          (was, now) => is_respelled(was, now, catalog.book.groups[at].name, name),
        )
      })
  }

  // No deletion, of whatever kind, takes its ingredient from a row or a member that remains.
  claim if succeeds and change is :remove_record(_, _) | :remove_row(_, _, _) {
    all_rows_and_members(result.book, name => keeps_its_ingredient(catalog.book, result.book, name))
  }

  var book = copy catalog.book
  match change {
    :put_recipe(none, name, kind) => book.recipes.push(Recipe { name, kind })
    :put_recipe(some(at), name, kind) => {
      book.recipes[at].name = name
      book.recipes[at].kind = kind
    }
    :put_blend(none, name, supplier) => book.blends.push(Blend { name, supplier })
    :put_blend(some(at), name, supplier) => {
      respell(edit book, book.blends[at].name, name)
      book.blends[at].name = name
      book.blends[at].supplier = supplier
    }
    :put_ingredient(none, name) => book.ingredients.push(Ingredient { name })
    :put_ingredient(some(at), name) => rename_ingredient(edit book, at, name)
    :put_market(none, name) => book.markets.push(Market { name })
    :put_market(some(at), name) => book.markets[at].name = name
    :put_group(none, name) => book.groups.push(Group { name })
    :put_group(some(at), name) => rename_group(edit book, at, name)
    :put_recipe_line(recipe, at, line) => put(edit book.recipes[recipe].lines, at, line)
    :put_blend_line(blend, at, line) => put(edit book.blends[blend].lines, at, line)
    :put_other_name(ingredient, at, name) => {
      if at is some(row) {
        respell(edit book, book.ingredients[ingredient].other_names[row], name)
      }

      put(edit book.ingredients[ingredient].other_names, at, name)
    }
    :put_rule(market, at, rule) => {
      refusals.check_row(catalog, book.markets[market], at, rule)
      put(edit book.markets[market].rules, at, rule)
    }
    :put_member(group, at, member) => {
      refusals.check_member(catalog, book.groups[group], at, member.name)
      put(edit book.groups[group].members, at, member)
    }
    :remove_record(shelf, at) => remove_record(edit book, shelf, at)
    :remove_row(shelf, record, at) => remove_row(edit book, shelf, record, at)
    :merge(from, into) => merge(edit book, from, into)
  }

  Catalog(book)
}

fn put<T: Owned>(edit items: List<T>, at: Size?, take item: T) {
  if at is some(position) { items[position] = item } else { items.push(item) }
}

spec fn is_respelled(was: Name, now: Name, former: Name, name: Name) -> Bool {
  now.key == if was.key == former.key { name.key } else { was.key }
}

// Keeps every line, row and member pointing at a material whose name is changing.
fn respell(edit book: Book, former: Name, name: Name) {
  claim keeps_rows(old book, book, (was, now) => is_respelled(was, now, former, name))
  claim book.ingredients == old book.ingredients
  claim pairs_up(old book.blends, book.blends, (was, now) => was.name == now.name)

  if former == name { return }
  for edit recipe in book.recipes { respell_recipe(edit recipe, former, name) }
  for edit blend in book.blends { respell_blend(edit blend, former, name) }
  for edit market in book.markets { respell_market(edit market, former, name) }
  for edit group in book.groups { respell_group(edit group, former, name) }
}

fn respell_recipe(edit recipe: Recipe, former: Name, name: Name) {
  claim keeps_doses(old recipe, recipe, (was, now) => is_respelled(was, now, former, name))

  for edit line in recipe.lines {
    if line.name.matches(former) { line.name = name }
  }
}

fn respell_blend(edit blend: Blend, former: Name, name: Name) {
  claim keeps_shares(old blend, blend, (was, now) => is_respelled(was, now, former, name))

  for edit line in blend.lines {
    if line.name.matches(former) { line.name = name }
  }
}

fn respell_market(edit market: Market, former: Name, name: Name) {
  claim keeps_rules(old market, market, (was, now) => is_respelled(was, now, former, name))

  for edit rule in market.rules {
    if rule.name.matches(former) { rule.name = name }
  }
}

fn respell_group(edit group: Group, former: Name, name: Name) {
  claim keeps_members(old group, group, (was, now) => is_respelled(was, now, former, name))

  for edit member in group.members {
    if member.name.matches(former) { member.name = name }
  }
}

// If the new name is one of its other names, the two change places.
fn rename_ingredient(edit book: Book, at: Size, name: Name) {
  former = copy book.ingredients[at].name
  if book.ingredients[at].other_names.find_where(other => other.matches(name)) is some(row) {
    book.ingredients[at].other_names[row] = former
  } else {
    respell(edit book, former, name)
  }

  book.ingredients[at].name = name
}

// A recipe's or a blend's line never means a group, so it keeps its name.
fn rename_group(edit book: Book, at: Size, name: Name) {
  former = replace(edit book.groups[at].name, name)
  for edit market in book.markets { respell_market(edit market, former, name) }
}

// Lines that used a removed material stay, and block their labels until they're identified again.
fn remove_record(edit book: Book, shelf: Shelf, at: Size) {
  match shelf {
    :recipes => _ = book.recipes.remove(at)
    :blends => _ = book.blends.remove(at)
    :ingredients => remove_ingredient(edit book, at)
    :markets => _ = book.markets.remove(at)
    :groups => remove_group(edit book, at)
  }
}

fn remove_group(edit book: Book, at: Size) {
  refusals.check_unused(book, [book.groups[at].name])
  _ = book.groups.remove(at)
}

fn remove_ingredient(edit book: Book, at: Size) {
  refusals.check_unused(book, book.ingredients[at].all_names())
  _ = book.ingredients.remove(at)
}

fn remove_other_name(edit book: Book, ingredient: Size, at: Size) {
  refusals.check_unused(book, [book.ingredients[ingredient].other_names[at]])
  _ = book.ingredients[ingredient].other_names.remove(at)
}

fn remove_row(edit book: Book, shelf: Shelf, record: Size, at: Size) {
  match shelf {
    :recipes => _ = book.recipes[record].lines.remove(at)
    :blends => _ = book.blends[record].lines.remove(at)
    :ingredients => remove_other_name(edit book, record, at)
    :markets => _ = book.markets[record].rules.remove(at)
    :groups => _ = book.groups[record].members.remove(at)
  }
}

fn merge(edit book: Book, from: Size, into: Size) {
  require from != into

  moved = book.ingredients[from].all_names()
  book.ingredients[into].other_names.append(moved)
  _ = book.ingredients.remove(from)
}
