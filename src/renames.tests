// Renames and merges on random workbooks, and what each does to every total and every limit.
import random { Rng }
import ./amounts { Amount }
import ./books { Book }
import ./catalogs { Catalog }
import ./changes { Change }
import ./fixtures { catalog_of, named }
import ./formulas
import ./names { Name }
import ./random_books { random_book }
import ./markets

// All that decides an ingredient's place and verdict: both ends of its total in each recipe, and
// whether each market's row and each group's member means it.
data Profile { ends: List<Amount> = [], rows: List<Bool> }

fn Profile.merged_with(self, other: Profile) -> Profile {
  Profile {
    ends: List.filled_by(@ends.size, at => @ends[at].plus(other.ends[at])),
    rows: List.filled_by(@rows.size, at => @rows[at] or other.rows[at]),
  }
}

fn rules_of(book: Book) -> List<markets.Rule> { book.markets.flat_map(market => market.rules) }

// The names of the markets' rows, and then of the groups' members.
fn row_names(book: Book) -> List<Name> {
  rules_of(book).map(rule => rule.name)
    + book.groups.flat_map(group => group.members.map(member => member.name))
}

fn profiles_of(catalog: Catalog) -> List<Profile> {
  var profiles = catalog.book.ingredients.map(ingredient => {
    Profile { rows: row_names(catalog.book).map(name => ingredient.is_called(name)) }
  })

  for recipe in catalog.book.recipes {
    totals = formulas.unpack(catalog, recipe).totals()
    for at in 0..profiles.size {
      total = totals.first_where(each => each.ingredient == at)
      profiles[at].ends.append([total?.low else Amount.zero(), total?.high else Amount.zero()])
    }
  }

  profiles
}

fn names_in(book: Book) -> List<Name> {
  book.ingredients.flat_map(each => each.all_names()) + book.blends.map(blend => blend.name)
}

// A new name, one that only rows and members have, or one that's in use, perhaps in other case.
fn random_name(edit rng: Rng, book: Book) -> Name {
  in_use = rng.choice(names_in(book)) else panic("the workbook has materials")
  match rng.below(6) {
    0 => named("Mercury")
    1 => in_use
    2 => named(in_use.written.upper_ascii())
    else => named("New {rng.below(20)}")
  }
}

// `own_names` are the names in use that the material may take.
data Rename { change: Change, own_names: List<Name>, ingredient: Size? = none }

fn random_rename(edit rng: Rng, book: Book, name: Name) -> Rename {
  (at, blend) = (rng.below(book.ingredients.size), rng.below(book.blends.size))
  all_names = book.ingredients[at].all_names()
  row = rng.below(all_names.size - 1)
  match rng.below(3) {
    0 => Rename { change: :put_ingredient(at, name), own_names: all_names, ingredient: at }
    1 => Rename {
      change: :put_other_name(at, row, name),
      own_names: [all_names[row + 1]],
      ingredient: at,
    }
    else => Rename { change: :put_blend(blend, name, none), own_names: [book.blends[blend].name] }
  }
}

fn rename_one(edit catalog: Catalog, edit expected: List<Profile>, edit rng: Rng) {
  name = random_name(edit rng, catalog.book)
  rename = random_rename(edit rng, catalog.book, name)
  rows = row_names(catalog.book).map(each => each.matches(name))
  if names_in(catalog.book).any(each => each.matches(name) and not rename.own_names.has(each)) {
    expect changes.apply(catalog, rename.change) fails :material(_)
  } else if rename.ingredient is none
      and rules_of(catalog.book).any(rule => rule.name.matches(name)) {
    expect changes.apply(catalog, rename.change) fails :limit_on_blend(_, _)
  } else if rename.ingredient is none and rows.has(true) {
    expect changes.apply(catalog, rename.change) fails :blend_as_member(_, _)
  } else {
    catalog = changes.apply(catalog, rename.change)
    expect names_in(catalog.book).has(name)

    // Rows that were waiting for an ingredient of that name now apply as well.
    at = rename.ingredient else return
    for row, has_name in rows {
      if has_name { expected[at].rows[row] = true }
    }
  }
}

fn merge_two(edit catalog: Catalog, edit expected: List<Profile>, edit rng: Rng) {
  from = rng.below(expected.size)
  into = (from + 1 + rng.below(expected.size - 1)) % expected.size
  catalog = changes.apply(catalog, :merge(from, into))
  expected[into] = expected[into].merged_with(expected[from])
  _ = expected.remove(from)
}

test "a rename keeps every total and limit, and a merge joins just two ingredients'" (seed: u64) {
  var rng = random.new(seed)
  book = random_book(edit rng)
  var catalog = catalog_of(book), expected = profiles_of(catalog)
  for _ in 0..12 {
    if expected.size > 1 and rng.below(5) == 0 {
      merge_two(edit catalog, edit expected, edit rng)
    } else {
      rename_one(edit catalog, edit expected, edit rng)
    }

    expect rules_of(catalog.book)
        .map(rule => (rule.limit, rule.label_name, rule.only_for, rule.list_above))
      == rules_of(book).map(rule => (rule.limit, rule.label_name, rule.only_for, rule.list_above))
    expect catalog.book.ingredients.size == expected.size
    for at, profile in profiles_of(catalog) {
      expect profile.rows == expected[at].rows
      for end, amount in profile.ends { expect amount.compare(expected[at].ends[end]) == 0 }
    }
  }
}
