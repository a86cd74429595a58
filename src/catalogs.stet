// A workbook in which no name has two meanings, with an index of what each one means.
import ./books { Book, Group, Ingredient }
import ./names { Name }

// A position in the book's ingredients or blends.
pub type Material = ingredient(Size) | blend(Size)

// Whether the book gives the material a name that has this key.
pub spec fn has_name(book: Book, material: Material, key: Str) -> Bool {
  match material {
    :ingredient(at) => at < book.ingredients.size and book.ingredients[at].has_key(key)
    :blend(at) => at < book.blends.size and book.blends[at].name.key == key
  }
}

pub type Catalog { pub readonly book: Book, materials: Map<Text, Material>, group_keys: Set<Text> }
  // The index has the book's names, and no others.
  claim every key, material in @materials { has_name(@book, material, key) }
  claim every at in 0..@book.ingredients.size { is_indexed(@materials, @book.ingredients[at], at) }
  claim every at in 0..@book.blends.size { @materials.get(@book.blends[at].name.key) == :blend(at) }

spec fn is_indexed(materials: Map<Text, Material>, ingredient: Ingredient, at: Size) -> Bool {
  materials.get(ingredient.name.key) == :ingredient(at)
    and every other in ingredient.other_names { materials.get(other.key) == :ingredient(at) }
}

// A name that would have two meanings.
pub type Clash =
  | material(Name)
  | recipe(Name)
  | market(Name)
  | group(Name)
  | group_as_material(Name)
  | blend_as_member(blend: Name, group: Name)
  | group_as_member(member: Name, group: Name)
  | limit_on_blend(blend: Name, market: Name)

pub Clash is Shown {
  fn text(self) -> Text {
    match self {
      :material(name) => "{name} is already the name of an ingredient or a blend."
      :recipe(name) => "There's already a recipe called {name}."
      :market(name) => "There's already a market called {name}."
      :group(name) => "There's already a group called {name}."
      :group_as_material(name) => "{name} can't be both a group and an ingredient or a blend."
      :blend_as_member(blend, group) =>
        "{blend} can't be both a blend and a member of {group}. Members are ingredients."
      :group_as_member(member, group) =>
        "{member} can't be both a group and a member of {group}. Members are ingredients."
      :limit_on_blend(blend, market) =>
        "{blend} can't be both a blend and a row for {market}. Limits are for ingredients."
    }
  }
}

pub fn Catalog.new(take book: Book) -> Catalog {
  claim if succeeds { result.book == book }

  var materials = Map<Text, Material>()
  for at, ingredient in book.ingredients {
    invariant every key, material in materials { has_name(book, material, key) }
    invariant every done in 0..at { is_indexed(materials, book.ingredients[done], done) }

    define(edit materials, ingredient.name, :ingredient(at))
    for row, name in ingredient.other_names {
      invariant every key, material in materials { has_name(book, material, key) }
      invariant every done in 0..at { is_indexed(materials, book.ingredients[done], done) }
      invariant materials.get(ingredient.name.key) == :ingredient(at)
      invariant every done in ingredient.other_names[..row] {
        materials.get(done.key) == :ingredient(at)
      }

      define(edit materials, name, :ingredient(at))
    }
  }

  for at, blend in book.blends { define(edit materials, blend.name, :blend(at)) }

  if repeated(book.recipes.map(recipe => recipe.name)) is some(name) { fail Clash.recipe(name) }
  if repeated(book.markets.map(market => market.name)) is some(name) { fail Clash.market(name) }

  // Such a row would look like a limit, and never be checked.
  for market in book.markets {
    for rule in market.rules {
      if materials.get(rule.name.key) is some(:blend(_)) {
        fail Clash.limit_on_blend(rule.name, market.name)
      }
    }
  }

  group_keys = index_groups(book.groups, materials)
  Catalog { book, materials, group_keys }
}

// Returns the keys of the groups' names. A member that names a blend or a group is refused, since
// it would never be counted.
fn index_groups(groups: [Group], materials: Map<Text, Material>) -> Set<Text> {
  var keys = Set<Text>()
  for group in groups {
    if materials.has(group.name.key) { fail Clash.group_as_material(group.name) }
    if not keys.add(group.name.key) { fail Clash.group(group.name) }
  }

  for group in groups {
    for member in group.members {
      if keys.has(member.name.key) { fail Clash.group_as_member(member.name, group.name) }
      if materials.get(member.name.key) is some(:blend(_)) {
        fail Clash.blend_as_member(member.name, group.name)
      }
    }
  }

  keys
}

pub fn Catalog.is_group(self, name: Name) -> Bool { @group_keys.has(name.key) }

pub fn Catalog.is_unknown(self, name: Name) -> Bool { @find(name) is none and not @is_group(name) }

pub fn Catalog.find(self, name: Name) -> Material? {
  // It finds the material that has this name, and so no second material has it.
  claim every material: Material { (result == material) == has_name(@book, material, name.key) }

  @materials.get(name.key)
}

// Returns this name and any others that mean the same.
pub fn Catalog.all_names(self, name: Name) -> List<Name> {
  if @find(name) is some(:ingredient(at)) { @book.ingredients[at].all_names() } else { [name] }
}

pub fn Catalog.are_same(self, first: Name, second: Name) -> Bool {
  first.matches(second) or (@find(first) is some(material) and @find(second) == material)
}

// Returns the first two of these names that mean one material.
pub fn Catalog.synonyms_in(self, list: [Name]) -> (Name, Name)? {
  claim (result is none) == every later in 0..list.size {
    every earlier in 0..later {
      @find(list[later]) is none or @find(list[earlier]) != @find(list[later])
    }
  }

  var seen = Map<Material, Name>()
  for at, name in list {
    invariant every material: Material {
      seen.has(material) == any done in 0..at { @find(list[done]) == material }
    }

    material = @find(name) else continue
    if seen.get(material) is some(first) { return (first, name) }
    seen[material] = name
  }

  none
}

fn define(edit materials: Map<Text, Material>, name: Name, material: Material) {
  if materials.has(name.key) { fail Clash.material(name) }
  materials[name.key] = material
}

// Returns the first name that matches an earlier one.
pub fn repeated(list: [Name]) -> Name? {
  claim (result is none) == every later in 0..list.size {
    every earlier in 0..later { list[earlier].key != list[later].key }
  }

  var seen = Set<Text>()
  for name in list {
    if not seen.add(name.key) { return name }
  }

  none
}
