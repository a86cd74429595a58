// The fields that each entry asks for, and the change that they stand for once they're filled in.
import unicode
import ./books { BlendLine, Book, Member, Recipe, RecipeLine }
import ./catalogs { Catalog }
import ./changes { Change, Shelf }
import ./fields { Field }
import ./kinds { Kind }
import ./markets { Limit, Rule, Threshold }
import ./names { Name }
import ./percents { Dose, Points, Share }
import ./shelves

// A position of none means a new one.
pub type Purpose =
  | record(shelf: Shelf, at: Size?)
  | row(shelf: Shelf, record: Size, at: Size?)
  | other_name(Name)
  | merge(from: Size)

pub data Input { field: Field, value: Text }

pub data Form { purpose: Purpose, title: Text, inputs: List<Input>, error: Text = "" }

// What was typed in a field can't be used.
pub data Mistake { field: Field, message: Text }

fn fields_of(purpose: Purpose) -> List<Field> {
  match purpose {
    :record(:recipes, _) => [:own_name, :kind]
    :record(:blends, _) => [:own_name, :supplier]
    :record(_, _) => [:own_name]
    :row(shelf, _, _) => fields.of_row(shelf)
    :other_name(_) | :merge(_) => [:ingredient]
  }
}

// Returns the form's title, and the values that its first fields start with.
fn opening(book: Book, purpose: Purpose) -> (Text, List<Text>) {
  match purpose {
    :other_name(name) => ("{name} is another name for", [])
    :merge(from) => ("{book.ingredients[from].name} is the same ingredient as", [])
    :record(shelf, none) => ("New {shelf.noun}", [])
    :record(:recipes, some(at)) => {
      ("Edit the recipe", [book.recipes[at].name.written, book.recipes[at].kind?.word else ""])
    }
    :record(:blends, some(at)) => {
      ("Edit the blend", [book.blends[at].name.written, book.blends[at].supplier?.written else ""])
    }
    :record(shelf, some(at)) =>
      ("Rename the {shelf.noun}", [shelves.record_name(book, shelf, at).written])
    :row(shelf, record, none) =>
      ("New {shelf.row_noun} for {shelves.record_name(book, shelf, record)}", [])
    :row(shelf, record, some(at)) => {
      values = fields_of(purpose).map(field => shelves.row_value(book, shelf, record, at, field))
      ("Edit the {shelf.row_noun}", values)
    }
  }
}

pub fn Form.new(book: Book, take purpose: Purpose) -> Form {
  (title, values) = opening(book, purpose)
  var inputs = List<Input>()
  for at, field in fields_of(purpose) {
    inputs.push(Input { field, value: values.get(at) else "" })
  }

  Form { purpose, title, inputs }
}

pub fn Form.change(self, catalog: Catalog) -> Change {
  name = @name_in(@inputs[0].field)
  match @purpose {
    :other_name(other) => :put_other_name(known_ingredient(catalog, name), none, other)
    :merge(from) => {
      into = known_ingredient(catalog, name)
      if into == from {
        fail Mistake { field: :ingredient, message: "That's this same ingredient." }
      }

      :merge(from, into)
    }
    :record(:recipes, at) => :put_recipe(at, name, @kind_in(:kind))
    :record(:blends, at) => :put_blend(at, name, @optional_name_in(:supplier))
    :record(:ingredients, at) => :put_ingredient(at, name)
    :record(:markets, at) => :put_market(at, name)
    :record(:groups, at) => :put_group(at, name)
    :row(:recipes, record, at) => {
      :put_recipe_line(record, at, RecipeLine {
        name,
        percent: @dose(catalog.book.recipes[record], at),
      })
    }
    :row(:blends, record, at) => :put_blend_line(record, at, BlendLine { name, share: @share() })
    :row(:ingredients, record, at) => :put_other_name(record, at, name)
    :row(:markets, record, at) => {
      :put_rule(record, at, Rule {
        name,
        limit: @limit(),
        label_name: @optional_name_in(:label_name),
        only_for: @kind_in(:only_for),
        list_above: @threshold(),
      })
    }
    :row(:groups, record, at) => :put_member(record, at, Member { name, counts_as: @counts_as() })
  }
}

fn known_ingredient(catalog: Catalog, name: Name) -> Size {
  some(:ingredient(at)) = catalog.find(name)
    else fail Mistake { field: :ingredient, message: "No ingredient is called {name}." }
  at
}

// Returns the known names that have the typed text in them, the closest first.
pub fn Input.suggestions(self, book: Book) -> List<Name> {
  key = names.key_of(@value)
  var found = List<Name>()
  if key.is_empty() or @field is not (:material | :ingredient | :subject) { return found }

  for ingredient in book.ingredients {
    if ingredient.name.key.contains(key) { found.push(ingredient.name) }
    for other in ingredient.other_names {
      if other.key.contains(key) { found.push(other) }
    }
  }

  for blend in book.blends {
    if @field is :material and blend.name.key.contains(key) { found.push(blend.name) }
  }

  for group in book.groups {
    if @field is :subject and group.name.key.contains(key) { found.push(group.name) }
  }

  found.sort_by(name => (not name.key.starts_with(key), name.key.size))
  found
}

fn Form.typed(self, field: Field) -> Str {
  input = @inputs.first_where(each => each.field == field) else panic("the form has no such field")
  unicode.trim(input.value)
}

fn Form.name_in(self, field: Field) -> Name {
  Name.read(@typed(field))
    else fail Mistake { field, message: "Type a name, with no control characters." }
}

fn Form.optional_name_in(self, field: Field) -> Name? {
  if @typed(field).is_empty() { none } else { @name_in(field) }
}

fn Form.kind_in(self, field: Field) -> Kind? {
  if @typed(field).is_empty() { return none }
  kind = Kind.read(@typed(field))
    else fail Mistake { field, message: "Type leave-on or rinse-off, or leave it blank." }
  kind
}

// "qs" is the trade's word for as much as makes 100%. It's worked out once, as it's entered.
fn Form.dose(self, recipe: Recipe, replacing: Size?) -> Dose {
  if names.key_of(@typed(:dose)) is "qs" | "q.s." {
    replaced: Points = if replacing is some(at) { recipe.lines[at].percent } else { 0 }
    return Dose.of(100 - recipe.total() + replaced)
      else fail Mistake { field: :dose, message: "The other lines already make 100% or more." }
  }

  if percents.read_percent(@typed(:dose)) is some(percent) and percent > 0 { return Dose(percent) }
  fail Mistake {
    field: :dose,
    message: "A recipe takes one exact percentage, above 0 and up to 100, with up to 9 places.",
  }
}

fn Form.share(self) -> Share {
  Share.read(@typed(:share)) else fail Mistake {
    field: :share,
    message: "Type a percentage above 0 and up to 100, with up to 9 places, or a range such as 1-5 or <0.1.",
  }
}

fn Form.counts_as(self) -> Dose {
  if @typed(:counts_as).is_empty() { return 100 }
  if percents.read_percent(@typed(:counts_as)) is some(percent) and percent > 0 {
    return Dose(percent)
  }

  fail Mistake {
    field: :counts_as,
    message: "Type a percentage above 0 and up to 100, with up to 9 places, or leave it blank.",
  }
}

fn Form.limit(self) -> Limit? {
  if @typed(:limit).is_empty() { return none }
  limit = Limit.read(@typed(:limit)) else fail Mistake {
    field: :limit,
    message: "Type a percentage up to 100, banned or free, or leave it blank.",
  }

  limit
}

fn Form.threshold(self) -> Threshold? {
  if @typed(:list_above).is_empty() { return none }
  if percents.read_percent(@typed(:list_above)) is some(percent)
      and Threshold.of(percent) is some(threshold) {
    return threshold
  }

  fail Mistake {
    field: :list_above,
    message: "Type a percentage above 0 and up to 1, with up to 9 places, or leave it blank.",
  }
}
