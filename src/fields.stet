// The values that make up a record or a row, as boxes ask for them and tables show them.
import ./changes { Shelf }

pub table Field | title: Str     | hint: Str {
  own_name      | "Name"         | ""
  supplier      | "Supplier"     | "optional"
  kind          | "Kind"         | "leave-on, rinse-off, or blank to check as both"
  material      | "Name"         | "an ingredient or a blend"
  ingredient    | "Ingredient"   | "any of its names"
  subject       | "Ingredient"   | "any of its names, or a group"
  dose          | "Percent"      | "2.5, or qs for what's left of 100"
  share         | "Percent"      | "2.5, 1-5 or <0.1"
  counts_as     | "Counts as %"  | "90.8, or blank for 100"
  limit         | "Max %"        | "0.5, banned, free, or blank if it isn't known"
  label_name    | "Label name"   | "blank to use the ingredient's name"
  only_for      | "Only for"     | "leave-on, rinse-off, or blank for both"
  list_above    | "List above %" | "0.001, or blank for no threshold"
}

// A row's fields, in the order of its box and of its table's columns. The first is its name.
pub fn of_row(shelf: Shelf) -> List<Field> {
  match shelf {
    :recipes => [:material, :dose]
    :blends => [:material, :share]
    :ingredients => [:own_name]
    :markets => [:subject, :limit, :label_name, :only_for, :list_above]
    :groups => [:ingredient, :counts_as]
  }
}
