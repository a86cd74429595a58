// The workbook: all that the specialist has entered.
//
// A line refers to a material by name, as its supplier wrote it. So a workbook may be unfinished: a
// name may be unknown, or a total may be off. That's only refused when a recipe is unpacked.
import json { Json }
import ./kinds { Kind }
import ./markets { Market }
import ./names { Name }
import ./percents { Dose, Points, Share }

pub data Book {
  recipes: List<Recipe> = [],
  blends: List<Blend> = [],
  ingredients: List<Ingredient> = [],
  markets: List<Market> = [],
  groups: List<Group> = [],
}

pub Book is Json { is_saved = true }

pub data Recipe { name: Name, kind: Kind? = none, lines: List<RecipeLine> = [] }
pub data RecipeLine { name: Name, percent: Dose }

pub data Blend { name: Name, supplier: Name? = none, lines: List<BlendLine> = [] }
pub data BlendLine { name: Name, share: Share }

pub data Ingredient { name: Name, other_names: List<Name> = [] }

// Ingredients that a market may limit together. A member may name a substance that isn't an
// ingredient yet.
pub data Group { name: Name, members: List<Member> = [] }
pub data Member { name: Name, counts_as: Dose = 100 }

pub fn Recipe.total(self) -> Points { @lines.sum(line => Points(line.percent)) }

pub fn Recipe.title(self) -> Text { "{@name}{kinds.suffix(@kind)}" }

pub fn Blend.lowest_total(self) -> Points { @lines.sum(line => Points(line.share.low)) }

pub fn Blend.highest_total(self) -> Points { @lines.sum(line => Points(line.share.high)) }

pub type Completeness =
  | complete
  // It reaches 100% only at its tops, so any other batch holds something that the lines don't name.
  | may_lack_a_line
  // It can't come to 100%, so it has a mistake in it, or leaves an ingredient out.
  | impossible

pub fn Blend.completeness(self) -> Completeness {
  (lowest, highest) = (@lowest_total(), @highest_total())
  if not lowest <= 100 <= highest { return :impossible }
  if highest == 100 and lowest < 100 { :may_lack_a_line } else { :complete }
}

pub fn Blend.total_text(self) -> Text {
  (low, high) = (percents.show(@lowest_total()), percents.show(@highest_total()))
  if low == high { low } else { "{low}-{high}" }
}

pub fn Blend.title(self) -> Text {
  if @supplier is some(supplier) { "{@name} ({supplier})" } else { "{@name}" }
}

pub fn Ingredient.all_names(self) -> List<Name> { [@name] + @other_names }

pub spec fn Ingredient.has_key(self, key: Str) -> Bool {
  @name.key == key or any other in @other_names { other.key == key }
}

pub fn Ingredient.is_called(self, name: Name) -> Bool {
  @name.matches(name) or @other_names.any(other => other.matches(name))
}

pub spec fn Book.are_synonyms(self, first: Name, second: Name) -> Bool {
  any ingredient in @ingredients {
    ingredient.has_key(first.key) and ingredient.has_key(second.key)
  }
}
