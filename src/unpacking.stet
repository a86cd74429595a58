// From a recipe's lines and its blends' breakdowns to a formula.
part of formulas

// Why a recipe can't be unpacked.
pub type Problem =
  | wrong_total(Points)
  | unknown_name(name: Name, holder: Name)
  | incomplete_blend(Blend)
  | cycle(List<Name>)

pub Problem is Shown {
  fn text(self) -> Text {
    match self {
      :wrong_total(total) =>
        "The recipe totals {percents.show(total)}%, and must total exactly 100%."
      :unknown_name(name, holder) => "{name}, in {holder}, isn't a known ingredient or blend."
      :incomplete_blend(blend) =>
        "The breakdown of {blend.name} totals {blend.total_text()}%, so it can't be 100%."
      :cycle(path) => "A blend contains itself: {path.map(name => name.written).join(" > ")}."
    }
  }
}

// `open` has the blends that are being unpacked, from the outside in.
type Unpacking {
  nodes: List<Node> = [],
  placed: Map<Material, Size> = Map(),
  open: List<Name> = [],
}

pub fn unpack(catalog: Catalog, recipe: Recipe) -> Formula {
  claim if succeeds {
    recipe.lines.sum(line => line.percent.units) == 100_000_000_000
  }

  if recipe.total() != 100 { fail Problem.wrong_total(recipe.total()) }

  var unpacking = Unpacking {}, parts = List<Part>()
  for line in recipe.lines {
    node = unpacking.place(catalog, line.name, recipe.name)
    share = Share { low: line.percent, high: line.percent }
    parts.push(Part { node, written_as: line.name, share })
  }

  unpacking.nodes.push(Node { title: recipe.name.written, parts })
  Formula { nodes: unpacking.nodes }
}

// Returns the node of the material that has this name, and adds it if it's new.
fn Unpacking.place(edit self, catalog: Catalog, name: Name, holder: Name) -> Size {
  material = catalog.find(name) else fail Problem.unknown_name(name, holder)
  if @placed.get(material) is some(known) { return known }

  node = match material {
    :ingredient(at) => Node { title: catalog.book.ingredients[at].name.written, material }
    :blend(at) => {
      blend = catalog.book.blends[at]
      Node { title: blend.title(), material, parts: @unpack_blend(catalog, blend) }
    }
  }

  @placed[material] = @nodes.size
  @nodes.push(node)
  @nodes.size - 1
}

fn Unpacking.unpack_blend(edit self, catalog: Catalog, blend: Blend) -> List<Part> {
  if @open.find(blend.name) is some(start) { fail Problem.cycle(@open[start..] + [blend.name]) }
  if not blend.is_complete() { fail Problem.incomplete_blend(blend) }

  @open.push(blend.name)
  var parts = List<Part>()
  for line in blend.lines {
    node = @place(catalog, line.name, blend.name)
    parts.push(Part { node, written_as: line.name, share: line.share })
  }

  _ = @open.pop()
  parts
}
