// From a recipe's lines and its blends' breakdowns to a formula.
part of formulas

// Why a recipe can't be unpacked.
pub type Problem =
  | wrong_total(Points)
  | unknown_name(name: Name, holder: Name)
  | group_name(name: Name, holder: Name)
  | may_lack_a_line(Blend)
  | impossible_breakdown(Blend)
  | cycle(List<Name>)

pub Problem is Shown {
  fn text(self) -> Text {
    match self {
      :wrong_total(total) =>
        "The recipe totals {percents.show(total)}%, and must total exactly 100%."
      :unknown_name(name, holder) => "{name}, in {holder}, isn't a known ingredient or blend."
      :group_name(name, holder) =>
        "{name}, in {holder}, is a group. A line needs an ingredient or a blend."
      :may_lack_a_line(blend) =>
        "The breakdown of {blend.name} totals {blend.total_text()}%, so a line may be missing. "
          + "If not, type exact figures."
      :impossible_breakdown(blend) =>
        "The breakdown of {blend.name} totals {blend.total_text()}%, so it can't be 100%."
      :cycle(path) => "A blend contains itself: {path.map(name => name.written).join(" > ")}."
    }
  }
}

// The part refers to the node of the material that has its name.
spec fn is_resolved(part: Part, nodes: [Node], book: Book) -> Bool {
  part.node < nodes.size
    and nodes[part.node].material is some(material)
    and catalogs.has_name(book, material, part.written_as.key)
}

spec fn is_line(part: Part, name: Name, low: Percent, high: Percent) -> Bool {
  part.written_as == name
    and part.share.low == low
    and part.share.high == high
    and low <= part.estimate <= high
}

// The breakdown can come to 100%. Unless its bottoms do, it can without every line at its top.
spec fn looks_whole(blend: Blend) -> Bool {
  bottoms = blend.lines.sum(line => line.share.low.units)
  tops = blend.lines.sum(line => line.share.high.units)
  bottoms <= 100_000_000_000 <= tops and (bottoms == 100_000_000_000 or tops > 100_000_000_000)
}

// A blend's node has a part for each line of its breakdown, which looks whole, and their estimates
// are a batch of it.
spec fn has_its_lines(node: Node, book: Book) -> Bool {
  some(:blend(at)) = node.material else return node.material is not none and node.parts.is_empty()
  at < book.blends.size
    and looks_whole(book.blends[at])
    and node.parts.size == book.blends[at].lines.size
    and estimates.is_batch(node.parts.map(part => part.estimate), book.blends[at])
    and every row, line in book.blends[at].lines {
      is_line(node.parts[row], line.name, line.share.low, line.share.high)
    }
}

spec fn are_unpacked(nodes: [Node], book: Book) -> Bool {
  every node in nodes {
    has_its_lines(node, book) and every part in node.parts { is_resolved(part, nodes, book) }
  }
}

spec fn refers_to(parts: [Part], at: Int) -> Bool {
  any part in parts { part.node == at }
}

spec fn is_used(nodes: [Node], at: Int) -> Bool {
  any holder in nodes { refers_to(holder.parts, at) }
}

// The formula has the recipe's lines and its blends' lines, each with its own share and its own
// material. No material has two nodes, and there's no node that nothing uses.
pub spec fn Formula.is_unpacking_of(self, book: Book, recipe: Recipe) -> Bool {
  last = @nodes.size - 1
  @nodes[last].material is none
    and @nodes[last].parts.size == recipe.lines.size
    and (every row, line in recipe.lines {
      is_line(@nodes[last].parts[row], line.name, line.percent, line.percent)
    })
    and (every at in 0..last { has_its_lines(@nodes[at], book) and is_used(@nodes, at) })
    and (every node in @nodes {
      every part in node.parts { is_resolved(part, @nodes, book) }
    })
    and every later in 0..last {
      every earlier in 0..later { @nodes[earlier].material != @nodes[later].material }
    }
}

// `open` has the blends that are being unpacked, from the outside in.
type Unpacking {
  nodes: List<Node> = [],
  placed: Map<Material, Size> = Map(),
  open: List<Name> = [],
}
  claim every material, at in @placed { at < @nodes.size and @nodes[at].material == material }
  claim every at, node in @nodes {
    node.material is some(material) and @placed.get(material) == at
  }

// A blend gets no node while it's open, which is why it can't end up with two.
spec fn is_closed(node: Node, open: [Name], book: Book) -> Bool {
  if node.material is some(:blend(at)) {
    at < book.blends.size and not open.has(book.blends[at].name)
  }
}

pub fn unpack(catalog: Catalog, recipe: Recipe) -> Formula {
  claim if succeeds {
    recipe.lines.sum(line => line.percent.units) == 100_000_000_000
  }

  claim if succeeds { result.is_unpacking_of(catalog.book, recipe) }

  if recipe.total() != 100 { fail Problem.wrong_total(recipe.total()) }

  var unpacking = Unpacking {}, parts = List<Part>()
  for row, line in recipe.lines {
    invariant parts.size == row and are_unpacked(unpacking.nodes, catalog.book)
    invariant every part in parts { is_resolved(part, unpacking.nodes, catalog.book) }
    invariant every at, done in recipe.lines[..row] {
      is_line(parts[at], done.name, done.percent, done.percent)
    }

    invariant every at in 0..unpacking.nodes.size {
      refers_to(parts, at) or is_used(unpacking.nodes, at)
    }

    node = unpacking.place(catalog, line.name, recipe.name)
    share = Share { low: line.percent, high: line.percent }
    parts.push(Part { node, written_as: line.name, share, estimate: line.percent })
  }

  Formula { nodes: unpacking.nodes + [Node { title: recipe.name.written, parts }] }
}

// Returns the node of the material that has this name, and adds it if it's new.
fn Unpacking.place(edit self, catalog: Catalog, name: Name, holder: Name) -> Size {
  proved require are_unpacked(@nodes, catalog.book)
  claim if succeeds { are_unpacked(@nodes, catalog.book) }
  claim if succeeds { (old @nodes).is_prefix_of(@nodes) and @open == old @open }
  claim if succeeds {
    result < @nodes.size
      and @nodes[result].material is some(found)
      and catalogs.has_name(catalog.book, found, name.key)
  }

  claim if succeeds {
    every at in old @nodes.size..@nodes.size { is_closed(@nodes[at], @open, catalog.book) }
  }

  claim if succeeds {
    every at in old @nodes.size..@nodes.size { at == result or is_used(@nodes, at) }
  }

  material = catalog.find(name) else {
    if catalog.is_group(name) { fail Problem.group_name(name, holder) }
    fail Problem.unknown_name(name, holder)
  }

  if @placed.get(material) is some(known) { return known }

  node = match material {
    :ingredient(at) => Node { title: catalog.book.ingredients[at].name.written, material }
    :blend(at) => {
      blend = catalog.book.blends[at]
      Node { title: blend.title(), material, parts: @unpack_blend(catalog, blend) }
    }
  }

  @placed[material] = @nodes.size
  @nodes.push(node)
  @nodes.size - 1
}

fn Unpacking.unpack_blend(edit self, catalog: Catalog, blend: Blend) -> List<Part> {
  proved require are_unpacked(@nodes, catalog.book)
  claim if succeeds { looks_whole(blend) and not @open.has(blend.name) }
  claim if succeeds { are_unpacked(@nodes, catalog.book) }
  claim if succeeds { (old @nodes).is_prefix_of(@nodes) and @open == old @open }
  claim if succeeds {
    every part in result { is_resolved(part, @nodes, catalog.book) }
  }

  claim if succeeds { estimates.is_batch(result.map(part => part.estimate), blend) }
  claim if succeeds {
    result.size == blend.lines.size and every row, line in blend.lines {
      is_line(result[row], line.name, line.share.low, line.share.high)
    }
  }

  claim if succeeds {
    every at in old @nodes.size..@nodes.size {
      is_closed(@nodes[at], @open + [blend.name], catalog.book)
    }
  }

  claim if succeeds {
    every at in old @nodes.size..@nodes.size { refers_to(result, at) or is_used(@nodes, at) }
  }

  if @open.find(blend.name) is some(start) { fail Problem.cycle(@open[start..] + [blend.name]) }
  match blend.completeness() {
    :complete => {}
    :may_lack_a_line => fail Problem.may_lack_a_line(blend)
    :impossible => fail Problem.impossible_breakdown(blend)
  }

  figures = estimates.of(blend)
  @open.push(blend.name)
  var parts = List<Part>()
  for row, line in blend.lines {
    invariant (old @nodes).is_prefix_of(@nodes) and @open == old @open + [blend.name]

    node = @place(catalog, line.name, blend.name)
    parts.push(Part { node, written_as: line.name, share: line.share, estimate: figures[row] })
  }

  _ = @open.pop()
  parts
}
