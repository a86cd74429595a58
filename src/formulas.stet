// A recipe with its blends unpacked, and how much of each ingredient it holds.
import ./amounts { Amount }
import ./books { Blend, Recipe }
import ./catalogs { Catalog, Material }
import ./names { Name }
import ./percents { Percent, Points, Share }

// One line of a recipe or a blend, which refers to a node of the formula.
pub data Part { node: Size, written_as: Name, share: Share }

// A material or the recipe itself. `ingredient` is a position in the book, and has no parts.
pub data Node { title: Text, ingredient: Size? = none, parts: List<Part> = [] }

// Each material is here once, however many blends use it, and the recipe comes last.
pub type Formula { pub readonly nodes: List<Node> } where nodes.size > 0, has_parts_first(nodes)

fn has_parts_first(nodes: [Node]) -> Bool {
  every at in 0..nodes.size { nodes[at].parts.all(part => part.node < at) }
}

// Why a recipe can't be unpacked.
pub type Problem =
  | wrong_total(Points)
  | unknown_name(name: Name, holder: Name)
  | incomplete_blend(Blend)
  | cycle(List<Name>)

pub Problem is Shown {
  fn text(self) -> Text {
    match self {
      :wrong_total(total) =>
        "The recipe totals {percents.show(total)}%, and must total exactly 100%."
      :unknown_name(name, holder) => "{name}, in {holder}, isn't a known ingredient or blend."
      :incomplete_blend(blend) =>
        "The breakdown of {blend.name} totals {blend.total_text()}%, so it can't be 100%."
      :cycle(path) => "A blend contains itself: {path.map(name => name.written).join(" > ")}."
    }
  }
}

// `open` has the blends that are being unpacked, from the outside in.
type Unpacking {
  nodes: List<Node> = [],
  placed: Map<Material, Size> = Map(),
  open: List<Name> = [],
}

pub fn unpack(catalog: Catalog, recipe: Recipe) -> Formula {
  claim if succeeds {
    recipe.lines.sum(line => line.percent.units) == 100_000_000_000
  }

  if recipe.total() != 100 { fail Problem.wrong_total(recipe.total()) }

  var unpacking = Unpacking {}, parts = List<Part>()
  for line in recipe.lines {
    node = unpacking.place(catalog, line.name, recipe.name)
    share = Share { low: line.percent, high: line.percent }
    parts.push(Part { node, written_as: line.name, share })
  }

  unpacking.nodes.push(Node { title: recipe.name.written, parts })
  Formula { nodes: unpacking.nodes }
}

// Returns the node of the material that has this name, and adds it if it's new.
fn Unpacking.place(edit self, catalog: Catalog, name: Name, holder: Name) -> Size {
  material = catalog.find(name) else fail Problem.unknown_name(name, holder)
  if @placed.get(material) is some(known) { return known }

  node = match material {
    :ingredient(at) => Node { title: catalog.book.ingredients[at].name.written, ingredient: at }
    :blend(at) => @unpack_blend(catalog, catalog.book.blends[at])
  }

  @placed[material] = @nodes.size
  @nodes.push(node)
  @nodes.size - 1
}

fn Unpacking.unpack_blend(edit self, catalog: Catalog, blend: Blend) -> Node {
  if @open.find(blend.name) is some(start) { fail Problem.cycle(@open[start..] + [blend.name]) }
  if not blend.is_complete() { fail Problem.incomplete_blend(blend) }

  @open.push(blend.name)
  var parts = List<Part>()
  for line in blend.lines {
    node = @place(catalog, line.name, blend.name)
    parts.push(Part { node, written_as: line.name, share: line.share })
  }

  _ = @open.pop()
  Node { title: blend.title(), parts }
}

// Which end of every range to take.
pub type End = bottom | top

fn Part.percent(self, end: End) -> Percent {
  if end is :top { @share.high } else { @share.low }
}

// How much of a node is the target, in units of 10^-places: the sum, over every route down to the
// target, of the percentages on that route multiplied together. A percentage has 11 places as a
// fraction.
spec fn content(nodes: [Node], at: Int, target: Int, end: End, places: Int) -> Int {
  decreases (max(at, 0), 1)

  if at == target { return pow10(places) }
  if not 0 <= at < nodes.size { return 0 }
  nodes[at].parts.sum(part => brought(nodes, at, part, target, end, places))
}

spec fn brought(nodes: [Node], holder: Int, part: Part, target: Int, end: End, places: Int) -> Int {
  decreases (max(holder, 0), 0)

  if part.node >= holder { return 0 }
  share = match end {
    :top => part.share.high.units
    :bottom => part.share.low.units
  }

  share * content(nodes, part.node, target, end, places - 11)
}

// The amount is that content exactly. No route from a node has more steps than its position.
spec fn is_content(amount: Amount, nodes: [Node], at: Int, target: Int, end: End) -> Bool {
  amount.places <= 11 * at and every places: Int {
    if places >= 11 * at {
      amount.scaled(places) == content(nodes, at, target, end, places)
    }
  }
}

// Returns how much of each node is the target node. Going from the inside out, a blend is added up
// once, though there may be millions of routes to it.
pub fn Formula.contents(self, target: Size, end: End) -> List<Amount> {
  claim result.size == @nodes.size
  claim every at in 0..result.size { is_content(result[at], @nodes, at, target, end) }

  var contents = List<Amount>()
  for at in 0..@nodes.size {
    // A node's parts come before it, so their contents are already known to be exact.
    invariant every done in 0..at { is_content(contents[done], @nodes, done, target, end) }

    contents.push(if at == target { Amount.whole() } else { @mixed(at, target, end, contents) })
  }

  contents
}

// Adds up what a node's parts bring, given the contents of the nodes before it.
fn Formula.mixed(self, at: Size, target: Size, end: End, contents: [Amount]) -> Amount {
  proved require at < @nodes.size and at != target and contents.size == at
  proved require every done in 0..at { is_content(contents[done], @nodes, done, target, end) }
  claim is_content(result, @nodes, at, target, end)

  parts = @nodes[at].parts
  var sum = Amount.zero()
  for done, part in parts {
    invariant sum.places <= 11 * at
    invariant every places: Int {
      if places >= 11 * at {
        sum.scaled(places)
          == parts[..done].sum(each => brought(@nodes, at, each, target, end, places))
      }
    }

    inner = contents[part.node]
    if not inner.is_zero() { sum = sum.plus(inner.times(part.percent(end))) }
  }

  sum
}

// How much of the finished product one ingredient is, from all of its sources.
pub data Total { node: Size, ingredient: Size, low: Amount, high: Amount }

pub spec fn Formula.is_total(self, total: Total) -> Bool {
  total.node < @nodes.size
    and @nodes[total.node].ingredient == total.ingredient
    and is_content(total.low, @nodes, @nodes.size - 1, total.node, :bottom)
    and is_content(total.high, @nodes, @nodes.size - 1, total.node, :top)
}

pub fn Formula.totals(self) -> List<Total> {
  claim every total in result { @is_total(total) }
  claim every at in 0..@nodes.size {
    if @nodes[at].ingredient is not none {
      any total in result { total.node == at }
    }
  }

  recipe = @nodes.size - 1
  var totals = List<Total>()
  for at, node in @nodes {
    ingredient = node.ingredient else continue
    low = @contents(at, :bottom)[recipe]
    high = @contents(at, :top)[recipe]
    totals.push(Total { node: at, ingredient, low, high })
  }

  totals
}

pub fn Total.range_text(self) -> Text {
  if @low.compare(@high) == 0 { @high.show(:up) } else { "{@low.show(:down)}-{@high.show(:up)}" }
}
