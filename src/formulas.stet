// A recipe with its blends unpacked, and how much of each ingredient it holds.
part unpacking, targets, mixes, routes

import ./amounts { Amount }
import ./books { Blend, BlendLine, Book, Recipe, RecipeLine }
import ./catalogs { Catalog, Material }
import ./estimates
import ./names { Name }
import ./percents { Dose, Percent, Points, Share }

// One line of a recipe or a blend, which refers to a node of the formula.
pub data Part { node: Size, written_as: Name, share: Share, estimate: Percent }

// A material, or with none the recipe itself. An ingredient has no parts.
pub data Node { title: Text, material: Material? = none, parts: List<Part> = [] }

// Each material is here once, however many blends use it, and the recipe comes last.
pub type Formula { pub readonly nodes: List<Node> } where nodes.size > 0, has_parts_first(nodes)
  claim every at in 0..@nodes.size - 1 { is_used(@nodes, at) }
  claim every at in 0..@nodes.size - 1 {
    @nodes[at].material is some(:blend(_)) or @nodes[at].parts.is_empty()
  }

fn has_parts_first(nodes: [Node]) -> Bool {
  every at in 0..nodes.size { nodes[at].parts.all(part => part.node < at) }
}

// Which point of every range to take.
pub type Point = bottom | estimate | top
pub type End = Point where it is not :estimate

fn Part.percent(self, point: Point) -> Percent {
  match point {
    :bottom => @share.low
    :estimate => @estimate
    :top => @share.high
  }
}

// How much of a node is the target, in units of 10^-places: the sum, over every route down to the
// target, of the percentages on that route multiplied together. A percentage has 11 places as a
// fraction.
spec fn content(nodes: [Node], at: Int, target: Int, point: Point, places: Int) -> Int {
  decreases (max(at, 0), 1)

  if at == target { return pow10(places) }
  if not 0 <= at < nodes.size { return 0 }
  nodes[at].parts.sum(part => brought(nodes, at, part, target, point, places))
}

spec fn brought(
  nodes: [Node],
  holder: Int,
  part: Part,
  target: Int,
  point: Point,
  places: Int,
) -> Int {
  decreases (max(holder, 0), 0)

  if part.node >= holder { return 0 }
  share = match point {
    :top => part.share.high.units
    :estimate => part.estimate.units
    :bottom => part.share.low.units
  }

  share * content(nodes, part.node, target, point, places - 11)
}

// The amount is that content exactly. No route from a node has more steps than its position.
spec fn is_content(amount: Amount, nodes: [Node], at: Int, target: Int, point: Point) -> Bool {
  amount.places <= 11 * at and every places: Int {
    if places >= 11 * at {
      amount.scaled(places) == content(nodes, at, target, point, places)
    }
  }
}

// Returns how much of each node is the target node. Going from the inside out, a blend is added up
// once, though there may be millions of routes to it.
fn Formula.contents(self, target: Size, point: Point) -> List<Amount> {
  claim result.size == @nodes.size
  claim every at in 0..result.size { is_content(result[at], @nodes, at, target, point) }

  var contents = List<Amount>()
  for at in 0..@nodes.size {
    // A node's parts come before it, so their contents are already known to be exact.
    invariant every done in 0..at { is_content(contents[done], @nodes, done, target, point) }

    amount = if at == target { Amount.whole() } else { mixed(@nodes[at].parts, point, contents) }
    prove if at != target { is_content(amount, @nodes, at, target, point) } by {
      mix_is_content(self, amount, contents, target, point)
    }

    contents.push(amount)
  }

  contents
}

// Adds up what a node's parts bring, given the contents of the nodes before it.
inline fn mixed(parts: [Part], point: Point, contents: [Amount]) -> Amount {
  claim is_mix(result, parts, point, contents)

  var sum = Amount.zero()
  for part in parts {
    inner = contents[part.node]
    if not inner.is_zero() { sum = sum.plus(inner.times(part.percent(point))) }
  }

  sum
}

// How much of the finished product one ingredient is, from all of its sources. The estimate only
// orders the label.
pub data Total { node: Size, ingredient: Size, low: Amount, high: Amount, estimate: Amount }

pub spec fn Formula.is_total(self, total: Total) -> Bool {
  total.node < @nodes.size
    and @nodes[total.node].material == :ingredient(total.ingredient)
    and is_content(total.low, @nodes, @nodes.size - 1, total.node, :bottom)
    and is_content(total.high, @nodes, @nodes.size - 1, total.node, :top)
    and is_content(total.estimate, @nodes, @nodes.size - 1, total.node, :estimate)
}

// Each ingredient's node has its total, in the nodes' order.
pub spec fn Formula.are_totals(self, totals: [Total]) -> Bool {
  (every total in totals { @is_total(total) })
    and (every at in 0..@nodes.size {
      if @nodes[at].material is some(:ingredient(_)) {
        any total in totals { total.node == at }
      }
    })
    and every later in 0..totals.size {
      every earlier in 0..later { totals[earlier].node < totals[later].node }
    }
}

pub fn Formula.totals(self) -> List<Total> {
  claim @are_totals(result)

  recipe = @nodes.size - 1
  var totals = List<Total>()
  for at, node in @nodes {
    some(:ingredient(ingredient)) = node.material else continue
    low = @contents(at, :bottom)[recipe]
    high = @contents(at, :top)[recipe]
    estimate = @contents(at, :estimate)[recipe]
    totals.push(Total { node: at, ingredient, low, high, estimate })
  }

  totals
}

// An ingredient's total or a group's, as it's shown and traced.
pub data Tally { targets: List<Target>, low: Amount, high: Amount }

pub fn Total.tally(self) -> Tally {
  Tally { targets: [Target { node: @node }], low: @low, high: @high }
}

pub fn Tally.range_text(self) -> Text {
  claim result.ends_with(@high.show(:up))

  if @low.compare(@high) == 0 { @high.show(:up) } else { "{@low.show(:down)}-{@high.show(:up)}" }
}
