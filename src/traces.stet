// Where in a recipe an ingredient, or a group of them, comes from.
part trace_terms

import ./amounts { Amount }
import ./formulas { Formula, Node, Part, Target, holds_any }

// A line that brings a target in. Those of depth 0 are the recipe's, and each is followed by
// the lines of its blend that are responsible.
pub data Source {
  depth: Size,
  part: Part,
  // The most that this route adds to the finished product.
  amount: Amount,
  // A blend is broken down only the first time, since the routes to it can multiply without end.
  is_repeat: Bool,
  // The lines that it's indented under, from the recipe's inward.
  outer: ProofOnly<List<Part>>,
}

type Walk {
  targets: List<Target>,
  contents: List<Amount>,
  opened: Set<Size> = Set(),
  sources: List<Source> = [],
}

pub fn sources_of(formula: Formula, targets: [Target]) -> List<Source> {
  // Every line that brings a target in is blamed, at any depth, and nothing that doesn't.
  // That two identical lines of one blend are both listed is only tested.
  claim every at in 0..formula.nodes.size { is_broken_down(formula.nodes, at, targets, result) }
  claim every source in result { holds_any(formula.nodes, source.part.node, targets) }

  // Each source is under the blend that has that line, with the amount that this route adds.
  claim is_nested(result)
  claim every source in result { source.is_exact(formula.nodes, formula.tops(targets)) }

  var walk = Walk { targets, contents: formula.tops(targets) }
  walk.visit(formula, formula.nodes.size - 1, Amount.whole(), 0, proof_only([]))
  prove every at in 0..formula.nodes.size {
    is_broken_down(formula.nodes, at, targets, walk.sources)
  } by {
    misses_nothing(walk, formula, at)
  }

  walk.sources
}

// `weight` is how much of the product this node is, by the route that led here.
fn Walk.visit(
  edit self,
  formula: Formula,
  node: Size,
  weight: Amount,
  depth: Size,
  outer: ProofOnly<List<Part>>,
) {
  proved require node == holder_of(formula.nodes, outer) and depth == outer.size
  proved require weight.units.value() == tops_multiplied(outer) and weight.places == 11 * depth
  proved require @is_at(formula.nodes, outer)
  proved require @is_sound(formula.nodes)
  claim @is_sound(formula.nodes) and @targets == old @targets and @contents == old @contents
  claim (old @sources).is_prefix_of(@sources) and @is_at(formula.nodes, outer)
  claim is_broken_down(formula.nodes, node, @targets, @sources)
  claim every blend in @opened {
    (old @opened).has(blend) or is_broken_down(formula.nodes, blend, @targets, @sources)
  }

  var parts = formula.nodes[node].parts.filter(part => not @contents[part.node].is_zero())
  parts.sort_with((first, second) => @brought_by(first).compare(@brought_by(second)) > 0)
  prove every part in parts {
    part.node < node and holds_any(formula.nodes, part.node, @targets)
  }

  prove every part in formula.nodes[node].parts {
    if holds_any(formula.nodes, part.node, @targets) { parts.has(part) }
  }

  for at, part in parts {
    invariant @is_sound(formula.nodes) and @targets == old @targets and @contents == old @contents
    invariant (old @sources).is_prefix_of(@sources) and @is_at(formula.nodes, outer)
    invariant every done in parts[..at] { is_listed(formula.nodes, node, done, @sources) }
    invariant every blend in @opened {
      (old @opened).has(blend) or is_broken_down(formula.nodes, blend, @targets, @sources)
    }

    is_blend = formula.nodes[part.node].material is some(:blend(_))
    is_repeat = is_blend and not @opened.add(part.node)
    @sources.push(Source {
      depth,
      part,
      amount: @brought_by(part).share_of(weight),
      is_repeat,
      outer,
    })

    if is_blend and not is_repeat {
      @visit(
        formula,
        part.node,
        weight.times(part.share.high),
        depth + 1,
        proof_only(outer + [part]),
      )
    }
  }
}

fn Walk.brought_by(self, part: Part) -> Amount { @contents[part.node].times(part.share.high) }

// Returns a line of text for each source, indented by its depth.
pub fn describe(formula: Formula, targets: [Target]) -> List<Text> {
  sources = sources_of(formula, targets)
  figures = sources.map(source => "{source.amount.show(:up)}%")
  width = figures.map(figure => figure.size).max() else 0
  List.filled_by(sources.size, at => {
    "{figures[at].pad_end(width)}  {"  ".repeat(sources[at].depth)}{sources[at].wording(formula)}"
  })
}

fn Source.wording(self, formula: Formula) -> Text {
  node = formula.nodes[@part.node]
  if node.material is some(:blend(_)) {
    "{node.title} at {@part.share}%{if @is_repeat { ", broken down above" } else { "" }}"
  } else if @depth == 0 {
    "{@part.written_as}, added directly"
  } else {
    "{@part.written_as} at {@part.share}%"
  }
}
