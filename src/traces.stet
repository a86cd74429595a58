// Where in a recipe an ingredient comes from.
import ./amounts { Amount }
import ./formulas { Formula, Part }

// A line that brings the ingredient in. Those of depth 0 are the recipe's, and each is followed by
// the lines of its blend that are responsible.
pub data Source {
  depth: Size,
  part: Part,
  // The most that this route adds to the finished product.
  amount: Amount,
  // A blend is broken down only the first time, since the routes to it can multiply without end.
  is_repeat: Bool,
}

type Walk { contents: List<Amount>, opened: Set<Size> = Set(), sources: List<Source> = [] }

pub fn sources_of(formula: Formula, target: Size) -> List<Source> {
  var walk = Walk { contents: formula.contents(target, :top) }
  walk.visit(formula, formula.nodes.size - 1, Amount.whole(), 0)
  walk.sources
}

// `weight` is how much of the product this node is, by the route that led here.
fn Walk.visit(edit self, formula: Formula, node: Size, weight: Amount, depth: Size) {
  var parts = formula.nodes[node].parts.filter(part => not @contents[part.node].is_zero())
  parts.sort_with((first, second) => @brought_by(first).compare(@brought_by(second)) > 0)
  for part in parts {
    is_blend = formula.nodes[part.node].material is some(:blend(_))
    is_repeat = is_blend and not @opened.add(part.node)
    @sources.push(Source { depth, part, amount: @brought_by(part).share_of(weight), is_repeat })
    if is_blend and not is_repeat {
      @visit(formula, part.node, weight.times(part.share.high), depth + 1)
    }
  }
}

fn Walk.brought_by(self, part: Part) -> Amount { @contents[part.node].times(part.share.high) }

// Returns a line of text for each source, indented by its depth.
pub fn describe(formula: Formula, target: Size) -> List<Text> {
  sources = sources_of(formula, target)
  figures = sources.map(source => "{source.amount.show(:up)}%")
  width = figures.map(figure => figure.size).max() else 0
  List.filled_by(sources.size, at => {
    "{figures[at].pad_end(width)}  {"  ".repeat(sources[at].depth)}{sources[at].wording(formula)}"
  })
}

fn Source.wording(self, formula: Formula) -> Text {
  node = formula.nodes[@part.node]
  if node.material is some(:blend(_)) {
    "{node.title} at {@part.share}%{if @is_repeat { ", broken down above" } else { "" }}"
  } else if @depth == 0 {
    "{@part.written_as}, added directly"
  } else {
    "{@part.written_as} at {@part.share}%"
  }
}
