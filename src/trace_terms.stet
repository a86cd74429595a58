// The terms that the claims on a trace use, and the lemma that it misses nothing. None of this
// runs.
part of traces

// The line is shown under this holder, and not just under another that has an identical one.
spec fn is_listed(nodes: [Node], holder: Int, part: Part, sources: [Source]) -> Bool {
  any source in sources {
    source.part == part and holder_of(nodes, source.outer) == holder
  }
}

// Each of the node's lines that leads to a target is a source.
spec fn is_broken_down(nodes: [Node], at: Int, targets: [Target], sources: [Source]) -> Bool {
  0 <= at < nodes.size and every part in nodes[at].parts {
    if holds_any(nodes, part.node, targets) { is_listed(nodes, at, part, sources) }
  }
}

// A source that comes next would be shown under these lines.
spec fn may_follow(sources: [Source], outer: [Part]) -> Bool {
  last = sources.last() else return outer.is_empty()
  outer.is_prefix_of(last.outer + [last.part])
}

spec fn is_nested(sources: [Source]) -> Bool {
  every at in 0..sources.size { may_follow(sources[..at], sources[at].outer) }
}

// The node that these lines lead to from the recipe.
spec fn holder_of(nodes: [Node], outer: [Part]) -> Int {
  if outer.last() is some(part) { part.node } else { nodes.size - 1 }
}

spec fn tops_multiplied(route: [Part]) -> Int {
  last = route.last() else return 1
  tops_multiplied(route[..route.size - 1]) * last.share.high.units
}

// The source is a line of the blend that it's shown under. Its amount is what its material holds,
// times the top of its own range and of every range further out.
spec fn Source.is_exact(self, nodes: [Node], contents: [Amount]) -> Bool {
  inner = contents.get(@part.node) else return false
  holder = nodes.get(holder_of(nodes, @outer)) else return false
  holder.parts.has(@part)
    and @depth == @outer.size
    and @amount.units.value()
      == inner.units.value() * @part.share.high.units * tops_multiplied(@outer)
    and @amount.places == inner.places + 11 * (@depth + 1)
}

// The walk knows which nodes hold a target, has blamed no others, and has opened each blend that
// it has blamed.
spec fn Walk.is_sound(self, nodes: [Node]) -> Bool {
  @contents.size == nodes.size
    and (every at in 0..nodes.size {
      (@contents[at].units.value() != 0) == holds_any(nodes, at, @targets)
    })
    and every source in @sources {
      source.part.node < nodes.size
        and holds_any(nodes, source.part.node, @targets)
        and (nodes[source.part.node].material is not some(:blend(_))
          or @opened.has(source.part.node))
    }
}

// The sources so far are exact, and the next would be shown under these lines.
spec fn Walk.is_at(self, nodes: [Node], outer: [Part]) -> Bool {
  is_nested(@sources)
    and may_follow(@sources, outer)
    and every source in @sources { source.is_exact(nodes, @contents) }
}

// A node that holds a target is a line of a later one that does, and so was blamed and opened.
proof fn misses_nothing(walk: Walk, formula: Formula, at: Size) {
  require walk.is_sound(formula.nodes), at < formula.nodes.size
  require is_broken_down(formula.nodes, formula.nodes.size - 1, walk.targets, walk.sources)
  require every blend in walk.opened {
    is_broken_down(formula.nodes, blend, walk.targets, walk.sources)
  }

  claim is_broken_down(formula.nodes, at, walk.targets, walk.sources)
  decreases formula.nodes.size - at

  if formula.nodes.find_where(node => node.parts.any(part => part.node == at)) is some(holder) {
    misses_nothing(walk, formula, holder)
  }
}
