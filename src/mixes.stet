// The proof that adding up from the inside out counts every route. None of this runs.
part of formulas

spec fn mixed_in(part: Part, point: Point, contents: [Amount], places: Int) -> Int {
  inner = contents.get(part.node) else return 0
  part.percent(point).units * inner.scaled(places - 11)
}

// The amount is what the parts bring, in any units that are fine enough for each of them.
spec fn is_mix(amount: Amount, parts: [Part], point: Point, contents: [Amount]) -> Bool {
  every places: Int {
    if places >= 0 and (every inner in contents { inner.places + 11 <= places }) {
      amount.places <= places
        and amount.scaled(places) == parts.sum(part => mixed_in(part, point, contents, places))
    }
  }
}

proof fn mix_is_content(
  formula: Formula,
  amount: Amount,
  contents: [Amount],
  target: Int,
  point: Point,
) {
  spec nodes = formula.nodes
  spec at = contents.size

  require at < nodes.size and at != target and is_mix(amount, nodes[at].parts, point, contents)
  require every done in 0..at { is_content(contents[done], nodes, done, target, point) }

  claim is_content(amount, nodes, at, target, point)

  prove every inner in contents { inner.places + 11 <= 11 * at }
  prove amount.scaled(11 * at)
    == nodes[at].parts.sum(part => mixed_in(part, point, contents, 11 * at))
  prove every places: Int {
    if places >= 11 * at {
      amount.scaled(places) == content(nodes, at, target, point, places)
    }
  } by {
    prove every part in nodes[at].parts {
      mixed_in(part, point, contents, places) == brought(nodes, at, part, target, point, places)
    }
  }
}

spec fn counted_through(nodes: [Node], part: Part, targets: [Target], places: Int) -> Int {
  part.share.high.units * counted(nodes, part.node, targets, places - 11)
}

proof fn mix_is_counted(formula: Formula, mix: Amount, tops: [Amount], targets: [Target]) {
  spec nodes = formula.nodes
  spec at = tops.size

  require at < nodes.size and is_mix(mix, nodes[at].parts, :top, tops)
  require every done in 0..at { is_counted(tops[done], nodes, done, targets) }

  claim mix.places <= 11 * (at + 1)
  claim every places: Int {
    if places >= 11 * (at + 1) {
      mix.scaled(places) + counted_itself(at, targets, places)
        == counted(nodes, at, targets, places)
    }
  } by {
    counted_by_parts(formula, at, targets, places)
    prove every part in nodes[at].parts {
      mixed_in(part, :top, tops, places) == counted_through(nodes, part, targets, places)
    }
  }

  prove every inner in tops { inner.places + 11 <= 11 * (at + 1) }
  prove mix.scaled(11 * (at + 1))
    == nodes[at].parts.sum(part => mixed_in(part, :top, tops, 11 * (at + 1)))
}

// Adding up part by part gives the same as target by target.
proof fn counted_by_parts(formula: Formula, at: Size, targets: [Target], places: Int) {
  spec nodes = formula.nodes

  require at < nodes.size and places >= 11 * (at + 1)

  claim counted(nodes, at, targets, places)
    == counted_itself(at, targets, places)
      + nodes[at].parts.sum(part => counted_through(nodes, part, targets, places))

  decreases targets.size

  if targets.is_empty() {
    prove every part in nodes[at].parts { counted_through(nodes, part, targets, places) == 0 }
    return
  }

  counted_by_parts(formula, at, targets[1..], places)
  first_target_apart(nodes, at, nodes[at].parts, targets, places)
  prove every part in nodes[at].parts { brought(nodes, at, part, at, :top, places - 11) == 0 } by {
    content_is_positive(nodes, part.node, at, places - 22)
  }
}

proof fn first_target_apart(
  nodes: [Node],
  at: Size,
  parts: [Part],
  targets: [Target],
  places: Int,
) {
  require targets.size > 0 and every part in parts { part.node < at }
  claim parts.sum(part => counted_through(nodes, part, targets, places))
    == parts.sum(part => counted_through(nodes, part, targets[1..], places))
      + targets[0].counts_as.units * parts.sum(
        part => brought(nodes, at, part, targets[0].node, :top, places - 11)
      )
  decreases parts.size

  if not parts.is_empty() { first_target_apart(nodes, at, parts[1..], targets, places) }
}

proof fn counted_is_positive(nodes: [Node], at: Size, targets: [Target]) {
  require at < nodes.size
  claim counted(nodes, at, targets, 11 * (at + 1)) >= 0
  claim (counted(nodes, at, targets, 11 * (at + 1)) > 0) == holds_any(nodes, at, targets)
  decreases targets.size

  if not targets.is_empty() {
    content_is_positive(nodes, at, targets[0].node, 11 * at)
    counted_is_positive(nodes, at, targets[1..])
  }
}
