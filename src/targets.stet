// How much of each node counts toward one ingredient, or toward a group of them.
part of formulas

// An ingredient's node, and how much of it counts.
pub data Target { node: Size, counts_as: Dose = 100 }

pub spec fn holds_any(nodes: [Node], at: Int, targets: [Target]) -> Bool {
  any target in targets { holds(nodes, at, target.node) }
}

// The sum of the tops of the targets' contents, each at its percentage, in units of 10^-places.
spec fn counted(nodes: [Node], at: Int, targets: [Target], places: Int) -> Int {
  targets.sum(target => target.counts_as.units * content(nodes, at, target.node, :top, places - 11))
}

spec fn is_counted(amount: Amount, nodes: [Node], at: Int, targets: [Target]) -> Bool {
  amount.places <= 11 * (at + 1) and every places: Int {
    if places >= 11 * (at + 1) { amount.scaled(places) == counted(nodes, at, targets, places) }
  }
}

// Returns the most of each node that counts toward the targets, in one pass however many they are.
pub fn Formula.tops(self, targets: [Target]) -> List<Amount> {
  claim result.size == @nodes.size
  claim every at in 0..result.size { is_counted(result[at], @nodes, at, targets) }
  claim every at in 0..result.size {
    (result[at].units.value() != 0) == holds_any(@nodes, at, targets)
  }

  var tops = List<Amount>()
  for at in 0..@nodes.size {
    invariant tops.size == at
      and every done in 0..at { is_counted(tops[done], @nodes, done, targets) }

    mix = mixed(@nodes[at].parts, :top, tops)
    proof mix_is_counted(self, mix, tops, targets)
    is_target = targets.any(target => target.node == at)
    tops.push(if is_target { mix.plus(own_share(at, targets)) } else { mix })
  }

  prove every at in 0..tops.size {
    (tops[at].units.value() != 0) == holds_any(@nodes, at, targets)
  } by {
    counted_is_positive(@nodes, at, targets)
  }

  tops
}

// How much the node counts as itself, apart from what it holds.
spec fn counted_itself(at: Int, targets: [Target], places: Int) -> Int {
  targets.sum(target => if target.node == at {
    target.counts_as.units * pow10(places - 11)
  } else {
    0
  })
}

fn own_share(at: Size, targets: [Target]) -> Amount {
  claim result.places <= 11 and every places: Int {
    if places >= 11 { result.scaled(places) == counted_itself(at, targets, places) }
  }

  var share = Amount.zero()
  for done, target in targets {
    invariant share.places <= 11 and every places: Int {
      if places >= 11 {
        share.scaled(places) == counted_itself(at, targets[..done], places)
      }
    }

    if target.node == at { share = share.plus(Amount.of(target.counts_as)) }
  }

  share
}
