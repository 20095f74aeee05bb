// Checks that a solution's flows balance.
//
// Comparing the two orders isn't enough. If reactances differ by many powers of ten, or nearly
// cancel, rounding can spoil both orders' flows in just the same way.
import ./network { Network }
import ./sum { Sum }

// A junction's power, less what the first `count` lines carry away from it.
spec fn surplus_at(network: Network, flows: [F64], junction: Int, count: Int) -> Sum {
  require 0 <= junction < network.junctions.size, count <= flows.size == network.lines.size

  if count <= 0 { return Sum(network.junctions[junction].power) }
  (line, flow) = (network.lines[count - 1], flows[count - 1])
  before = surplus_at(network, flows, junction, count - 1)
  if line.from == junction {
    before.plus(-flow)
  } else if line.to == junction {
    before.plus(flow)
  } else {
    before
  }
}

// Whether every junction but the references balances to within `limit` MW.
pub spec fn is_balanced(network: Network, flows: [F64], limit: F64) -> Bool {
  flows.size == network.lines.size and every junction, is_reference in network.is_reference {
    is_reference or surplus_at(network, flows, junction, flows.size).value().abs() <= limit
  }
}

// Whether floats as large as these are no more than `limit` MW apart.
pub fn can_hold(flows: [F64], limit: F64) -> Bool {
  flows.all(flow => flow.abs() * F64.epsilon() <= limit)
}

pub fn first_unbalanced(network: Network, flows: [F64], limit: F64) -> Size? {
  require flows.size == network.lines.size
  claim (result is none) == is_balanced(network, flows, limit)

  var surpluses = network.junctions.map(junction => Sum(junction.power))
  for at, line in network.lines {
    invariant surpluses.size == network.junctions.size and every junction, surplus in surpluses {
      identical(surplus, surplus_at(network, flows, junction, at))
    }

    surpluses[line.from] = surpluses[line.from].plus(-flows[at])
    surpluses[line.to] = surpluses[line.to].plus(flows[at])
  }

  for junction, surplus in surpluses {
    if not network.is_reference[junction] and not surplus.value().is_near(0.0, limit) {
      return junction
    }
  }

  none
}
