// Checks that a solution's flows balance.
//
// Comparing the two orders isn't enough. If reactances differ by many powers of ten, or nearly
// cancel, rounding can spoil both orders' flows in just the same way.
import ./network { Network }
import ./sum { Sum }

// A junction's power, less what the first `count` lines carry away from it.
spec fn surplus_at(network: Network, flows: [F64], junction: Int, power: F64, count: Int) -> Sum {
  require count <= flows.size == network.lines.size

  if count <= 0 { return Sum(power) }
  (line, flow) = (network.lines[count - 1], flows[count - 1])
  before = surplus_at(network, flows, junction, power, count - 1)
  if line.from == junction {
    before.plus(-flow)
  } else if line.to == junction {
    before.plus(flow)
  } else {
    before
  }
}

// Whether every junction but the references balances to within `limit` MW.
pub spec fn is_balanced(network: Network, flows: [F64], limit: F64) -> Bool {
  flows.size == network.lines.size and every junction, is_reference in network.is_reference {
    power = network.junctions[junction].power
    is_reference or surplus_at(network, flows, junction, power, flows.size).value().abs() <= limit
  }
}

// Whether floats as large as these are no more than `limit` MW apart.
pub fn can_hold(flows: [F64], limit: F64) -> Bool {
  flows.all(flow => flow.abs() * F64.epsilon() <= limit)
}

// Returns what's left of each junction's power in `powers`, once the lines have carried `flows`.
pub fn surpluses_of(network: Network, powers: [F64], flows: [F64]) -> List<F64> {
  require powers.size == network.junctions.size, flows.size == network.lines.size
  claim result.size == powers.size and every junction, surplus in result {
    identical(surplus, surplus_at(network, flows, junction, powers[junction], flows.size).value())
  }

  var sums = powers.map(power => Sum(power))
  for at, line in network.lines {
    invariant sums.size == powers.size and every junction, sum in sums {
      identical(sum, surplus_at(network, flows, junction, powers[junction], at))
    }

    sums[line.from] = sums[line.from].plus(-flows[at])
    sums[line.to] = sums[line.to].plus(flows[at])
  }

  sums.map(sum => sum.value())
}

pub fn first_unbalanced(network: Network, flows: [F64], limit: F64) -> Size? {
  require flows.size == network.lines.size
  claim (result is none) == is_balanced(network, flows, limit)

  for junction, surplus in surpluses_of(network, network.powers(), flows) {
    if not network.is_reference[junction] and not surplus.is_near(0.0, limit) { return junction }
  }

  none
}
