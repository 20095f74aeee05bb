// Decides whether the solver's flows can be trusted.
//
// Comparing the two orders isn't enough. If reactances differ by many powers of ten, or nearly
// cancel, rounding can spoil both orders' flows in just the same way. So flows have to pass three
// checks, each to within the error limit:
//
// 1. They balance at every junction but the references (`first_unbalanced`).
// 2. None is too large for a float to hold that closely (`can_hold`).
// 3. No line's flow may be further out (`doubtful_line`). Balance doesn't show that, since the
//    small surpluses that rounding leaves at many junctions can add up on one line.
import ./islands
import ./legacy { Legacy }
import ./network { Network, are_powers_of }
import ./sum { Sum }

// The user's --tolerance, in MW. It's how far a line's flows in two orders may be apart, and it can
// raise the error limit.
pub type Tolerance = F64 where it >= 0.0, "can't be negative"

// How far out a flow or a junction's balance may be, in MW. Rounding always leaves a little, so
// asking that the two orders agree more closely than a kilowatt doesn't tighten this.
pub fn error_limit_for(tolerance: Tolerance) -> F64 {
  if tolerance > 0.001 { tolerance } else { 0.001 }
}

// How many decimals of a MW a study shows. What it shows has to be within the error limit too, so
// the last check leaves room for rounding to this many.
pub const shown_decimals = 3

const display_error = 0.5 / F64(10).powi(shown_decimals)

// The check that some flows failed.
pub type Untrusted = unbalanced(junction: Size) | too_large | inaccurate(from: Size, to: Size)

// Whether these flows passed all three checks.
pub spec fn are_trusted(network: Network, order: [Size], flows: [F64], error_limit: F64) -> Bool {
  is_balanced(network, flows, error_limit)
    and can_hold(flows, error_limit)
    and any doubtful_line(checked, checked_order, checked_flows, checked_to) returned none {
      identical(checked, network)
        and checked_order == order
        and identical(checked_flows, flows)
        and identical(checked_to, error_limit)
    }
}

// Whether the solver gave flows for this network that failed one of the checks.
pub spec fn has_check_failed(network: Network, error_limit: F64) -> Bool {
  (any Legacy.solve(_, _, powers, _) returned solution {
    flows = solution.flows
    are_powers_of(network, powers)
      and not (is_balanced(network, flows, error_limit) and can_hold(flows, error_limit))
  })
    or any doubtful_line(checked, _, _, checked_to) returned some(_) {
      identical(checked, network) and identical(checked_to, error_limit)
    }
}

// `flows` are the solver's in `order`. The last check may solve again, so it can fail as the solver
// does.
pub fn check(network: Network, order: [Size], flows: [F64], error_limit: F64) {
  require flows.size == network.lines.size
  claim if succeeds { are_trusted(network, order, flows, error_limit) }

  if first_unbalanced(network, flows, error_limit) is some(junction) {
    fail Untrusted.unbalanced(junction)
  }

  if not can_hold(flows, error_limit) { fail Untrusted.too_large }
  if doubtful_line(network, order, flows, error_limit) is some(at) {
    fail Untrusted.inaccurate(network.lines[at].from, network.lines[at].to)
  }
}

// A junction's power, less what the first `count` lines carry away from it.
spec fn surplus_at(network: Network, flows: [F64], junction: Int, power: F64, count: Int) -> Sum {
  require count <= flows.size == network.lines.size

  if count <= 0 { return Sum(power) }
  (line, flow) = (network.lines[count - 1], flows[count - 1])
  before = surplus_at(network, flows, junction, power, count - 1)
  if line.from == junction {
    before.plus(-flow)
  } else if line.to == junction {
    before.plus(flow)
  } else {
    before
  }
}

// Whether every junction but the references balances to within `error_limit` MW.
spec fn is_balanced(network: Network, flows: [F64], error_limit: F64) -> Bool {
  flows.size == network.lines.size and every junction, is_reference in network.is_reference {
    power = network.junctions[junction].power
    is_reference
      or surplus_at(network, flows, junction, power, flows.size).value().abs() <= error_limit
  }
}

// Returns what's left of each junction's power in `powers`, once the lines have carried `flows`.
fn surpluses_of(network: Network, powers: [F64], flows: [F64]) -> List<F64> {
  require powers.size == network.junctions.size, flows.size == network.lines.size
  claim result.size == powers.size and every junction, surplus in result {
    identical(surplus, surplus_at(network, flows, junction, powers[junction], flows.size).value())
  }

  var sums = powers.map(power => Sum(power))
  for at, line in network.lines {
    invariant sums.size == powers.size and every junction, sum in sums {
      identical(sum, surplus_at(network, flows, junction, powers[junction], at))
    }

    sums[line.from] = sums[line.from].plus(-flows[at])
    sums[line.to] = sums[line.to].plus(flows[at])
  }

  sums.map(sum => sum.value())
}

pub fn first_unbalanced(network: Network, flows: [F64], error_limit: F64) -> Size? {
  require flows.size == network.lines.size
  claim (result is none) == is_balanced(network, flows, error_limit)

  for junction, surplus in surpluses_of(network, network.powers(), flows) {
    if not network.is_reference[junction] and not surplus.is_near(0.0, error_limit) {
      return junction
    }
  }

  none
}

// Whether floats as large as these are no more than `error_limit` MW apart.
fn can_hold(flows: [F64], error_limit: F64) -> Bool {
  flows.all(flow => flow.abs() * F64.epsilon() <= error_limit)
}

// The most that one rounding changes a number, as a fraction of it.
const rounding = F64.epsilon() / 2.0

// Returns each junction's part, named by its first junction. Parts only meet at references, whose
// angles are fixed, so an error in one never reaches another.
fn parts_of(network: Network) -> List<Size> {
  inner = network.lines.filter(line => {
    not network.is_reference[line.from] and not network.is_reference[line.to]
  })

  islands.first_junctions(network.junctions.size, inner)
}

// Returns the most that these surpluses could change each line's flow. That includes the roundings
// that leave no surplus to see: reading each power and reactance, and the subtraction and division
// that make each flow.
fn doubts_of(network: Network, parts: [Size], flows: [F64], surpluses: [F64]) -> List<F64> {
  var by_part = List.filled(parts.size, 0.0)
  for at, junction in network.junctions {
    if network.is_reference[at] { continue }
    by_part[parts[at]] += surpluses[at].abs() + rounding * junction.power.abs()
  }

  line_parts = network.lines.map(
    line => parts[if network.is_reference[line.to] { line.from } else { line.to }]
  )
  for line, part in line_parts { by_part[part] += 3.0 * rounding * flows[line].abs() }
  line_parts.map(part => by_part[part])
}

// Returns a line whose flow may be more than `error_limit` MW out. `flows` are the solver's in
// `order`.
//
// The solver's flows come from angles, so what they lack is the flow that their surpluses would
// cause. Where reactances are positive, a surplus puts no more than itself on any line, so their
// sum is a bound on every error. It's usually enough. But the surpluses at a coupler's two ends
// nearly cancel, so the sum can be far too large. Then the solver works out their flows too, and
// only the much smaller surpluses that this leaves are in doubt.
//
// With a negative reactance the bound is only an estimate, since a loop can magnify a surplus.
fn doubtful_line(network: Network, order: [Size], flows: [F64], error_limit: F64) -> Size? {
  require flows.size == network.lines.size

  (parts, allowed) = (parts_of(network), error_limit - display_error)

  // At the start of each round, a line's right flow is its flow, plus its known error, plus the
  // flow that the surpluses would cause. Solving again moves most of the last into the second.
  var known_errors = List.filled(flows.size, 0.0)  // For each line, what the solves so far found.
  var surpluses = surpluses_of(network, network.powers(), flows)  // What those leave at a junction.
  var last_doubt = F64.infinity()  // The largest of the last round's doubts.
  loop {
    // A line's doubt is how far its error may be from the known one, either way.
    doubts = doubts_of(network, parts, flows, surpluses)
    error_bounds = List.filled_by(flows.size, line => known_errors[line].abs() + doubts[line])
    if error_bounds.all(bound => bound <= allowed) { return none }

    // Solving again is no use if a flow is surely wrong, or if the doubt has stopped shrinking.
    worst = error_bounds.find_max_by(bound => bound) else panic("some line is in doubt")
    doubt = doubts.max() else panic("some line is in doubt")
    if known_errors[worst].abs() - doubt > allowed or not doubt < last_doubt / 2.0 { return worst }
    last_doubt = doubt

    // This solve is rounded too, so it leaves smaller surpluses for the next round.
    surplus_flows = Legacy.solve(network.is_reference, network.lines, surpluses, order).flows
    for line, flow in surplus_flows { known_errors[line] += flow }
    surpluses = surpluses_of(network, surpluses, surplus_flows)
  }
}
