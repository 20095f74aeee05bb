// Checks that each line's flow is right. Balance isn't enough, since the small surpluses that
// rounding leaves at many junctions can add up on one line.
//
// The solver's flows come from angles, so what they lack is the flow that those surpluses would
// cause. Where reactances are positive, a surplus puts no more than itself on any line, so their
// sum is a bound on every error. It's usually enough. But the surpluses at a coupler's two ends
// nearly cancel, so the sum can be far too large. Then the solver works out their flows too, and
// only the much smaller surpluses that this leaves are in doubt.
//
// With a negative reactance the bound is only an estimate, since a loop can magnify a surplus.
import ./balance { surpluses_of }
import ./islands
import ./legacy { Legacy }
import ./network { Network }

// A study shows three decimals, and what it shows has to be within the limit too.
const display_error = 0.0005

// The most that one rounding changes a number, as a fraction of it.
const rounding = F64.epsilon() / 2.0

// Returns each junction's part, named by its first junction. Parts only meet at references, whose
// angles are fixed, so an error in one never reaches another.
fn parts_of(network: Network) -> List<Size> {
  inner = network.lines.filter(line => {
    not network.is_reference[line.from] and not network.is_reference[line.to]
  })

  islands.first_junctions(network.junctions.size, inner)
}

// Returns the most that these surpluses could change each line's flow. That includes the roundings
// that leave no surplus to see: reading each power and reactance, and the subtraction and division
// that make each flow.
fn doubts_of(network: Network, parts: [Size], flows: [F64], surpluses: [F64]) -> List<F64> {
  var by_part = List.filled(parts.size, 0.0)
  for at, junction in network.junctions {
    if network.is_reference[at] { continue }
    by_part[parts[at]] += surpluses[at].abs() + rounding * junction.power.abs()
  }

  line_parts = network.lines.map(
    line => parts[if network.is_reference[line.to] { line.from } else { line.to }]
  )
  for line, part in line_parts { by_part[part] += 3.0 * rounding * flows[line].abs() }
  line_parts.map(part => by_part[part])
}

// Returns a line whose flow may be more than `limit` MW out. `flows` are the solver's in `order`.
pub fn doubtful_line(network: Network, order: [Size], flows: [F64], limit: F64) -> Size? {
  require flows.size == network.lines.size

  (parts, allowed) = (parts_of(network), limit - display_error)
  var surpluses = surpluses_of(network, network.powers(), flows)
  var errors = List.filled(flows.size, 0.0), last_doubt = F64.infinity()
  loop {
    doubts = doubts_of(network, parts, flows, surpluses)
    bounds = List.filled_by(flows.size, line => errors[line].abs() + doubts[line])
    if bounds.all(bound => bound <= allowed) { return none }

    // Solving again is no use if a flow is surely wrong, or if the doubt has stopped shrinking.
    worst = bounds.find_max_by(bound => bound) else panic("some line is in doubt")
    doubt = doubts.max() else panic("some line is in doubt")
    if errors[worst].abs() - doubt > allowed or not doubt < last_doubt / 2.0 { return worst }
    last_doubt = doubt

    missing = Legacy.solve(network.is_reference, network.lines, surpluses, order).flows
    for line, flow in missing { errors[line] += flow }
    surpluses = surpluses_of(network, surpluses, missing)
  }
}
