// Why taking lines out never costs more operations. None of this runs.
import ./elimination { are_connected, degree }
import ./network { Network }

// A junction with d connections at its turn takes a division for its angle, three operations for
// each connection, and one for each pair of them, counting each with itself.
spec fn operations_for(d: Int) -> Int { 1 + 3 * d + d * (d + 1) / 2 }

// The multiplications and divisions that solving in this order takes.
pub spec fn operation_count(network: Network, order: [Size]) -> Int {
  last = order.last() else return 0
  earlier = order[..order.size - 1]
  operation_count(network, earlier) + operations_for(degree(network, earlier, last))
}

// Whether every pair of junctions that shares a term in `part` does in `whole`.
pub spec fn is_within(part: Network, whole: Network) -> Bool {
  part.junctions.size == whole.junctions.size and every a: Int, b: Int {
    if part.links(a, b) { whole.links(a, b) }
  }
}

pub spec fn without_references(order: [Size], network: Network) -> [Size] {
  order.filter(junction => not (network.is_reference.get(junction) else false))
}

pub proof fn never_rise(part: Network, whole: Network, order: [Size]) {
  require is_within(part, whole)
  claim operation_count(part, without_references(order, part)) <= operation_count(whole, order)
  decreases order.size

  if order.last() is some(last) {
    earlier = order[..order.size - 1]
    never_rise(part, whole, earlier)
    degree_never_rises(part, whole, earlier, last)
    more_connections_cost_more(
      degree(part, without_references(earlier, part), last),
      degree(whole, earlier, last),
    )
  }
}

proof fn more_connections_cost_more(fewer: Int, more: Int) {
  require 0 <= fewer <= more
  claim 0 < operations_for(fewer) <= operations_for(more)
}

proof fn degree_never_rises(part: Network, whole: Network, gone: [Size], junction: Int) {
  require is_within(part, whole)
  claim 0 <= degree(part, without_references(gone, part), junction) <= degree(whole, gone, junction)

  prove every other in 0..part.junctions.size {
    if are_connected(part, without_references(gone, part), junction, other) {
      are_connected(whole, gone, junction, other)
    }
  } by {
    no_new_connection(part, whole, gone, junction, other)
  }
}

// A reference of `part` has no connections, so skipping its turn loses none.
proof fn no_new_connection(part: Network, whole: Network, gone: [Size], a: Int, b: Int) {
  require is_within(part, whole), are_connected(part, without_references(gone, part), a, b)
  claim are_connected(whole, gone, a, b)
  claim a != b
    and 0 <= a < part.junctions.size
    and 0 <= b < part.junctions.size
    and not part.is_reference[a]
    and not part.is_reference[b]
  decreases gone.size

  if gone.last() is some(last) {
    earlier = gone[..gone.size - 1]
    if are_connected(part, without_references(earlier, part), a, b) {
      no_new_connection(part, whole, earlier, a, b)
    } else {
      no_new_connection(part, whole, earlier, last, a)
      no_new_connection(part, whole, earlier, last, b)
    }
  }
}
