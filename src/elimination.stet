// What eliminating a network's junctions means, in the terms that the claims use. None of this
// runs, and none of it depends on how the ordering or the prediction works.
import ./network { Network }

// Whether a and b are connected once the junctions in `gone` have been eliminated, in that order.
// Eliminating a junction removes it, and connects its neighbors to each other.
pub spec fn are_connected(network: Network, gone: [Size], a: Int, b: Int) -> Bool {
  last = gone.last() else return network.links(a, b)
  earlier = gone[..gone.size - 1]
  a != last
    and b != last
    and a != b
    and (are_connected(network, earlier, a, b)
      or (are_connected(network, earlier, last, a) and are_connected(network, earlier, last, b)))
}

// How many connections a junction has then.
pub spec fn degree(network: Network, gone: [Size], junction: Int) -> Int {
  range_list(0, network.junctions.size)
    .count(other => are_connected(network, gone, junction, other))
}

// Whether `junction` has fewer connections then than all the others that are left, or wins a tie by
// being earlier in the file.
pub spec fn has_fewest(network: Network, gone: [Size], junction: Int) -> Bool {
  every other, is_reference in network.is_reference {
    if not is_reference and not gone.has(other) {
      degree(network, gone, junction) < degree(network, gone, other)
        or (degree(network, gone, junction) == degree(network, gone, other) and junction <= other)
    }
  }
}

pub spec fn is_minimum_degree(network: Network, order: [Size]) -> Bool {
  every step, junction in order { has_fewest(network, order[..step], junction) }
}

// An extra term is a pair of junctions that elimination connects at some point, and no line does.
pub spec fn is_extra_term(network: Network, order: [Size], a: Int, b: Int) -> Bool {
  not network.links(a, b)
    and any step in 0..=order.size { are_connected(network, order[..step], a, b) }
}

// Looks at every pair of the order's junctions, once.
pub spec fn extra_term_count(network: Network, order: [Size]) -> Int {
  range_list(0, order.size).sum(step => extra_terms_with_earlier(network, order, step))
}

pub spec fn extra_terms_with_earlier(network: Network, order: [Size], step: Int) -> Int {
  junction = order.get(step) else return 0
  order[..step].count(earlier => is_extra_term(network, order, earlier, junction))
}
