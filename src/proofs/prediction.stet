// Why walking up the elimination tree finds exactly the pairs that elimination connects.
part of prediction

// A junction's place in the order. A reference's is past the end.
spec fn turn(order: [Size], junction: Int) -> Int {
  opaque

  claim 0 <= result <= order.size
  claim result == order.size or order[result] == junction
  claim every step in 0..result { order[step] != junction }

  order.find_where(other => other == junction) else order.size
}

// Whether b is one of a's neighbors when a's turn comes.
spec fn meets(network: Network, order: [Size], a: Int, b: Int) -> Bool {
  opaque
  are_connected(network, order[..turn(order, a)], a, b)
}

proof fn turns_are_places(network: Network, order: [Size]) {
  require is_order(order, network.is_reference)
  claim every step, junction in order { turn(order, junction) == step }
  claim every junction, is_reference in network.is_reference {
    is_reference == (turn(order, junction) == order.size)
  }

  prove every step, junction in order { turn(order, junction) == step } by {
    if turn(order, junction) < step { count_of_repeated(order, turn(order, junction), step) }
  }
}

// Only two different junctions that are still there can be connected.
proof fn connected_remain(network: Network, order: [Size], step: Int, a: Int, b: Int) {
  require is_order(order, network.is_reference), 0 <= step <= order.size
  require are_connected(network, order[..step], a, b)
  claim a != b and step <= turn(order, a) < order.size and step <= turn(order, b) < order.size
  decreases step

  if step > 0 {
    if are_connected(network, order[..step - 1], a, b) {
      connected_remain(network, order, step - 1, a, b)
    } else {
      connected_remain(network, order, step - 1, order[step - 1], a)
      connected_remain(network, order, step - 1, order[step - 1], b)
    }
  }
}

// A connection lasts until one of its junctions goes.
proof fn connection_lasts(network: Network, order: [Size], from: Int, to: Int, a: Int, b: Int) {
  require 0 <= from <= to <= turn(order, a) < turn(order, b)
  require are_connected(network, order[..from], a, b)
  claim are_connected(network, order[..to], a, b)
  decreases to

  if from < to { connection_lasts(network, order, from, to - 1, a, b) }
}

proof fn meets_later(network: Network, order: [Size], a: Int, b: Int) {
  require is_order(order, network.is_reference), meets(network, order, a, b)
  claim turn(order, a) < turn(order, b) < order.size

  connected_remain(network, order, turn(order, a), a, b)
}

proof fn linked_meet(network: Network, order: [Size], a: Int, b: Int) {
  require network.links(b, a), turn(order, a) < turn(order, b)
  claim meets(network, order, a, b)

  connection_lasts(network, order, 0, turn(order, a), a, b)
}

// Eliminating `common` connects its neighbors.
proof fn neighbors_meet(network: Network, order: [Size], common: Int, a: Int, b: Int) {
  require is_order(order, network.is_reference), turn(order, a) < turn(order, b)
  require meets(network, order, common, a), meets(network, order, common, b)
  claim meets(network, order, a, b)

  meets_later(network, order, common, a)
  connection_lasts(network, order, turn(order, common) + 1, turn(order, a), a, b)
}

// Nothing else connects two junctions.
proof fn connection_has_cause(network: Network, order: [Size], step: Int, a: Int, b: Int) {
  require is_order(order, network.is_reference), 0 <= step <= order.size
  require are_connected(network, order[..step], a, b)
  claim network.links(b, a) or any common in order {
    meets(network, order, common, a) and meets(network, order, common, b)
  }

  decreases step

  if step > 0 {
    if are_connected(network, order[..step - 1], a, b) {
      connection_has_cause(network, order, step - 1, a, b)
    } else {
      turns_are_places(network, order)
    }
  }
}

proof fn extra_if_met(network: Network, order: [Size], a: Int, b: Int) {
  require is_order(order, network.is_reference), turn(order, a) < turn(order, b)
  claim is_extra_term(network, order, a, b)
    == (meets(network, order, a, b) and not network.links(b, a))

  prove every step in 0..=order.size {
    if are_connected(network, order[..step], a, b) { meets(network, order, a, b) }
  } by {
    connected_remain(network, order, step, a, b)
    connection_lasts(network, order, step, turn(order, a), a, b)
  }
}

// Each parent is the first neighbor to go, and is known if its turn is before `step`.
spec fn is_tree(network: Network, order: [Size], parents: [Size?], step: Int) -> Bool {
  parents.size == network.junctions.size and every child, parent in parents {
    (if parent is some(first) { meets(network, order, child, first) })
      and every other in 0..parents.size {
        if meets(network, order, child, other) {
          turn(order, other) >= if parent is some(first) { turn(order, first) } else { step }
        }
      }
  }
}

// The junctions before `step` are the ones that have been reached, and only by each other.
spec fn are_marked(order: [Size], reached_by: [Size?], step: Int) -> Bool {
  every junction, mark in reached_by {
    if mark is some(walker) {
      turn(order, junction) < step and turn(order, walker) < step
    } else {
      turn(order, junction) >= step
    }
  }
}

// Everything that the walks to `junction` have passed is connected to it, and they've passed its
// parent too, unless that's `next`.
spec fn are_walked(
  network: Network,
  order: [Size],
  parents: [Size?],
  reached_by: [Size?],
  junction: Size,
  next: Size,
) -> Bool {
  parents.size == reached_by.size and every passed, mark in reached_by {
    if mark == junction and passed != junction {
      meets(network, order, passed, junction)
        and parents[passed] is some(parent)
        and parent < reached_by.size
        and (reached_by[parent] == junction or parent == next)
    }
  }
}

// How many of `earlier` the walks have passed, apart from those that have a line to `junction`.
spec fn found(network: Network, earlier: [Size], reached_by: [Size?], junction: Size) -> Int {
  earlier.count(
    other => other < reached_by.size
      and reached_by[other] == junction
      and not network.links(junction, other)
  )
}

// Every neighbor of `from` is above it in the tree, so a walk that passes `from` passes them all.
proof fn walk_passes_neighbors(
  network: Network,
  order: [Size],
  parents: [Size?],
  reached_by: [Size?],
  junction: Size,
  from: Size,
  to: Size,
) {
  require is_order(order, network.is_reference),
    is_tree(network, order, parents, turn(order, junction))
  require are_walked(network, order, parents, reached_by, junction, junction)
  require from < reached_by.size, to < reached_by.size, reached_by[from] == junction
  require meets(network, order, from, to), turn(order, to) < turn(order, junction)
  claim reached_by[to] == junction
  decreases order.size - turn(order, from)

  meets_later(network, order, from, to)
  if parents[from] is some(parent) and parent != to {
    neighbors_meet(network, order, from, parent, to)
    walk_passes_neighbors(network, order, parents, reached_by, junction, parent, to)
  }
}

// Walks that start from each earlier junction with a line to `junction` miss nothing.
proof fn walks_miss_nothing(
  network: Network,
  order: [Size],
  parents: [Size?],
  reached_by: [Size?],
  junction: Size,
  other: Size,
) {
  require is_order(order, network.is_reference),
    is_tree(network, order, parents, turn(order, junction))
  require are_walked(network, order, parents, reached_by, junction, junction)
  require every start, mark in reached_by {
    if network.links(junction, start) and turn(order, start) < turn(order, junction) {
      mark == junction
    }
  }

  require other < reached_by.size, meets(network, order, other, junction)
  claim reached_by[other] == junction
  decreases turn(order, other)

  meets_later(network, order, other, junction)
  connection_has_cause(network, order, turn(order, other), other, junction)
  if order.first_where(
    common => meets(network, order, common, other) and meets(network, order, common, junction)
  ) is some(common) {
    walks_miss_nothing(network, order, parents, reached_by, junction, common)
    walk_passes_neighbors(network, order, parents, reached_by, junction, common, other)
  }
}

// What's known once all the walks to the junction at `step` have ended.
proof fn turn_ends(
  network: Network,
  order: [Size],
  parents: [Size?],
  reached_by: [Size?],
  step: Int,
) {
  require is_order(order, network.is_reference),
    0 <= step < order.size,
    is_tree(network, order, parents, step)
  require are_walked(network, order, parents, reached_by, order[step], order[step])
  require every start, mark in reached_by {
    if network.links(order[step], start) and turn(order, start) < step { mark == order[step] }
  }

  claim is_tree(network, order, parents, step + 1)
  claim found(network, order[..step], reached_by, order[step])
    == extra_terms_with_earlier(network, order, step)

  junction = order[step]
  prove every other, mark in reached_by {
    if meets(network, order, other, junction) { mark == junction and other != junction }
  } by {
    walks_miss_nothing(network, order, parents, reached_by, junction, Size(other))
  }

  prove every other in order[..step] {
    is_extra_term(network, order, other, junction)
      == (other < reached_by.size
        and reached_by[other] == junction
        and not network.links(junction, other))
  } by {
    extra_if_met(network, order, other, junction)
  }
}

// A walk that's at a neighbor of `junction` goes on to another one, or to `junction` itself.
proof fn walk_goes_on(network: Network, order: [Size], parents: [Size?], junction: Size, at: Size) {
  require is_order(order, network.is_reference),
    is_tree(network, order, parents, turn(order, junction))
  require meets(network, order, at, junction)
  claim at < parents.size and turn(order, at) < turn(order, junction)
  claim if parents[at] is some(parent) and parent != junction {
    parent < parents.size
      and turn(order, at) < turn(order, parent)
      and meets(network, order, parent, junction)
  }

  claim is_tree(
    network,
    order,
    parents.with_item_at(at, some(parents[at] else junction)),
    turn(order, junction),
  )

  meets_later(network, order, at, junction)
  if parents[at] is some(parent) and parent != junction {
    neighbors_meet(network, order, at, parent, junction)
  }
}

proof fn mark_is_found(
  network: Network,
  order: [Size],
  step: Int,
  reached_by: [Size?],
  junction: Size,
  at: Size,
) {
  require is_order(order, network.is_reference), turn(order, at) < step <= order.size
  require at < reached_by.size, reached_by[at] != junction
  claim found(network, order[..step], reached_by.with_item_at(at, some(junction)), junction)
    == found(network, order[..step], reached_by, junction) + Int(not network.links(junction, at))

  turns_are_places(network, order)
}
