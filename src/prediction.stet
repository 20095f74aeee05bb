// Predicts an order's extra terms from the connections alone, without eliminating anything.
//
// It builds the elimination tree, in which a junction's parent is the first to go of the neighbors
// that it has at its turn. A junction ends up connected to the earlier junctions that its lines
// lead to, and to everything on the way up the tree from them to itself. So the time taken is in
// proportion to the number of terms. (Liu, "The role of elimination trees in sparse
// factorization".)
part proofs/prediction

import ./elimination { are_connected, extra_term_count, extra_terms_with_earlier, is_extra_term }
import ./network { Network }
import ./order { is_order }

pub fn extra_terms(network: Network, order: [Size]) -> Size {
  proved require is_order(order, network.is_reference)
  claim result == extra_term_count(network, order)
  claim terminates

  connections = network.connections()
  var parents: List<Size?> = List.filled(connections.size, none)

  // The latest junction whose walks up the tree passed each junction. It's none before its turn.
  var reached_by: List<Size?> = List.filled(connections.size, none)
  var extra: Size = 0
  proof turns_are_places(network, order)
  for step, junction in order {
    invariant is_tree(network, order, parents, step) and are_marked(order, reached_by, step)
    invariant extra
      == range_list(0, step).sum(done => extra_terms_with_earlier(network, order, done))

    reached_by[junction] = junction
    spec before = extra
    prove turn(order, junction) == step
    neighbors = connections[junction]
    for neighbor in neighbors {
      invariant reached_by.size == connections.size and reached_by[junction] == junction
      invariant is_tree(network, order, parents, step) and are_marked(order, reached_by, step + 1)

      // Every walk so far has gone all the way up to `junction`.
      invariant are_walked(network, order, parents, reached_by, junction, junction)
      invariant extra == before + found(network, order[..step], reached_by, junction)
      invariant every start, mark in reached_by {
        if neighbors.has(start) and not _rest.has(start) and turn(order, start) < step {
          mark == junction
        }
      }

      if reached_by[neighbor] is none { continue }

      var at = neighbor
      spec marks = reached_by
      proof linked_meet(network, order, at, junction)
      while reached_by[at] != junction {
        decreases order.size - turn(order, at)
        invariant reached_by.size == connections.size and reached_by[junction] == junction
        invariant is_tree(network, order, parents, step) and are_marked(order, reached_by, step + 1)
        invariant are_walked(network, order, parents, reached_by, junction, at)
        invariant extra == before + found(network, order[..step], reached_by, junction)
        invariant at < reached_by.size and (at == junction or meets(network, order, at, junction))
        invariant at == neighbor or reached_by[neighbor] == junction
        invariant every other, mark in marks {
          if mark == junction { reached_by[other] == junction }
        }

        proof walk_goes_on(network, order, parents, junction, at)
        proof mark_is_found(network, order, step, reached_by, junction, at)
        reached_by[at] = junction
        if not neighbors.has(at) { extra += 1 }
        parent = parents[at] else junction
        parents[at] = parent
        at = parent
      }
    }

    proof turn_ends(network, order, parents, reached_by, step)
  }

  extra
}
