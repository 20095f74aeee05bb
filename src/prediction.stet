// Predicts an order's extra terms from the connections alone, without eliminating anything.
//
// It builds the elimination tree, in which a junction's parent is the first to go of the neighbors
// that it has at its turn. A junction ends up connected to the earlier junctions that its lines
// lead to, and to everything on the way up the tree from them to itself. So the time taken is in
// proportion to the number of terms. (Liu, "The role of elimination trees in sparse
// factorization".)
import ./network { Network }
import ./order { is_order }

// An extra term is a pair of junctions that elimination connects, and no line does.
pub fn extra_terms(network: Network, order: [Size]) -> Size {
  proved require is_order(order, network.is_reference)

  connections = network.connections()
  var parents: List<Size?> = List.filled(connections.size, none)

  // The latest junction whose walks up the tree passed each junction. It's none before its turn.
  var reached_by: List<Size?> = List.filled(connections.size, none)
  var extra: Size = 0
  for junction in order {
    reached_by[junction] = junction
    for neighbor in connections[junction] {
      if reached_by[neighbor] is none { continue }

      var at = neighbor
      while reached_by[at] != junction {
        reached_by[at] = junction
        if not connections[junction].has(at) { extra += 1 }
        parent = parents[at] else junction
        parents[at] = parent
        at = parent
      }
    }
  }

  extra
}
