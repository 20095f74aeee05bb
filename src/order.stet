// What makes a list of junctions an order for a network's equations.

// Every junction is there exactly once, apart from the references, and nothing else is.
pub spec fn is_order(order: [Size], is_reference: [Bool]) -> Bool {
  (every junction in order { junction < is_reference.size })
    and every junction, skipped in is_reference {
      order.count_of(junction) == if skipped { 0 } else { 1 }
    }
}
