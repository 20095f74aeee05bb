// What makes a list of junctions an order for a network's equations.

// Every junction is there exactly once, apart from the references, and nothing else is.
pub spec fn is_order(order: [Size], is_reference: [Bool]) -> Bool {
  (every junction in order { junction < is_reference.size })
    and every junction, skipped in is_reference {
      order.count_of(junction) == if skipped { 0 } else { 1 }
    }
}

// Tests a list that nothing is proved about, such as one from the C module.
pub fn is_valid(order: [Size], is_reference: [Bool]) -> Bool {
  claim result == is_order(order, is_reference)

  var counts = List.filled(is_reference.size, 0)
  for at, junction in order {
    invariant counts.size == is_reference.size and every done in order[..at] { done < counts.size }
    invariant every j, count in counts { count == order[..at].count_of(j) }

    if junction >= counts.size { return false }
    counts[junction] += 1
  }

  every junction, count in counts {
    count == if is_reference[junction] { 0 } else { 1 }
  }
}

expect is_valid([2, 0], [false, true, false]) and is_valid([], [true]) and is_valid([], [])
expect not is_valid([2], [false, true, false])
expect not is_valid([2, 0, 2], [false, true, false])
expect not is_valid([2, 1, 0], [false, true, false])
expect not is_valid([2, 0, 3], [false, true, false])
