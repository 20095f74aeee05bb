// The new ordering (Tinney's second scheme). It eliminates the junctions on paper, so that each
// choice counts the connections that the earlier ones added.
part proofs/minimum_degree

import ./elimination { are_connected, degree, has_fewest, is_minimum_degree }
import ./network { Network, is_symmetric }
import ./order { is_order }
import ./waiting { Waiting }

spec fn are_all_connected(junctions: Set<Size>, connections: [Set<Size>]) -> Bool {
  every a in junctions {
    a < connections.size and every b in junctions { a == b or connections[a].has(b) }
  }
}

// Connects `junction` to each of `others` but itself.
fn connect(edit connections: [Set<Size>], junction: Size, others: Set<Size>) {
  proved require junction < connections.size and every other in others { other < connections.size }
  claim every a, listed in connections {
    every b: Size {
      listed.has(b)
        == ((old connections)[a].has(b)
          or (a != b and ((a == junction and others.has(b)) or (b == junction and others.has(a)))))
    }
  }

  claim every a, listed in connections {
    a == junction or others.has(a) or listed.size == (old connections)[a].size
  }

  for other in others {
    invariant every a, listed in connections {
      every b: Size {
        listed.has(b)
          == ((old connections)[a].has(b)
            or (a != b
              and ((a == junction and others.has(b) and not _rest.has(b))
                or (b == junction and others.has(a) and not _rest.has(a)))))
      }
    }

    if other == junction { continue }
    connections[junction].add(other)
    connections[other].add(junction)
  }
}

// Two junctions that remain are connected if they were before, or if both were its neighbors.
spec fn is_eliminated(junction: Size, before: [Set<Size>], after: [Set<Size>]) -> Bool {
  junction < before.size and after.size == before.size and every a, listed in after {
    every b: Size {
      listed.has(b)
        == (a != junction
          and b != junction
          and a != b
          and (before[a].has(b) or (before[junction].has(a) and before[junction].has(b))))
    }
  }
}

// Removes a junction, and connects its neighbors to each other. Returns the neighbors.
//
// `joined` is the neighbors that the last step returned. They're connected to each other already.
// Late in a large network they're nearly all of this step's too, so skipping them saves most of the
// work.
fn eliminate(edit connections: [Set<Size>], junction: Size, joined: Set<Size>) -> Set<Size> {
  proved require junction < connections.size and is_symmetric(connections)
  proved require are_all_connected(joined, connections)
  claim identical(result, (old connections)[junction])
  claim is_symmetric(connections) and are_all_connected(result, connections)
  claim is_eliminated(junction, old connections, connections)
  claim every a, listed in connections {
    a == junction or result.has(a) or listed.size == (old connections)[a].size
  }

  neighbors = replace(edit connections[junction], Set())
  for neighbor in neighbors {
    // Two neighbors are connected once the loop has passed one of them that isn't in `joined`.
    invariant every a, listed in connections {
      every b: Size {
        listed.has(b)
          == (a != junction
            and a != b
            and if b == junction {
              _rest.has(a)
            } else {
              (old connections)[a].has(b)
                or (neighbors.has(a)
                  and neighbors.has(b)
                  and not (_rest.has(a) and _rest.has(b))
                  and not (_rest.has(a) and joined.has(b))
                  and not (_rest.has(b) and joined.has(a)))
            })
      }
    }

    connections[neighbor].swap_remove(junction)
    if not joined.has(neighbor) { connect(edit connections, neighbor, neighbors) }
  }

  neighbors
}

// A network that's partly eliminated.
type Remainder { connections: List<Set<Size>>, waiting: Waiting, last_joined: Set<Size> }
  claim is_symmetric(@connections) and are_all_connected(@last_joined, @connections)
  // No degree is out of date, and nothing is connected to a junction that has gone.
  claim @waiting.degrees.size == @connections.size and every junction, others in @connections {
    if @waiting.degrees[junction] is some(recorded) {
      recorded == others.size
    } else {
      others.is_empty()
    }
  }

spec fn Remainder.has(self, junction: Int) -> Bool {
  0 <= junction < @waiting.degrees.size and @waiting.degrees[junction] is not none
}

fn Remainder.new(network: Network) -> Remainder {
  claim identical(result.connections, network.connections())
  claim every junction, is_reference in network.is_reference {
    result.has(junction) == not is_reference
  }

  connections = network.connections()
  var waiting = Waiting(connections.size)
  for junction, others in connections {
    invariant every j, recorded in waiting.degrees {
      recorded
        == if j < junction and not network.is_reference[j] {
          some(connections[j].size)
        } else {
          none
        }
    }

    if not network.is_reference[junction] { waiting.put(junction, others.size) }
  }

  Remainder { connections, waiting, last_joined: Set() }
}

// Whether `junction` is the first of those that are left with the fewest connections.
spec fn Remainder.is_next(self, junction: Size) -> Bool {
  @has(junction) and every j, others in @connections {
    if @has(j) {
      @connections[junction].size < others.size
        or (@connections[junction].size == others.size and junction <= j)
    }
  }
}

// Eliminates a junction that has the fewest connections now. Returns none if none is left.
fn Remainder.eliminate_next(edit self) -> Size? {
  claim @connections.size == old @connections.size
  claim every j in 0..@connections.size { @has(j) == ((old self).has(j) and result != j) }
  claim if result is some(junction) {
    (old self).is_next(junction) and is_eliminated(junction, old @connections, @connections)
  } else {
    every j in 0..@connections.size { not @has(j) }
  }

  junction = try @waiting.pop()
  @last_joined = eliminate(edit @connections, junction, @last_joined)
  spec before = @waiting.degrees
  for neighbor in @last_joined {
    invariant every j, recorded in @waiting.degrees {
      recorded
        == if @last_joined.has(j) and not _rest.has(j) {
          some(@connections[j].size)
        } else {
          before[j]
        }
    }

    @waiting.put(neighbor, @connections[neighbor].size)
  }

  junction
}

// Whether these are the connections that the network has once `gone` have been eliminated.
spec fn are_current(connections: [Set<Size>], network: Network, gone: [Size]) -> Bool {
  connections.size == network.junctions.size and every a, listed in connections {
    every b in 0..connections.size { listed.has(b) == are_connected(network, gone, a, b) }
  }
}

pub fn order(network: Network) -> List<Size> {
  claim is_order(result, network.is_reference)
  claim is_minimum_degree(network, result)

  var remainder = Remainder(network), order = List<Size>()
  loop {
    invariant remainder.connections.size == network.is_reference.size
    invariant every done in order { done < network.is_reference.size }
    invariant every j, is_reference in network.is_reference {
      order.count_of(j) + Int(remainder.has(j)) == Int(not is_reference)
    }

    // The sets keep up with the definition, so a choice that's right for them is right for it.
    invariant are_current(remainder.connections, network, order)
      and is_minimum_degree(network, order)

    spec before = remainder
    junction = remainder.eliminate_next() else return order
    proof next_has_fewest(before, network, order, junction)
    proof stays_current(before.connections, remainder.connections, network, order, junction)
    order.push(junction)
  }
}
