import ./samples { island_of, network_of, plain_or_realistic_network }

fn marking(network: Network, marked: [Int]) -> Network {
  var junctions = copy network.junctions
  for junction in marked { junctions[junction].is_marked_reference = true }
  Network(junctions, network.lines)
}

fn three_islands() -> Network { network_of(6, [(4, 2), (0, 4), (5, 1)]) }

test "an island's reference is its first junction, unless another is marked" {
  expect three_islands().is_reference == [true, true, false, true, false, false]
  expect marking(three_islands(), [4, 3]).is_reference == [false, true, false, true, true, false]
  expect three_islands().island_count() == 3
}

test "two marks in one island are refused" {
  expect marking(three_islands(), [2, 4, 5]) fails islands.TwoReferences { first: 2, second: 4 }
}

test "spreading along the lines from any junction reaches one reference, the marked or the first" (
  seed: u32,
) {
  network = plain_or_realistic_network(seed)
  for start in 0..network.junctions.size {
    reached = island_of(start, network.lines)
    expect reached.count(junction => network.is_reference[junction]) == 1

    members = reached.keys().sorted()
    marked = members.first_where(junction => network.junctions[junction].is_marked_reference)
    expect network.is_reference[marked else members[0]]
  }
}

test "connections leave out references, and count parallel lines once" {
  connections = network_of(4, [(0, 1), (1, 2), (2, 1), (3, 2)]).connections()
  expect connections.map(others => others.size) == [0, 1, 2, 1]
  expect connections[2].has(1) and connections[2].has(3)
}
