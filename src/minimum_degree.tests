import ./model { Model }
import ./samples { chain_numbered_from_middle, network_of, plain_or_realistic_network }

test "each step takes the first junction that has the fewest connections then" (seed: u32) {
  network = plain_or_realistic_network(seed)
  var model = Model(network)
  for junction in order(network) {
    expect model.left().min_by(other => model.neighbors(other).size) == junction
    model.eliminate(junction)
  }

  expect model.left().is_empty()
}

test "a chain is taken from its end, however it's numbered" {
  expect order(chain_numbered_from_middle()) == [4, 2, 1, 3, 5]
}

test "a connection that elimination adds counts against a junction" {
  // Each of 1, 2 and 3 joins each of 4, 5 and 6. Taking 1 raises the last three to 4 connections,
  // and taking 2 brings them back to 3.
  var ends: List<(Size, Size)> = [(0, 1)]
  for a in 1..=3 {
    for b in 4..=6 { ends.push((a, b)) }
  }

  expect order(network_of(7, ends)) == [1, 2, 3, 4, 5, 6]
}

test "references alone leave nothing to order" { expect order(network_of(each(0, 1, 3), [])) == [] }
