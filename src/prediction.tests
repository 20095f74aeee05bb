import ./legacy { Legacy }
import ./model { Model }
import ./samples { network_of, plain_or_realistic_network, random_order }

fn expect_three_counts_to_agree(network: Network, order: [Size]) {
  var model = Model(network)
  for junction in order { model.eliminate(junction) }

  powers = network.junctions.map(junction => junction.power)
  solution = Legacy.solve(network.is_reference, network.lines, powers, order)
  expect extra_terms(network, order) == model.extra_terms
  expect solution.extra_terms == model.extra_terms and solution.operations == model.operations
}

test "a ring of five needs two extra terms" {
  ring = network_of(6, [(0, 1), (1, 2), (2, 3), (3, 4), (4, 5), (5, 1)])
  expect extra_terms(ring, each([1, 2, 3, 4, 5], [2, 4, 1, 5, 3])) == 2
}

test "the prediction, the solver and the model agree for any order" (seed: u32, shuffle_seed: u32) {
  network = plain_or_realistic_network(seed)
  expect_three_counts_to_agree(network, random_order(network, shuffle_seed))
}

// Another order of one network is the same order of another, so this covers every order too.
test "the prediction, the solver and the model agree on every way to connect five junctions" {
  for choice in 0..1 << 10 {
    var ends = List<(Size, Size)>(), bits = choice
    for a in 1..=5 {
      ends.push((0, a))
      for b in 1..a {
        if bits % 2 == 1 { ends.push((a, b)) }
        bits /= 2
      }
    }

    expect_three_counts_to_agree(network_of(6, ends), [1, 2, 3, 4, 5])
  }
}
