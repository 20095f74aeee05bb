import ./legacy { Line, Solution }
import ./network { Junction }
import ./samples { network_of, random_order, realistic_network }

// Junction 1 is a hub with two spokes. The right flows are 4.5, 1.5 and 0.5.
fn hub() -> Network { network_of(4, [(0, 1), (1, 2), (1, 3)]) }

test "errors that add up are found, on the line where they do" {
  expect doubtful_line(hub(), [2, 3, 1], [4.65, 1.575, 0.575], 0.1) == 0
}

test "errors that cancel are allowed, though their sizes add up to more than the limit" {
  expect doubtful_line(hub(), [2, 3, 1], [4.5, 1.575, 0.425], 0.1) == none
}

test "it gives up if solving again doesn't help" {
  Legacy.solve.answer_next(Solution { extra_terms: 0, operations: 1, flows: [0.0, 0.0, 0.0] })
  expect doubtful_line(hub(), [2, 3, 1], [4.5, 1.575, 0.425], 0.1) == 0
  expect Legacy.solve.calls.size == 1
}

test "an ordinary network isn't solved again" (seed: u32) {
  network = realistic_network(seed)
  order = random_order(network, seed)
  flows = Legacy.solve(network.is_reference, network.lines, network.powers(), order).flows
  expect doubtful_line(network, order, flows, 0.001) == none and Legacy.solve.calls.size == 1
}

test "rounding in huge flows adds up at a hub, but not at a reference" {
  is_reference = each(false, true)
  junctions = List.filled_by(6, i => Junction {
    name: "j{i}",
    power: [0.0, 0.0, 1e12, -1e12, 1e12, -1e12][i],
    is_marked_reference: i == 1 and is_reference,
  })

  lines = [0, 2, 3, 4, 5].map(from => Line { from: Size(from), to: 1, reactance: 1.0 })
  network = Network(junctions, lines)
  doubtful =
    doubtful_line(network, random_order(network, 0), [0.0, 1e12, -1e12, 1e12, -1e12], 0.001)
  expect (doubtful is none) == is_reference
}
