import ./model { Model }
import ./samples { network_of, network_of_either_kind, random_network, realistic_network }

// Kirchhoff's two laws leave only one answer, so together they check the solver completely.
fn expect_kirchhoffs_laws(network: Network, max_surplus: F64, max_angle_error: F64) {
  for trial in [Trial.of_old_order(network, 0.001), Trial.of_new_order(network, 0.001)] {
    flows = trial.solution.flows
    var surplus = network.junctions.map(junction => junction.power)
    for i, line in network.lines {
      surplus[line.from] -= flows[i]
      surplus[line.to] += flows[i]
    }

    for junction in trial.order { expect surplus[junction].is_near(0.0, max_surplus) }

    // Spread the angles out from the references. Every route has to give the same one.
    var angles: List<F64?> =
      network.is_reference.map(is_reference => if is_reference { some(0.0) } else { none })
    while angles.any(angle => angle is none) {
      for i, line in network.lines {
        drop = flows[i] * line.reactance
        if angles[line.from] is some(angle) and angles[line.to] is none {
          angles[line.to] = angle - drop
        }

        if angles[line.to] is some(angle) and angles[line.from] is none {
          angles[line.from] = angle + drop
        }
      }
    }

    for i, line in network.lines {
      (some(from), some(to)) = (angles[line.from], angles[line.to]) else panic("all were reached")
      expect from.is_near(to + flows[i] * line.reactance, max_angle_error)
    }
  }
}

test "in either order, the flows balance at each junction and around each loop" (seed: u32) {
  expect_kirchhoffs_laws(random_network(seed), 1e-9, 1e-9)
}

// An angle can reach 100,000 here, and its rounding error is divided by reactances of 0.00001.
test "so they do with capacitors, bus ties and marked references" (seed: u32) {
  expect_kirchhoffs_laws(realistic_network(seed), 1e-4, 1e-9)
}

test "the old order goes by the connections at the start" (seed: u32) {
  network = network_of_either_kind(seed)
  model = Model(network)
  expect Trial.of_old_order(network, 0.001).order
    == model.left().sorted_by(junction => model.neighbors(junction).size)
}

fn chain() -> Network { network_of(3, [(0, 1), (1, 2)]) }

// `answer_next` stands in for a bug in the C module.
test "a wrong order from the C module is refused before it's used" {
  order: List<Size> = each([1], [1, 2, 1], [0, 1, 2], [1, 3])
  Legacy.order_by_connections.answer_next(order)
  expect Trial.of_old_order(chain(), 0.001) fails Mismatch.bad_order
  expect Legacy.solve never called
}

test "a count that differs from the prediction is refused" {
  Legacy.solve.answer_next(Solution { extra_terms: 1, operations: 6, flows: [4.0, 1.5] })
  expect Trial.of_new_order(chain(), 0.001) fails Mismatch.terms(0, 1)
}
