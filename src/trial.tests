import math
import random
import ./exact { exact_flows }
import ./flow_checks { first_unbalanced }
import ./model { Model }
import ./network { Junction, Line }
import ./samples {
  network_with_couplers, plain_or_realistic_network, random_network, random_order,
  realistic_network, three_in_a_row,
}

// Kirchhoff's two laws leave only one answer, so together they check the solver completely.
fn expect_kirchhoffs_laws(network: Network, max_surplus: F64, max_angle_error: F64) {
  for trial in [Trial.of_old_order(network, 0.001), Trial.of_new_order(network, 0.001)] {
    flows = trial.solution.flows
    var surplus = network.junctions.map(junction => junction.power)
    for i, line in network.lines {
      surplus[line.from] -= flows[i]
      surplus[line.to] += flows[i]
    }

    for junction in trial.order { expect surplus[junction].is_near(0.0, max_surplus) }

    // Spread the angles out from the references. Every route has to give the same one.
    var angles: List<F64?> =
      network.is_reference.map(is_reference => if is_reference { some(0.0) } else { none })
    while angles.any(angle => angle is none) {
      for i, line in network.lines {
        drop = flows[i] * line.reactance
        if angles[line.from] is some(angle) and angles[line.to] is none {
          angles[line.to] = angle - drop
        }

        if angles[line.to] is some(angle) and angles[line.from] is none {
          angles[line.from] = angle + drop
        }
      }
    }

    for i, line in network.lines {
      (some(from), some(to)) = (angles[line.from], angles[line.to]) else panic("all were reached")
      expect from.is_near(to + flows[i] * line.reactance, max_angle_error)
    }
  }
}

test "in either order, the flows balance at each junction and around each loop" (seed: u32) {
  expect_kirchhoffs_laws(random_network(seed), 1e-9, 1e-9)
}

// An angle can reach 100,000 here, and its rounding error is divided by reactances of 0.00001.
test "the flows obey Kirchhoff's laws with capacitors, bus ties and marked references" (seed: u32) {
  expect_kirchhoffs_laws(realistic_network(seed), 1e-4, 1e-9)
}

// Three to five lines whose reactances add up to 0, or nearly, with loads of any size.
fn cancelling_loop(edit rng: random.Rng) -> Network {
  var thousandths = List.filled_by(2 + rng.below(3), _ => 1 + rng.below(300))
  thousandths.push(-thousandths.sum())
  rng.shuffle(edit thousandths)
  size = thousandths.size
  var lines = List.filled_by(size, from => Line {
    from,
    to: (from + 1) % size,
    reactance: F64(thousandths[from]) / 1000.0,
  })

  if rng.below(2) == 0 { lines[0].reactance += F64(10).pow(-16.0 * rng.float()) }
  scale = F64(10).powi(rng.below(16))
  Network(List.filled_by(size, i => Junction { name: "j{i}", power: -scale * rng.float() }), lines)
}

test "flows that are accepted balance when added exactly, and can be held to the limit" (
  seed: u32,
) {
  var rng = random.new(seed)
  for _ in 0..50 {
    (network, limit) = (cancelling_loop(edit rng), if rng.below(2) == 0 { 0.001 } else { 0.5 })
    trial = Trial.of_new_order(network, limit) catch Unsolved(_) | Untrusted(_) { continue }
    flows = trial.solution.flows
    for flow in flows { expect flow.nextafter(2.0 * flow).is_near(flow, limit) }
    for junction in trial.order {
      terms = [network.junctions[junction].power, flows[junction - 1], -flows[junction]]
      expect math.exact_sum(terms).is_near(0.0, limit)
    }
  }
}

// The limit is drawn from around the solver's own error, since that's where a check goes wrong.
test "flows that are accepted are right to the limit, and those well within it are accepted" (
  seed: u32,
) {
  network = network_with_couplers(seed)
  (order, exact) = (random_order(network, seed), exact_flows(network))
  flows = Legacy.solve(network.is_reference, network.lines, network.powers(), order).flows
  error = List.filled_by(flows.size, line => (flows[line] - exact[line]).abs()).max() else 0.0
  for factor in [0.5, 0.99, 1.2, 2.1, 10.0] {
    limit = max(0.001, factor * error)
    trial = Trial.run(network, order, limit) catch Untrusted(_) {
      expect error > limit / 2.05 or first_unbalanced(network, flows, limit) is not none
      continue
    }

    for line, flow in trial.solution.flows {
      expect flow.is_near(exact[line], limit) and flow.round_to(3).is_near(exact[line], limit)
    }
  }
}

test "the old order goes by the connections at the start" (seed: u32) {
  network = plain_or_realistic_network(seed)
  model = Model(network)
  expect Trial.of_old_order(network, 0.001).order
    == model.left().sorted_by(junction => model.neighbors(junction).size)
}

// `answer_next` stands in for a bug in the C module.
test "a wrong order from the C module is refused before it's used" {
  order: List<Size> = each([1], [1, 2, 1], [0, 1, 2], [1, 3])
  Legacy.order_by_connections.answer_next(order)
  expect Trial.of_old_order(three_in_a_row(), 0.001) fails Mismatch.bad_order
  expect Legacy.solve never called
}

test "a count that differs from the prediction is refused" {
  Legacy.solve.answer_next(Solution { extra_terms: 1, operations: 6, flows: [4.0, 1.5] })
  expect Trial.of_new_order(three_in_a_row(), 0.001) fails Mismatch.terms(0, 1)
}
