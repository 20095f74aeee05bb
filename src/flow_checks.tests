import math
import random
import ./legacy { Solution }
import ./network { Junction, Line }
import ./samples { network_of, random_order, realistic_network }

// Junction 1 draws 2.5 MW and junction 2 draws 1.5. The second line points toward the reference.
fn lines_into_middle() -> Network { network_of(3, [(0, 1), (2, 1)]) }

test "the reference needn't balance, and the limit itself is allowed" {
  expect first_unbalanced(lines_into_middle(), [4.0, -1.5], 0.0) == none
  expect first_unbalanced(lines_into_middle(), [each(3.75, 4.25), -1.5], 0.25) == none
}

test "too much or too little at any other junction is found" {
  expect first_unbalanced(lines_into_middle(), [each(3.5, 4.5), -1.5], 0.25) == 1
  expect first_unbalanced(lines_into_middle(), [4.5, -2.0], 0.25) == 2
}

test "flows whose sum overflows don't balance" {
  largest = F64.max_value()
  expect first_unbalanced(lines_into_middle(), [largest, largest], largest) == 1
}

test "a surplus is found, and none is made up, whatever larger flows cancel beside it" (seed: u32) {
  var rng = random.new(seed), flows = List.filled_by(4, _ => 4.0 * rng.float())
  for _ in 0..rng.below(20) {
    circulating = F64(10).pow(17.0 * rng.float())
    flows.extend([circulating, -circulating])
  }

  rng.shuffle(edit flows)
  network = network_of(2, flows.map(_ => (0, 1)))
  surplus = math.exact_sum(flows + [network.junctions[1].power]).abs()
  expect first_unbalanced(network, flows, surplus + 1e-9) == none
  expect first_unbalanced(network, flows, surplus - 1e-9) == 1
}

expect display_error == 0.0005

// Junction 1 is a hub with two spokes. The right flows are 4.5, 1.5 and 0.5.
fn hub() -> Network { network_of(4, [(0, 1), (1, 2), (1, 3)]) }

test "errors that add up are found, on the line where they do" {
  expect doubtful_line(hub(), [2, 3, 1], [4.65, 1.575, 0.575], 0.1) == 0
}

test "errors that cancel are allowed, though their sizes add up to more than the limit" {
  expect doubtful_line(hub(), [2, 3, 1], [4.5, 1.575, 0.425], 0.1) == none
}

test "the check on accuracy gives up if solving again doesn't help" {
  Legacy.solve.answer_next(Solution { extra_terms: 0, operations: 1, flows: [0.0, 0.0, 0.0] })
  expect doubtful_line(hub(), [2, 3, 1], [4.5, 1.575, 0.425], 0.1) == 0
  expect Legacy.solve.calls.size == 1
}

test "an ordinary network isn't solved again" (seed: u32) {
  network = realistic_network(seed)
  order = random_order(network, seed)
  flows = Legacy.solve(network.is_reference, network.lines, network.powers(), order).flows
  expect doubtful_line(network, order, flows, 0.001) == none and Legacy.solve.calls.size == 1
}

test "rounding in huge flows adds up at a hub, but not at a reference" {
  is_reference = each(false, true)
  junctions = List.filled_by(6, i => Junction {
    name: "j{i}",
    power: [0.0, 0.0, 1e12, -1e12, 1e12, -1e12][i],
    is_marked_reference: i == 1 and is_reference,
  })

  lines = [0, 2, 3, 4, 5].map(from => Line { from: Size(from), to: 1, reactance: 1.0 })
  network = Network(junctions, lines)
  doubtful =
    doubtful_line(network, random_order(network, 0), [0.0, 1e12, -1e12, 1e12, -1e12], 0.001)
  expect (doubtful is none) == is_reference
}
