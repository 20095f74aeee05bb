import math
import random
import ./samples { network_of }

// Junction 1 draws 2.5 MW and junction 2 draws 1.5. The second line points toward the reference.
fn chain() -> Network { network_of(3, [(0, 1), (2, 1)]) }

test "the reference needn't balance, and the limit itself is allowed" {
  expect first_unbalanced(chain(), [4.0, -1.5], 0.0) == none
  expect first_unbalanced(chain(), [each(3.75, 4.25), -1.5], 0.25) == none
}

test "too much or too little at any other junction is found" {
  expect first_unbalanced(chain(), [each(3.5, 4.5), -1.5], 0.25) == 1
  expect first_unbalanced(chain(), [4.5, -2.0], 0.25) == 2
}

test "flows whose sum overflows don't balance" {
  largest = F64.max_value()
  expect first_unbalanced(chain(), [largest, largest], largest) == 1
}

test "a surplus is found, and none is made up, whatever larger flows cancel beside it" (seed: u32) {
  var rng = random.new(seed), flows = List.filled_by(4, _ => 4.0 * rng.float())
  for _ in 0..rng.below(20) {
    circulating = F64(10).pow(17.0 * rng.float())
    flows.extend([circulating, -circulating])
  }

  rng.shuffle(edit flows)
  network = network_of(2, flows.map(_ => (0, 1)))
  surplus = math.exact_sum(flows + [network.junctions[1].power]).abs()
  expect first_unbalanced(network, flows, surplus + 1e-9) == none
  expect first_unbalanced(network, flows, surplus - 1e-9) == 1
}
