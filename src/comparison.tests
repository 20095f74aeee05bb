import ./legacy { Legacy }
import ./network { Junction, Line }
import ./samples {
  chain_numbered_from_middle, network_of, network_that_suits_the_old_order, random_network,
  realistic_network, three_in_a_row,
}

fn solution(extra_terms: Size, flows: List<F64>) -> Solution {
  Solution { extra_terms, operations: 1, flows }
}

test "a tie in terms is adopted, and one more term isn't" {
  expect judge(solution(5, [1.0]), solution(each(0, 4, 5), [1.0]), 0.0) == :adopted
  expect judge(solution(5, [1.0]), solution(6, [1.0]), 0.0) == :adds_more_terms
}

test "one line outside the tolerance is enough to refuse, in either direction" {
  by_old = solution(5, [1.0, -8.0, 3.0])
  expect judge(by_old, solution(0, [1.25, -8.25, 2.75]), 0.25) == :adopted
  expect judge(by_old, solution(each(0, 6), [1.0, each(-8.5, -7.5, 8.0), 3.0]), 0.25)
    == :flows_differ
}

test "flows whose difference overflows don't agree" {
  largest = F64.max_value()
  expect judge(solution(0, [largest]), solution(0, [-largest]), largest) == :flows_differ
}

test "the new order is adopted when it saves a term" {
  comparison = Comparison(chain_numbered_from_middle(), 1e-6)
  expect comparison.old_trial.order == [4, 5, 1, 2, 3] and comparison.old_trial.predicted_terms == 1
  expect comparison.is_adopted() and comparison.chosen().order == [4, 2, 1, 3, 5]
  expect comparison.chosen().predicted_terms == 0
}

test "the old order is kept when minimum degree adds more terms" {
  comparison = Comparison(network_that_suits_the_old_order(), 1e-6)
  expect comparison.challenge is :solved(new_trial, :adds_more_terms)
    and new_trial.predicted_terms == 3
  expect not comparison.is_adopted() and comparison.chosen().order == [3, 4, 5, 7, 1, 2, 6]
}

test "the old order is kept when the solver gives other flows for the new one" {
  Legacy.solve.answer_next(solution(0, [4.0, 1.0, 0.5]))
  Legacy.solve.answer_next(solution(0, [4.0, 1.1, 0.4]))
  comparison = Comparison(network_of(3, [(0, 1), (1, 2), (1, 2)]), 1e-6)
  expect comparison.challenge is :solved(_, :flows_differ) and not comparison.is_adopted()
}

test "the old order is kept when only the new one's flows don't balance" {
  Legacy.solve.answer_next(solution(0, [4.0, 1.5]))
  Legacy.solve.answer_next(solution(0, [4.0, 1.6]))
  comparison = Comparison(three_in_a_row(), 1e-6)
  expect comparison.challenge is :untrusted(:unbalanced(1)) and not comparison.is_adopted()
}

// The capacitor cancels junction 2's own term, unless junction 1 goes first, as in the old order.
test "the old order is kept when only the new one meets a zero pivot" {
  junctions = List.filled_by(6, i => Junction { name: "j{i}", power: -1.0 })
  var lines: List<Line> = [Line { from: 0, to: 2, reactance: -1.0 }]
  for (from, to) in [(4, 2), (2, 1), (1, 3), (3, 5), (5, 0)] {
    lines.push(Line { from, to, reactance: 1.0 })
  }

  comparison = Comparison(Network(junctions, lines), 1e-6)
  expect comparison.challenge is :unsolved(:zero_pivot(2))
  expect not comparison.is_adopted() and comparison.chosen().order == comparison.old_trial.order
}

// No line's reactance is cancelled in either network, so the new order always solves it.
test "on plain and realistic networks the flows agree, so the terms decide" (seed: u32) {
  for (network, tolerance) in [(random_network(seed), 1e-6), (realistic_network(seed), 0.001)] {
    comparison = Comparison(network, Tolerance(tolerance))
    :solved(new_trial, _) = comparison.challenge else panic("the new order should solve it")
    expect comparison.is_adopted()
      == (new_trial.predicted_terms <= comparison.old_trial.predicted_terms)
  }
}
