import ./legacy { Legacy, Solution }
import ./samples { network_of }

// Real flows are the same to six places, which would hide a mix-up of the columns.
test "each order's flows go in its own column" {
  Legacy.solve.answer_next(Solution { extra_terms: 0, operations: 6, flows: [4.0, 1.0, 0.5] })
  Legacy.solve.answer_next(Solution { extra_terms: 0, operations: 6, flows: [4.0, 1.25, 0.25] })
  network = network_of(3, [(0, 1), (1, 2), (1, 2)])
  expected = """
    From  To  Old order  New order  Difference
    j0    j1   4.000000   4.000000           0
    j1    j2   1.000000   1.250000        0.25
    j1    j2   0.500000   0.250000        0.25

    """

  expect flows(network, Comparison(network, 0.001)) == expected
}
