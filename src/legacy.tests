// These tests call the real C code, in its sandbox.

fn lines_between(ends: [(Size, Size)]) -> List<Line> {
  ends.map(((from, to)) => Line { from, to, reactance: 1.0 })
}

test "junctions with fewer connections come first, and ties go by number" {
  lines = lines_between([(0, 1), (1, 2), (1, 3), (1, 4), (2, 3)])
  expect Legacy.order_by_connections([true, false, false, false, false], lines) == [4, 2, 3, 1]
}

test "parallel lines are one connection, and a line to the reference is none" {
  lines = lines_between([(0, 1), (1, 2), (2, 1), (1, 2), (2, 3)])
  expect Legacy.order_by_connections([true, false, false, false], lines) == [1, 3, 2]
}

test "a network of references has nothing to order" {
  expect Legacy.order_by_connections([], []) == []
  expect Legacy.order_by_connections([true, true], []) == []
}

fn are_near(flows: [F64], expected: [F64]) -> Bool {
  flows.size == expected.size and every i, flow in flows { flow.is_near(expected[i], 1e-9) }
}

test "power divides between two routes by their reactances" {
  // The direct route has 0.1 and the other 0.3, so they carry three quarters and a quarter.
  lines = [
    Line { from: 0, to: 2, reactance: 0.1 },
    Line { from: 0, to: 1, reactance: 0.2 },
    Line { from: 2, to: 1, reactance: 0.1 },
  ]

  solution = Legacy.solve([true, false, false], lines, [0.0, 0.0, -100.0], each([1, 2], [2, 1]))
  expect are_near(solution.flows, [75.0, 25.0, -25.0])
}

test "parallel lines share a flow, and each island has its own reference" {
  lines = lines_between([(0, 1), (1, 2), (2, 1), (3, 4)])
  powers = [999.0, 0.0, -10.0, 7.0, 999.0]
  solution = Legacy.solve([true, false, false, false, true], lines, powers, [2, 3, 1])
  expect are_near(solution.flows, [10.0, 5.0, -5.0, 7.0])
  expect solution.extra_terms == 0
}

test "eliminating a hub first connects all its spokes, and last connects none" {
  is_reference = [true, false, false, false, false]
  lines = lines_between([(0, 1), (1, 2), (1, 3), (1, 4)])
  powers = [0.0, -1.0, -2.0, -3.0, -4.0]

  // A junction with d connections left costs d (d + 7) / 2 + 1 operations.
  first = Legacy.solve(is_reference, lines, powers, [1, 2, 3, 4])
  expect first.extra_terms == 3 and first.operations == 16 + 10 + 5 + 1
  expect are_near(first.flows, [10.0, 2.0, 3.0, 4.0])

  last = Legacy.solve(is_reference, lines, powers, [2, 3, 4, 1])
  expect last.extra_terms == 0 and last.operations == 5 + 5 + 5 + 1
  expect are_near(last.flows, [10.0, 2.0, 3.0, 4.0])
}

test "a series capacitor can stop one order and not another" {
  lines = [Line { from: 0, to: 1, reactance: 0.5 }, Line { from: 1, to: 2, reactance: -0.5 }]
  expect Legacy.solve([true, false, false], lines, [0.0, 0.0, -8.0], [1, 2]) fails :zero_pivot(1)
  expect Legacy.solve([true, false, false], lines, [0.0, 0.0, -8.0], [2, 1]).flows == [8.0, 8.0]
}

test "a pivot that's only rounding error counts as 0" {
  // 1/0.3 + 1/2.7 - 1/0.27 is 0, but not in floating point.
  lines = [0.3, 2.7, -0.27].map(reactance => Line { from: 0, to: 1, reactance })
  expect Legacy.solve([true, false], lines, [0.0, 1.0], [1]) fails :zero_pivot(1)
}

test "a pivot counts as 0 up to 1e-14 of the junction's susceptances" {
  // The susceptances add up to 2, and the pivot is about `gap`.
  (gap, is_zero) = each((1.8e-14, true), (2.2e-14, false))
  lines = [1.0, -1.0 - gap].map(reactance => Line { from: 0, to: 1, reactance })
  if is_zero {
    expect Legacy.solve([true, false], lines, [0.0, 1.0], [1]) fails :zero_pivot(1)
  } else {
    expect Legacy.solve([true, false], lines, [0.0, 1.0], [1]) succeeds
  }
}

test "numbers too large to hold are reported" {
  (reactance, power) = each((1e-320, 1.0), (1e300, 1e300))
  lines = [Line { from: 0, to: 1, reactance }]
  expect Legacy.solve([true, false], lines, [0.0, power], [1]) fails :overflow
}

test "an order that misses or repeats a junction, or has a reference, is refused" {
  order: List<Size> = each([1], [1, 1], [1, 2, 2], [0, 1, 2], [1, 3])
  lines = lines_between([(0, 1), (1, 2)])
  expect Legacy.solve([true, false, false], lines, [0.0, 0.0, 0.0], order) fails BadOrder {}
}
