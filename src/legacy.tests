// These tests call the real C code, in its sandbox.

fn lines_between(ends: [(Size, Size)]) -> List<Line> {
  ends.map(((from, to)) => Line { from, to, reactance: 1.0 })
}

test "junctions with fewer connections come first, and ties go by number" {
  lines = lines_between([(0, 1), (1, 2), (1, 3), (1, 4), (2, 3)])
  expect Legacy.order_by_connections([true, false, false, false, false], lines) == [4, 2, 3, 1]
}

test "parallel lines are one connection, and a line to the reference is none" {
  lines = lines_between([(0, 1), (1, 2), (2, 1), (1, 2), (2, 3)])
  expect Legacy.order_by_connections([true, false, false, false], lines) == [1, 3, 2]
}

test "a network of references has nothing to order" {
  expect Legacy.order_by_connections([], []) == []
  expect Legacy.order_by_connections([true, true], []) == []
}
