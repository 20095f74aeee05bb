import ./legacy { Legacy, Solution }
import ./network_file

fn block_of(text: Str, order: [Size], tolerance: Tolerance = 0.001) -> Block {
  outcome = solve(network_file.parse(text), order, tolerance)
  :solved(block) = take outcome else panic("it should be solved")
  block
}

test "islands go by their references' file order, and add in the reference's own power" {
  block = block_of("junction a -8\njunction b -500\njunction c 1 reference\nline a c 1", [0])
  expect block.islands.map(island => (island.reference, island.junction_count, island.net_power))
    == [(1, 1, -500.0), (2, 2, -7.0)]
}

test "a line is overloaded, either way, only beyond its rating and the tolerance" {
  (power, is_over) = each((20.0, false), (20.5, false), (20.501, true))
  ends = each("a b", "b a")
  block = block_of("junction a 0\njunction b {power}\nline {ends} 1 20", [1], 0.5)
  expect block.flows[0].is_overloaded == is_over
  expect Outcome.solved(block).exit_code() == if is_over { 1 } else { 0 }
}

test "a line with no rating is never overloaded" {
  expect not block_of("junction a 0\njunction b 1e300\nline a b 1", [1]).flows[0].is_overloaded
}

test "a net power that's too large to hold fails the block" {
  network = network_file.parse("junction a 1e308\njunction b 1e308\nline a b 1")
  expect solve(network, [1], 0.001) is :failed(:unsolved(:overflow))
}

// `answer_next` stands in for a bug in the C module.
test "the solver's answer is checked as it is in a comparison" {
  network = network_file.parse("junction a 0\njunction b -1\nline a b 1")
  Legacy.solve.answer_next(Solution { extra_terms: 1, operations: 1, flows: [1.0] })
  expect solve(network, [1], 0.001) is :failed(:mismatch(:terms(0, 1)))

  (flow, tolerance, exit_code) =
    each((1.0005, 0.0, 0), (1.002, 0.0, 3), (1.25, 0.25, 0), (1.5, 0.25, 3))
  Legacy.solve.answer_next(Solution { extra_terms: 0, operations: 1, flows: [flow] })
  expect solve(network, [1], Tolerance(tolerance)).exit_code() == exit_code
}
