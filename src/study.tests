import ./exact { exact_flows }
import ./legacy { Legacy, Solution }
import ./network { Rating }
import ./model { Model }
import ./network_file
import ./samples {
  changes_with_or_without_new_lines, island_of, network_of, network_with_couplers,
  plain_or_realistic_network, random_changes, random_order, two_islands,
}

fn solved(take outcome: Outcome) -> Block {
  :solved(block) = take outcome else panic("it should be solved")
  block
}

fn block_of(text: Str, order: [Size], tolerance: Tolerance = 0.001) -> Block {
  solved(solve(network_file.parse(text), order, Changes {}, tolerance))
}

test "islands go by their references' file order, and add in the reference's own power" {
  block = block_of("junction a -8\njunction b -500\njunction c 1 reference\nline a c 1", [0])
  expect block.islands.map(island => (island.reference, island.junction_count, island.net_power))
    == [(1, 1, -500.0), (2, 2, -7.0)]
}

test "a line is overloaded, either way, only beyond its rating and the tolerance" {
  (power, is_over) = each((20.0, false), (20.5, false), (20.501, true))
  ends = each("a b", "b a")
  block = block_of("junction a 0\njunction b {power}\nline {ends} 1 20", [1], 0.5)
  expect block.flows[0].is_overloaded == is_over
  expect Outcome.solved(block).exit_code() == if is_over { 1 } else { 0 }
}

test "rounding never overloads a line that's at its rating, or hides a real overload" (seed: u32) {
  unrated = network_with_couplers(seed)
  (exact, excess) = (exact_flows(unrated), each(0.0, 0.002))
  lines = List.filled_by(exact.size, at => Line {
    ..unrated.lines[at],
    rating: Rating.of(exact[at].abs() - excess),
  })

  network = Network(unrated.junctions, lines)
  outcome = solve(network, random_order(network, seed), Changes {}, each(0.0, 1e-9, 0.001))
  :solved(block) = outcome else return
  for at, row in block.flows {
    expect row.is_overloaded == (excess > 0.0 and lines[at].rating is not none)
  }
}

test "a line with no rating is never overloaded" {
  block = block_of("junction a 0\njunction b 1e300\nline a b 1", [1], 1e290)
  expect not block.flows[0].is_overloaded
}

test "a net power that's too large to hold fails the block, even if its flows can be held" {
  network = network_file.parse("junction a 1e308\njunction b 1e308\nline a b 1")
  expect solve(network, [1], Changes {}, 0.001) is :failed(:untrusted(:too_large))
  expect solve(network, [1], Changes {}, 1e300) is :failed(:net_power_overflow)
}

// `answer_next` stands in for a bug in the C module.
test "the solver's answer is checked as it is in a comparison" {
  network = network_file.parse("junction a 0\njunction b -1\nline a b 1")
  Legacy.solve.answer_next(Solution { extra_terms: 1, operations: 1, flows: [1.0] })
  expect solve(network, [1], Changes {}, 0.001) is :failed(:mismatch(:terms(0, 1)))

  // The right flow is 1, and showing three decimals can add 0.0005 to an error.
  (flow, tolerance, exit_code) = each(
    (1.00049, 0.0, 0),
    (1.00051, 0.0, 3),
    (1.002, 0.0, 3),
    (1.2494, 0.25, 0),
    (1.25, 0.25, 3),
    (1.5, 0.25, 3),
  )

  Legacy.solve.answer_next(Solution { extra_terms: 0, operations: 1, flows: [flow] })
  expect solve(network, [1], Changes {}, Tolerance(tolerance)).exit_code() == exit_code
}

test "a part that's cut off takes its first junction, which leaves the order" {
  base = network_of(5, [(0, 4), (4, 3), (3, 2), (2, 1)])
  outcome = solve(base, [3, 4, 1, 2], Changes { lines_out: Set.of([1]) }, 0.001)
  expect outcome.exit_code() == 1

  block = solved(outcome)
  expect block.trial.order == [3, 4, 2]
    and block.flows.map(row => row.line) == [:of_base(0), :of_base(2), :of_base(3)]
  expect block.islands.map(island => (island.reference, island.is_cut_off))
    == [(0, false), (1, true)]
}

test "each island keeps the base's reference, or else is cut off and takes its first" (seed: u32) {
  base = plain_or_realistic_network(seed)
  changes = changes_with_or_without_new_lines(base, seed)
  var lines = List<Line>()
  for at, line in base.lines {
    if not changes.lines_out.has(at) { lines.push(line) }
  }

  lines.extend(changes.lines_in)
  outcome = solve(base, random_order(base, seed), changes, 0.001)
  joins_references = lines.any(line => {
    island_of(line.from, lines).count(junction => base.is_reference[junction]) > 1
  })

  expect (outcome is :failed(:joined_references(_))) == joins_references
  if joins_references { return }

  block = solved(outcome)
  expect block.flows.map(row => row.line.line_in(base)) == lines
  expect block.islands.sum(island => island.junction_count) == base.junctions.size
  for island in block.islands {
    members = island_of(island.reference, lines).keys().sorted()
    kept = members.first_where(junction => base.is_reference[junction])
    expect island.reference == (kept else members[0]) and island.is_cut_off == (kept is none)
    expect island.junction_count == members.size
    expect island.net_power
      == members.sum(junction => changes.powers.get(junction) else base.junctions[junction].power)
  }
}

test "a case costs what the model says, and never more operations than the base" (seed: u32) {
  base = plain_or_realistic_network(seed)
  (saved, changes) = (random_order(base, seed), random_changes(base, seed))
  solution = solved(solve(base, saved, changes, 0.001)).trial.solution
  expect solution.operations
    <= solved(solve(base, saved, Changes {}, 0.001)).trial.solution.operations

  var model = Model(changes.applied_to(base))
  for junction in saved {
    if model.left().has(junction) { model.eliminate(junction) }
  }

  expect solution.extra_terms == model.extra_terms and solution.operations == model.operations
}

fn tie(from: Size, to: Size) -> Line { Line { from, to, reactance: 0.5 } }

test "a new line joins a part up again, comes last, and is overloaded by its own rating" {
  base = network_file.parse("junction a 0\njunction b -1\njunction c -8\nline b c 1\nline a b 1")
  rated = Line { ..tie(2, 0), rating: 7.0 }
  block = solved(solve(base, [2, 1], Changes { lines_out: Set.of([0]), lines_in: [rated] }, 0.001))
  expect block.islands.map(island => (island.junction_count, island.is_cut_off)) == [(3, false)]
  expect block.flows == [
    LineFlow { line: :of_base(1), flow: 1.0, is_overloaded: false },
    LineFlow { line: :new(Box.of(rated)), flow: -8.0, is_overloaded: true },
  ]
}

test "a part that moves to another island takes its reference, even one that's later in the file" {
  changes = Changes { lines_out: Set.of([0]), lines_in: [tie(2, 4)] }
  block = solved(solve(two_islands(), [4, 2, 1], changes, 0.001))
  expect block.trial.order == [4, 2, 1]
  expect block.islands.map(island => (island.reference, island.junction_count, island.is_cut_off))
    == [(0, 1, false), (3, 4, false)]
}

test "parts that are only joined to each other are cut off as one" {
  changes = Changes { lines_out: Set.of([1, 2]), lines_in: [tie(4, 2)] }
  block = solved(solve(two_islands(), [4, 2, 1], changes, 0.001))
  expect block.trial.order == [4, 1]
  expect block.islands.map(island => (island.reference, island.junction_count, island.is_cut_off))
    == [(0, 2, false), (2, 2, true), (3, 1, false)]
}

test "a case that joins two of the base's references fails, and never reaches the solver" {
  changes = each(
    Changes { lines_in: [tie(3, 0)] },
    Changes { lines_in: [tie(2, 4)] },
    Changes { lines_out: Set.of([1]), lines_in: [tie(2, 4), tie(0, 2)] },
  )

  expect solve(two_islands(), [4, 2, 1], changes, 0.001)
    is :failed(:joined_references(TwoReferences { first: 0, second: 3 }))
  expect Legacy.solve never called
}
