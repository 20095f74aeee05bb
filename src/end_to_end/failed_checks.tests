// What a comparison and a study do when the solver's answer can't be trusted.
import server/scenarios { CommandResult, read_file, run_command }
import ../legacy { Legacy, Solution }
import ./networks { hub_with_couplers, open_loop }
import ./setup { no_verdict, refusal, study_cases, with_files }

// Rounding loses 0.1 MW of the 500 here, and both orders lose the same.
test "flows that agree but don't balance get no verdict, unless the tolerance allows it"
    with scenarios {
  network = "junction a 0\njunction b 0\njunction c -500\nline a b 0.3\nline b c 1e-13"
  reason = "its flows don't balance at junction b"
  with_files(network, () => {
    expect run_command("net {each("", "--tolerance 0", "--tolerance 0.03")}") == no_verdict(reason)
    expect run_command("net --tolerance 0.1").exit_code == 0
  })
}

// Each junction is well within 0.001 MW of balance, but Dam Hub is 0.0065 MW out.
test "errors that add up on one line get no verdict, unless the tolerance allows it"
    with scenarios {
  reason = "its flows don't balance closely enough to trust the line from Dam to Hub"
  with_files(hub_with_couplers(100, 10, "1e-10", "999.998"), () => {
    expect run_command("--save order net {each("", "--tolerance 0", "--tolerance 0.006")}")
      == no_verdict(reason)
    expect read_file("order") == none

    expect run_command("--save order net --tolerance 0.008").exit_code == 0
    expect run_command("--order order net")
      == CommandResult { exit_code: 3, stdout: "Base fails: {reason}\n" }
  })
}

test "flows too large to hold get no verdict, unless the tolerance allows it" with scenarios {
  reason = "its numbers grow too large to hold"
  with_files("junction a 0\njunction b -100000000000000.01\nline a b 1", () => {
    expect run_command("net") == no_verdict(reason)
    expect run_command("net --tolerance 0.1").exit_code == 0
  })
}

test "a study's block fails if its errors add up on one line, and names that line" with scenarios {
  expected =
    "Base fails: its flows don't balance closely enough to trust the line from Dam to Hub\n"
  order = List.filled_by(100, i => "b{i + 1}\na{i + 1}\n").join("") + "Hub\n"
  with_files(hub_with_couplers(100, 10, "1e-10", "999.998"), order, () => {
    expect run_command("--order order net") == CommandResult { exit_code: 3, stdout: expected }
  })
}

test "a case whose flows are too large to hold fails, and the next still runs" with scenarios {
  expected = """
    Base: 0 extra terms, 1 operation
      Island Dam: 2 junctions, net -60.000 MW

    Case typo fails: its numbers grow too large to hold

    Case peak: 0 extra terms, 1 operation
      Island Dam: 2 junctions, net -120.000 MW
      Line Dam Mill: 120.000 MW, over its rating of 100.000

    """

  cases = "case typo\npower Mill -1e14\n\ncase peak\npower Mill -120\n"
  with_files("junction Dam 0\njunction Mill -60\nline Dam Mill 0.5 100\n", "Mill\n", cases, () => {
    expect study_cases() == CommandResult { exit_code: 3, stdout: expected }
  })
}

test "a block whose net power is too large to hold fails in the same words as a flow"
    with scenarios {
  with_files("junction a 1e308\njunction b 1e308\nline a b 1", "b", () => {
    expect run_command("--order order net --tolerance 1e300")
      == CommandResult { exit_code: 3, stdout: "Base fails: its numbers grow too large to hold\n" }
  })
}

test "a network with no solution gets no verdict, and no order is saved" with scenarios {
  reason = "its flows don't balance at junction B"
  with_files("{open_loop}\nline C A 0.003", () => {
    expect run_command("--flows --save order net") == no_verdict(reason)
    expect run_command("--order order net") == refusal(2, "order: no such file or folder")
  })
}

test "couplers that rounding doesn't spoil are solved, and hide no overload" with scenarios {
  expected = """
    Base: 0 extra terms, 31 operations
      Island Dam: 8 junctions, net -300.000 MW
      Line Dam Hub: 300.000 MW, over its rating of 299.700
      Line Hub a1: 100.000 MW
      Line a1 b1: 100.000 MW
      Line Hub a2: 100.000 MW
      Line a2 b2: 100.000 MW
      Line Hub a3: 100.000 MW
      Line a3 b3: 100.000 MW

    """

  with_files(hub_with_couplers(3, 100, "1e-6", "299.7"), "b1\na1\nb2\na2\nb3\na3\nHub\n", () => {
    expect run_command("--order order --flows net")
      == CommandResult { exit_code: 1, stdout: expected }
  })
}

// `answer_next` stands in for a bug in the C module.
test "if the C module fails a check, a comparison exits with 3 and saves nothing" with scenarios {
  with_files("junction a 0\njunction b -1\nline a b 1", () => {
    Legacy.order_by_connections.answer_next([0])
    expect run_command("net --save order")
      == refusal(3, "bug: the C module and the command disagree on what an order holds")

    Legacy.solve.answer_next(Solution { extra_terms: 1, operations: 1, flows: [1.0] })
    expect run_command("net --save order")
      == refusal(3, "bug: 0 extra terms were predicted, but the solver counted 1")
    expect read_file("order") == none
  })
}

// These answers stand in for rounding that spoils just the new order's flows.
test "if only the new order's flows fail a check, the report keeps the old one and says why"
    with scenarios {
  with_files("junction a 0\njunction b -1\nline a b 1", () => {
    Legacy.solve.answer_next(Solution { extra_terms: 0, operations: 1, flows: [1.0] })
    Legacy.solve.answer_next(Solution { extra_terms: 0, operations: 1, flows: [2.0] })
    result = run_command("net")
    expect result.exit_code == 1
    expect result.stdout.ends_with(
      "\nThe old order is kept, because the new one fails: its flows don't balance at junction b.\n"
    )
  })
}

// These answers stand in for a bug in the C module, and for a full machine.
test "a block that fails a check or runs out of memory takes one line" with scenarios {
  expected = """
    Base fails: bug: 0 extra terms were predicted, but the solver counted 1

    Case first fails: the C module ran out of memory

    Case second: 0 extra terms, 1 operation
      Island a: 2 junctions, net -1.000 MW

    """

  cases = "case first\ncase second"
  with_files("junction a 0\njunction b -1\nline a b 1", "b", cases, () => {
    Legacy.solve.answer_next(Solution { extra_terms: 1, operations: 1, flows: [1.0] })
    Legacy.solve.answer_next(legacy.OutOfMemory {})
    expect study_cases() == CommandResult { exit_code: 3, stdout: expected }
  })
}
