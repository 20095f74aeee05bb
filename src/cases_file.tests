import ./samples { network_of }
import ./statements { BadFile }

// Lines 0, 2 and 3 are parallel.
fn parse_cases(text: Str) -> List<Case> {
  base = network_of(4, [(0, 1), (1, 2), (1, 0), (0, 1), (2, 3)])
  parse(text, base, Routes(base))
}

test "each change belongs to the case above it, and a case may have none" {
  cases = parse_cases(
    "# Monday\rcase a\r\nout j2 j1 # for repair\u{2028}power j3 -2.5\n\ncase A\ncase b\npower j3 1\nout j1 j2"
  )

  expect cases == [
    Case {
      name: "a",
      changes: Changes { lines_out: Set.of([1]), powers: Map.of_pairs([(3, -2.5)]) },
    },
    Case { name: "A" },
    Case {
      name: "b",
      changes: Changes { lines_out: Set.of([1]), powers: Map.of_pairs([(3, 1.0)]) },
    },
  ]
  expect parse_cases("# None today") == []
}

test "N counts in the base's file order, either way round, whatever else is out" {
  cases = parse_cases("case a\nout j1 j0 1\nout j0 j1 2\nout j3 j2 1\ncase b\nout j1 j0 3")
  expect cases.map(case => case.changes.lines_out.keys()) == [[0, 2, 4], [3]]
}

test "a change before the first case is refused" {
  expect parse_cases("\n{each("out j1 j2", "out j0 j1 1", "power j1 0")}\ncase a") fails BadFile {
    line_number: 2,
    problem: :change_before_case,
  }
}

fn problem_with(statement: Str) -> Problem? {
  _ = parse_cases(
    "case a\ncase b\nout j1 j2\nout j0 j1 2\npower j1 5\n{statement}\n"
  ) catch BadFile(e) {
    expect e.line_number == 6
    return e.problem
  }

  none
}

expect problem_with("out j0 j1 3") == none

expect problem_with(each("case", "case c d", "out j2", "out j2 j3 1 1", "power j2", "line j2 j3 1"))
  == :not_a_case_statement

expect problem_with("out j2 j3 -1") == :not_a_line_number("-1")
expect problem_with("out j2 j3 1.0") == :not_a_line_number("1.0")
expect problem_with("power j2 nan") == :not_a_number("nan")
expect problem_with("case a") == :repeated_case("a")
expect problem_with(each("out j9 j1", "out j1 j9", "power j9 0")) == :unknown_junction("j9")
expect problem_with(each("out j0 j3", "out j0 j3 1")) == :unknown_line("j0", "j3")
expect problem_with("out j1 j1") == :unknown_line("j1", "j1")
expect problem_with("out j0 j1 0") == :unknown_line_number("j0", "j1", 0)
expect problem_with("out j0 j1 4") == :unknown_line_number("j0", "j1", 4)
expect problem_with("out j2 j3 2") == :unknown_line_number("j2", "j3", 2)
expect problem_with("out j0 j1") == :ambiguous_line("j0", "j1")
expect problem_with(each("out j2 j1", "out j2 j1 1")) == :out_twice("j2", "j1")
expect problem_with("out j1 j0 2") == :out_twice("j1", "j0")
expect problem_with("power j1 5") == :power_twice("j1")
