import ./network { Line }
import ./samples { network_of }
import ./statements { BadFile }

// Lines 0, 2 and 3 are parallel.
fn parse_cases(text: Str) -> List<Case> {
  base = network_of(4, [(0, 1), (1, 2), (1, 0), (0, 1), (2, 3)])
  parse(text, base, Routes(base))
}

test "each change belongs to the case above it, and a case may have none" {
  cases = parse_cases(
    "# Monday\rcase a\r\nout j2 j1 # for repair\u{2028}power j3 -2.5\n\ncase A\ncase b\npower j3 1\nout j1 j2"
  )

  expect cases == [
    Case {
      name: "a",
      changes: Changes { lines_out: Set.of([1]), powers: Map.of_pairs([(3, -2.5)]) },
    },
    Case { name: "A" },
    Case {
      name: "b",
      changes: Changes { lines_out: Set.of([1]), powers: Map.of_pairs([(3, 1.0)]) },
    },
  ]
  expect parse_cases("# None today") == []
}

test "N counts in the base's file order, either way round, whatever else is out" {
  cases = parse_cases("case a\nout j1 j0 1\nout j0 j1 2\nout j3 j2 1\ncase b\nout j1 j0 3")
  expect cases.map(case => case.changes.lines_out.keys()) == [[0, 2, 4], [3]]
}

test "new lines keep their case's order and their own direction, and each case has its own" {
  cases = parse_cases("case a\nin j3 j0 -0.5 40\nin j0 j1 2 # 40\ncase b\ncase c\nin j0 j3 1")
  expect cases.map(case => case.changes.lines_in) == [
    [
      Line { from: 3, to: 0, reactance: -0.5, rating: 40.0 },
      Line { from: 0, to: 1, reactance: 2.0 },
    ],
    [],
    [Line { from: 0, to: 3, reactance: 1.0 }],
  ]
}

test "out names only the base's lines, wherever it stands" {
  cases = parse_cases(each("case a\nin j1 j2 1\nout j1 j2", "case a\nout j1 j2\nin j1 j2 1"))
  expect cases[0].changes
    == Changes { lines_out: Set.of([1]), lines_in: [Line { from: 1, to: 2, reactance: 1.0 }] }
  expect parse_cases("case a\nin j1 j2 1\nout j1 j2 2") fails BadFile {
    line_number: 3,
    problem: :unknown_line_number("j1", "j2", 2),
  }
}

test "a second new line between two junctions is refused, either way round" {
  (from, to) = each(("j0", "j3"), ("j3", "j0"))
  expect parse_cases("case a\nin j0 j3 1\nin j0 j2 1\nin {from} {to} 2 50") fails BadFile {
    line_number: 4,
    problem: :in_twice(from, to),
  }
}

test "a change before the first case is refused" {
  change = each("out j1 j2", "out j0 j1 1", "power j1 0", "in j0 j3 1", "in j0 j3 1 40")
  expect parse_cases("\n{change}\ncase a") fails BadFile {
    line_number: 2,
    problem: :change_before_case,
  }
}

fn problem_with(statement: Str) -> Problem? {
  _ = parse_cases(
    "case a\ncase b\nout j1 j2\nout j0 j1 2\npower j1 5\n{statement}\n"
  ) catch BadFile(e) {
    expect e.line_number == 6
    return e.problem
  }

  none
}

expect problem_with("out j0 j1 3") == none

expect problem_with(each("case", "case c d", "out j2", "out j2 j3 1 1", "power j2", "line j2 j3 1"))
  == :not_a_case_statement

expect problem_with("out j2 j3 -1") == :not_a_line_number("-1")
expect problem_with("out j2 j3 1.0") == :not_a_line_number("1.0")
expect problem_with("power j2 nan") == :not_a_number("nan")
expect problem_with("case a") == :repeated_case("a")
expect problem_with(each("out j9 j1", "out j1 j9", "power j9 0")) == :unknown_junction("j9")
expect problem_with(each("out j0 j3", "out j0 j3 1")) == :unknown_line("j0", "j3")
expect problem_with("out j1 j1") == :unknown_line("j1", "j1")
expect problem_with("out j0 j1 0") == :unknown_line_number("j0", "j1", 0)
expect problem_with("out j0 j1 4") == :unknown_line_number("j0", "j1", 4)
expect problem_with("out j2 j3 2") == :unknown_line_number("j2", "j3", 2)
expect problem_with("out j0 j1") == :ambiguous_line("j0", "j1")
expect problem_with(each("out j2 j1", "out j2 j1 1")) == :out_twice("j2", "j1")
expect problem_with("out j1 j0 2") == :out_twice("j1", "j0")
expect problem_with("power j1 5") == :power_twice("j1")
expect problem_with(each("in", "in j0 j3", "in j0 j3 1 40 2")) == :not_a_case_statement
expect problem_with(each("in j9 j1 1", "in j1 j9 1")) == :unknown_junction("j9")
expect problem_with("in j1 j1 1") == :line_to_itself("j1")
expect problem_with("in j0 j3 {each("0", "-0.0")}") == :zero_reactance
expect problem_with("in j0 j3 1 {each("0", "-5")}") == :rating_not_positive
expect problem_with(each("in j0 j3 1e999", "in j0 j3 1 1e999")) == :not_a_number("1e999")
