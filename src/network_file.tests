import ./samples { file_of, plain_or_realistic_network, with_any_layout }

test "a file can have comments, blank lines, CR LF, and a line before its junctions" {
  network = parse(
    "\u{feff}# Two yards\r\nline yard#1 Süd -2.5e-1 # a capacitor\r\n\r\n"
      + "  junction\tyard#1 -40\r\njunction Süd 0 reference"
  )

  expect network.junctions.map(junction => (junction.name, junction.power))
    == [("yard#1", -40.0), ("Süd", 0.0)]
  expect network.lines == [Line { from: 0, to: 1, reactance: -0.25 }]
  expect network.is_reference == [false, true]
}

test "a line may end in a rating" {
  network = parse("junction a 0\njunction b 1\nline a b 0.04 120 # summer\nline a b 0.04 # 120")
  expect network.lines.map(line => line.rating) == [120.0, none]
}

test "a network reads back as it was written" (seed: u32) {
  network = plain_or_realistic_network(seed)
  parsed = parse(file_of(network))
  expect parsed.junctions == network.junctions and parsed.lines == network.lines
}

test "no statement is lost or added, whatever the comments and line endings" (seed: u32) {
  network = plain_or_realistic_network(seed)
  parsed = parse(with_any_layout(file_of(network), seed))
  expect parsed.junctions == network.junctions and parsed.lines == network.lines
}

test "a mistake is reported on its own line, whatever the comments and line endings" (seed: u32) {
  network = plain_or_realistic_network(seed)
  line_number = network.junctions.size + network.lines.size + 1
  expect parse(with_any_layout("{file_of(network)}bus", seed)) fails BadFile {
    line_number,
    problem: :not_a_statement,
  }
}

fn problem_with(statement: Str) -> Problem? {
  _ = parse("junction a 0 reference\njunction b 1\n{statement}\nline a b 1\n") catch e {
    expect e.line_number == 3
    return e.problem
  }

  none
}

expect problem_with("junction c 1 reference") == none
expect problem_with("bus c 1") == :not_a_statement
expect problem_with("junction c") == :not_a_statement
expect problem_with("junction c 1 slack") == :not_a_statement
expect problem_with("line a b 1 2") == none
expect problem_with("line a b 1 2 3") == :not_a_statement
expect problem_with("line a b 1 {each("0", "-0.0", "-5")}") == :rating_not_positive
expect problem_with("line a b 1 inf") == :not_a_number("inf")
expect problem_with("junction c nan") == :not_a_number("nan")
expect problem_with("line a b 1e999") == :not_a_number("1e999")
expect problem_with("line a b -0.0") == :zero_reactance
expect problem_with("junction b 2") == :repeated_junction("b")
expect problem_with("junction \u{feff}b 2 {each("", "reference")}") == :name_begins_with_mark("b")
expect problem_with("line a \u{feff}b 1") == :name_begins_with_mark("b")
expect problem_with("junction c\u{feff} 1") == none
expect problem_with("line c a 1") == :unknown_junction("c")
expect problem_with("line a B 1") == :unknown_junction("B")
expect problem_with("line b b 1") == :line_to_itself("b")
expect problem_with("junction c 1 reference\nline c b 1") == :second_reference("c", "a")
