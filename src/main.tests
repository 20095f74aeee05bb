// These tests run the real main, and the real C module, on a simulated machine.
import server/scenarios { CommandResult, read_file, run_command, write_file }
import ./islands
import ./legacy { Legacy, Solution }
import ./samples { changes_of_either_kind, fields_of, file_of, random_order, realistic_network }
import ./end_to_end/networks {
  coast, coast_base, coast_flows, coast_order, hub_with_couplers, open_loop, spur, spur_order,
}
import ./end_to_end/setup { no_verdict, refusal, study_cases, with_files }

// Rounding loses 0.1 MW of the 500 here, and both orders lose the same.
test "flows that agree but don't balance get no verdict, unless the tolerance allows it"
    with scenarios {
  network = "junction a 0\njunction b 0\njunction c -500\nline a b 0.3\nline b c 1e-13"
  reason = "its flows don't balance at junction b"
  with_files(network, () => {
    expect run_command("net {each("", "--tolerance 0", "--tolerance 0.03")}") == no_verdict(reason)
    expect run_command("net --tolerance 0.1").exit_code == 0
  })
}

// Each junction is well within 0.001 MW of balance, but Dam Hub is 0.0065 MW out.
test "nor do flows whose small errors add up on one line, unless the tolerance allows it"
    with scenarios {
  reason = "its flows don't balance closely enough to trust the line from Dam to Hub"
  with_files(hub_with_couplers(100, 10, "1e-10", "999.998"), () => {
    expect run_command("--save order net {each("", "--tolerance 0", "--tolerance 0.006")}")
      == no_verdict(reason)
    expect read_file("order") == none

    expect run_command("--save order net --tolerance 0.008").exit_code == 0
    expect run_command("--order order net")
      == CommandResult { exit_code: 3, stdout: "Base fails: {reason}\n" }
  })
}

test "a network with no solution gets no verdict, and no order is saved" with scenarios {
  reason = "its flows don't balance at junction B"
  with_files("{open_loop}\nline C A 0.003", () => {
    expect run_command("--flows --save order net") == no_verdict(reason)
    expect run_command("--order order net") == refusal(2, "order: no such file or folder")
  })
}

test "nor do flows that are too large to hold, unless the tolerance allows it" with scenarios {
  reason = "its numbers grow too large to hold"
  with_files("junction a 0\njunction b -100000000000000.01\nline a b 1", () => {
    expect run_command("net") == no_verdict(reason)
    expect run_command("net --tolerance 0.1").exit_code == 0
  })
}

// `answer_next` stands in for a bug in the C module.
test "if the C module fails a check, it exits with 3 and saves nothing" with scenarios {
  with_files("junction a 0\njunction b -1\nline a b 1", () => {
    Legacy.order_by_connections.answer_next([0])
    expect run_command("net --save order")
      == refusal(3, "bug: the C module and the command disagree on what an order holds")

    Legacy.solve.answer_next(Solution { extra_terms: 1, operations: 1, flows: [1.0] })
    expect run_command("net --save order")
      == refusal(3, "bug: 0 extra terms were predicted, but the solver counted 1")
    expect read_file("order") == none
  })
}

test "without --flows, just the overloaded lines are listed, and it exits with 1" with scenarios {
  expected = """
    Base: 0 extra terms, 1 operation
      Island a: 2 junctions, net -3000.000 MW
      Line b a 2: -1500.000 MW, over its rating of 1499.500

    """

  with_files("junction a 0\njunction b -3000\nline a b 1 1500\nline b a 1 1499.5", "b", () => {
    expect run_command("--order order net") == CommandResult { exit_code: 1, stdout: expected }
    expect run_command("--order order net --tolerance 0.5").exit_code == 0
  })
}

test "couplers that rounding doesn't spoil are solved, and hide no overload" with scenarios {
  expected = """
    Base: 0 extra terms, 31 operations
      Island Dam: 8 junctions, net -300.000 MW
      Line Dam Hub: 300.000 MW, over its rating of 299.700
      Line Hub a1: 100.000 MW
      Line a1 b1: 100.000 MW
      Line Hub a2: 100.000 MW
      Line a2 b2: 100.000 MW
      Line Hub a3: 100.000 MW
      Line a3 b3: 100.000 MW

    """

  with_files(hub_with_couplers(3, 100, "1e-6", "299.7"), "b1\na1\nb2\na2\nb3\na3\nHub\n", () => {
    expect run_command("--order order --flows net")
      == CommandResult { exit_code: 1, stdout: expected }
  })
}

test "no flow reads -0.000" with scenarios {
  with_files("junction a 0\njunction b {each("0", "0.0004")}\nline a b -1", "b", () => {
    expect run_command("--order order net --flows").stdout.ends_with("Line a b: 0.000 MW\n")
  })
}

test "a base that the solver fails on takes one line, and it exits with 3" with scenarios {
  (lines, reason) = each(
    ("line a b 1\nline a b -1\nline a c 1", "it meets a zero pivot at junction b"),
    ("line a b 1e-320\nline a c 1", "its numbers grow too large to hold"),
    ("line a b 0.3\nline b c 1e-13", "its flows don't balance at junction b"),
  )

  with_files("junction a 0\njunction b 0\njunction c -500\n{lines}", "b\nc", () => {
    expect run_command("--order order net")
      == CommandResult { exit_code: 3, stdout: "Base fails: {reason}\n" }
  })
}

test "each case starts from the base, and lists its overloaded lines" with scenarios {
  cases = """
    # Tomorrow's work
    case circuit
    out Mill Dam 1
    power Mill -100

    case both # the whole route
    out Dam Mill 2
    out Dam Mill 1

    case quiet

    """

  expected = """
    {coast_base}

    Case circuit: 0 extra terms, 21 operations
      Island Dam: 6 junctions, net -240.000 MW
      Line Mill Dam 2: -156.000 MW, over its rating of 120.000

    Case both: 0 extra terms, 21 operations
      Island Dam: 6 junctions, net -200.000 MW
      Line Market Works: -160.000 MW, over its rating of 60.000
      Line Dam Works: 200.000 MW, over its rating of 100.000

    Case quiet: 0 extra terms, 21 operations
      Island Dam: 6 junctions, net -200.000 MW

    """

  with_files(coast, coast_order, cases, () => {
    expect study_cases() == CommandResult { exit_code: 1, stdout: expected }
  })
}

test "a part that's cut off is listed, and --flows leaves out the lines that are out"
    with scenarios {
  expected = """
    {coast_base}
    {coast_flows}

    Case spur: 0 extra terms, 12 operations
      Island Dam: 4 junctions, net -150.000 MW
      Island Shore: 2 junctions, net 0.000 MW, cut off
      Line Dam Mill 1: 52.222 MW
      Line Mill Dam 2: -52.222 MW
      Line Mill Market: 44.444 MW
      Line Market Works: -5.556 MW
      Line Dam Works: 45.556 MW
      Line Shore Quay: 30.000 MW

    Case storm: 0 extra terms, 3 operations
      Island Dam: 2 junctions, net -60.000 MW
      Island Market: 3 junctions, net -110.000 MW, cut off
      Island Quay: 1 junction, net -30.000 MW, cut off
      Line Dam Mill 1: 30.000 MW
      Line Mill Dam 2: -30.000 MW
      Line Market Works: 40.000 MW
      Line Market Shore: 20.000 MW

    """

  cases = "case spur\r\nout Shore Market\r\npower Shore 30\r\n"
    + "case storm\r\nout Quay Shore 1\r\nout Mill Market\r\nout Dam Works\r\n"
  with_files(coast, coast_order, cases, () => {
    expect study_cases("--flows") == CommandResult { exit_code: 1, stdout: expected }
  })
}

test "an island of the base isn't cut off, and the order may name its reference" with scenarios {
  network = """
    junction Hub 0
    junction A -10
    junction B -20.4
    junction C 30
    junction Grid 5 reference
    junction Farm -500
    line Grid Hub 0.1
    line Hub A 0.1
    line Hub B 0.1 20
    line Hub C 0.1
    """

  expected = """
    Base: 3 extra terms, 32 operations
      Island Grid: 5 junctions, net 4.600 MW
      Island Farm: 1 junction, net -500.000 MW

    Case calm: 3 extra terms, 32 operations
      Island Grid: 5 junctions, net -25.400 MW
      Island Farm: 1 junction, net -500.000 MW

    Case open: 3 extra terms, 32 operations
      Island Grid: 5 junctions, net 4.600 MW
      Island Farm: 1 junction, net 0.000 MW

    """

  order = "Hub\nFarm # a reference, now that its line is gone\n\nA\nB\nC\n"
  cases = "case calm\npower C 0\ncase open\npower Farm -0.0001\n"
  with_files(network, order, cases, () => {
    expect study_cases("--tolerance 0.5") == CommandResult { stdout: expected }
  })
}

test "the cases after one that fails still run" with scenarios {
  network = """
    junction Dam 0 reference
    junction Cap 0
    junction Mill -30
    line Dam Cap 1
    line Dam Cap 1
    line Cap Mill -1
    line Dam Mill 0.25 40
    """

  expected = """
    Base: 0 extra terms, 6 operations
      Island Dam: 3 junctions, net -30.000 MW
      Line Dam Mill: 60.000 MW, over its rating of 40.000

    Case one fails: it meets a zero pivot at junction Cap

    Case peak: 0 extra terms, 6 operations
      Island Dam: 3 junctions, net -45.000 MW
      Line Dam Mill: 90.000 MW, over its rating of 40.000

    """

  cases = "case one\nout Dam Cap 2\ncase peak\npower Mill -45\n"
  with_files(network, "Cap\nMill\n", cases, () => {
    expect study_cases() == CommandResult { exit_code: 3, stdout: expected }
  })
}

test "so do those after a base that fails" with scenarios {
  expected = """
    Base fails: it meets a zero pivot at junction b

    Case open: 0 extra terms, 1 operation
      Island a: 2 junctions, net 1.000 MW

    """

  cases = "case open\nout a b 2"
  with_files("junction a 0\njunction b 1\nline a b 1\nline a b -1", "b", cases, () => {
    expect study_cases() == CommandResult { exit_code: 3, stdout: expected }
  })
}

// These answers stand in for a bug in the C module, and for a full machine.
test "a block that fails a check or runs out of memory takes one line too" with scenarios {
  expected = """
    Base fails: bug: 0 extra terms were predicted, but the solver counted 1

    Case first fails: the C module ran out of memory

    Case second: 0 extra terms, 1 operation
      Island a: 2 junctions, net -1.000 MW

    """

  cases = "case first\ncase second"
  with_files("junction a 0\njunction b -1\nline a b 1", "b", cases, () => {
    Legacy.solve.answer_next(Solution { extra_terms: 1, operations: 1, flows: [1.0] })
    Legacy.solve.answer_next(legacy.OutOfMemory {})
    expect study_cases() == CommandResult { exit_code: 3, stdout: expected }
  })
}

test "even with --tolerance 0, a line is only overloaded by more than 0.001 MW" with scenarios {
  cases =
    "case hair\npower Quay -30.0008\ncase over\npower Quay -30.002\ncase back\npower Quay 70\n"
  expected = """
    Base: 0 extra terms, 11 operations
      Island Dam: 4 junctions, net -115.000 MW

    Case hair: 0 extra terms, 11 operations
      Island Dam: 4 junctions, net -115.001 MW

    Case over: 0 extra terms, 11 operations
      Island Dam: 4 junctions, net -115.002 MW
      Line Mill Shore: 50.002 MW, over its rating of 50.000

    Case back: 0 extra terms, 11 operations
      Island Dam: 4 junctions, net -15.000 MW

    """

  with_files(spur, spur_order, cases, () => {
    expect study_cases("--tolerance 0") == CommandResult { exit_code: 1, stdout: expected }
  })
}

test "a new line can cure an outage, or be overloaded itself" with scenarios {
  cases = """
    case storm
    out Market Shore

    case tie
    out Market Shore
    in Quay Works 0.1 40  # the open tie

    case strong-tie
    in Works Quay 0.1 50
    out Market Shore

    """

  expected = """
    {coast_base}

    Case storm: 0 extra terms, 12 operations
      Island Dam: 4 junctions, net -150.000 MW
      Island Shore: 2 junctions, net -50.000 MW, cut off

    Case tie: 1 extra term, 26 operations
      Island Dam: 6 junctions, net -200.000 MW
      Line Quay Works new: -50.000 MW, over its rating of 40.000

    Case strong-tie: 1 extra term, 26 operations
      Island Dam: 6 junctions, net -200.000 MW

    """

  with_files(coast, coast_order, cases, () => {
    expect study_cases() == CommandResult { exit_code: 1, stdout: expected }
  })
}

test "--flows lists new lines last, in their own case alone, and renumbers nothing" with scenarios {
  cases = "case both\nin Quay Shore 0.1\nin Dam Mill 0.05 50\ncase after\n"
  expected = """
    {coast_base}
    {coast_flows}

    Case both: 0 extra terms, 21 operations
      Island Dam: 6 junctions, net -200.000 MW
      Line Dam Mill 1: 36.471 MW
      Line Mill Dam 2: -36.471 MW
      Line Mill Market: 85.882 MW
      Line Market Works: -14.118 MW
      Line Dam Works: 54.118 MW
      Line Market Shore: 50.000 MW
      Line Shore Quay: 15.000 MW
      Line Quay Shore new: -15.000 MW
      Line Dam Mill new: 72.941 MW, over its rating of 50.000

    Case after: 0 extra terms, 21 operations
      Island Dam: 6 junctions, net -200.000 MW
    {coast_flows}

    """

  with_files(coast, coast_order, cases, () => {
    expect study_cases("--flows") == CommandResult { exit_code: 1, stdout: expected }
  })
}

test "out and in between the same two junctions replace a line" with scenarios {
  cases = "case rebuilt\nin Shore Quay 0.05 45\nout Quay Shore\npower Quay -45\n"
  expected = """
    {coast_base}
    {coast_flows}

    Case rebuilt: 0 extra terms, 21 operations
      Island Dam: 6 junctions, net -215.000 MW
      Line Dam Mill 1: 73.889 MW
      Line Mill Dam 2: -73.889 MW
      Line Mill Market: 87.778 MW
      Line Market Works: -27.222 MW
      Line Dam Works: 67.222 MW
      Line Market Shore: 65.000 MW
      Line Shore Quay new: 45.000 MW

    """

  with_files(coast, coast_order, cases, () => {
    expect study_cases("--flows") == CommandResult { stdout: expected }
  })
}

test "the terms and operations include the new lines" with scenarios {
  cases = "case ring\nin Mill Quay 0.2\ncase direct\nin Dam Quay 0.2\n"
  expected = """
    {coast_base}

    Case ring: 1 extra term, 31 operations
      Island Dam: 6 junctions, net -200.000 MW

    Case direct: 0 extra terms, 21 operations
      Island Dam: 6 junctions, net -200.000 MW

    """

  with_files(coast, coast_order, cases, () => {
    expect study_cases() == CommandResult { stdout: expected }
  })
}

test "a new line that cancels another fails just its own case" with scenarios {
  cases = "case cancels\nin Shore Quay -0.1\ncase next\nin Shore Quay 0.1\n"
  expected = """
    {coast_base}

    Case cancels fails: it meets a zero pivot at junction Quay

    Case next: 0 extra terms, 21 operations
      Island Dam: 6 junctions, net -200.000 MW

    """

  with_files(coast, coast_order, cases, () => {
    expect study_cases() == CommandResult { exit_code: 3, stdout: expected }
  })
}

test "so does one that closes a loop with no solution" with scenarios {
  expected = """
    Base: 0 extra terms, 6 operations
      Island A: 3 junctions, net -30.000 MW

    Case closed fails: its flows don't balance at junction B

    Case open: 0 extra terms, 6 operations
      Island A: 3 junctions, net -30.000 MW

    """

  cases = "case closed\nin C A 0.003\ncase open"
  with_files(open_loop, "B\nC\n", cases, () => {
    expect study_cases() == CommandResult { exit_code: 3, stdout: expected }
  })
}

test "a case can move a load to another island, but fails if it joins their references"
    with scenarios {
  mark = each("", "reference")
  network = """
    junction Dam 0 {mark}
    junction Mill -60
    junction Wind 5 {mark}
    junction Farm -10
    line Dam Mill 0.1
    line Wind Farm 0.1 50
    """

  expected = """
    Base: 0 extra terms, 2 operations
      Island Dam: 2 junctions, net -60.000 MW
      Island Wind: 2 junctions, net -5.000 MW

    Case joined fails: it joins the references Dam and Wind

    Case moved: 0 extra terms, 6 operations
      Island Dam: 1 junction, net 0.000 MW
      Island Wind: 3 junctions, net -65.000 MW
      Line Wind Farm: 70.000 MW, over its rating of 50.000

    """

  cases = "case joined\nin Farm Mill 0.1\ncase moved\nin Farm Mill 0.1\nout Dam Mill"
  with_files(network, "Mill\nFarm\n", cases, () => {
    expect study_cases() == CommandResult { exit_code: 3, stdout: expected }
  })
}

// Returns the statements that make these changes, and a network file that has them written in.
// There's no such file if they join two references.
fn as_case_and_as_network(base: Network, changes: Changes) -> (Text, Text?) {
  var case = "", junctions = copy base.junctions, lines = List<legacy.Line>()
  for junction, power in changes.powers {
    case.add("power j{junction} {power}\n")
    junctions[junction].power = power
  }

  for at, line in base.lines {
    if not changes.lines_out.has(at) {
      lines.push(line)
      continue
    }

    number = base.lines[..=at].count(other => {
      Set.of([other.from, other.to]) == Set.of([line.from, line.to])
    })

    case.add("out j{line.to} j{line.from} {number}\n")
  }

  for line in changes.lines_in {
    lines.push(line)
    case.add("in {fields_of(line)}\n")
  }

  // With no new line, the file's own rule has to keep the base's references.
  if not changes.lines_in.is_empty() {
    for at, is_reference in base.is_reference { junctions[at].is_marked_reference = is_reference }
  }

  changed = Network(junctions, lines) catch islands.TwoReferences(_) { return (case, none) }
  (case, file_of(changed))
}

// A block's numbers, without the titles, line numbers and "cut off" that depend on the base.
fn figures_of(block: Str) -> List<Text> {
  block.replace(", cut off", "").lines().map(row => "{row.cut(':').1 else ""}")
}

test "each case reads as the network with just its changes written in" (seed: u32) with scenarios {
  base = realistic_network(seed)
  variants = List.filled_by(
    3,
    i => as_case_and_as_network(base, changes_of_either_kind(base, seed ^ u32(i))),
  )
  cases = List.filled_by(3, i => "case c{i}\n{variants[i].0}").join("")
  with_files(file_of(base), report.order_file(base, random_order(base, seed)), cases, () => {
    printed = study_cases("--flows").stdout
    blocks = printed.split_text("\n\n").list()
    expect blocks.size == 4
    for i, variant in variants {
      changed = variant.1 else {
        expect blocks[i + 1].starts_with("Case c{i} fails: it joins the references j")
        continue
      }

      write_file("changed", changed)
      expect figures_of(blocks[i + 1])
        == figures_of(run_command("--order order --flows changed").stdout)
    }
  })
}
