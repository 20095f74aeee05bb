// These tests run the real main, and the real C module, on a simulated machine.
import server/scenarios { CommandResult, run_command, write_file }
import ./islands
import ./samples { changes_of_either_kind, fields_of, file_of, random_order, realistic_network }
import ./end_to_end/networks { coast, coast_base, coast_flows, coast_order, open_loop }
import ./end_to_end/setup { study_cases, with_files }

test "a new line can cure an outage, or be overloaded itself" with scenarios {
  cases = """
    case storm
    out Market Shore

    case tie
    out Market Shore
    in Quay Works 0.1 40  # the open tie

    case strong-tie
    in Works Quay 0.1 50
    out Market Shore

    """

  expected = """
    {coast_base}

    Case storm: 0 extra terms, 12 operations
      Island Dam: 4 junctions, net -150.000 MW
      Island Shore: 2 junctions, net -50.000 MW, cut off

    Case tie: 1 extra term, 26 operations
      Island Dam: 6 junctions, net -200.000 MW
      Line Quay Works new: -50.000 MW, over its rating of 40.000

    Case strong-tie: 1 extra term, 26 operations
      Island Dam: 6 junctions, net -200.000 MW

    """

  with_files(coast, coast_order, cases, () => {
    expect study_cases() == CommandResult { exit_code: 1, stdout: expected }
  })
}

test "--flows lists new lines last, in their own case alone, and renumbers nothing" with scenarios {
  cases = "case both\nin Quay Shore 0.1\nin Dam Mill 0.05 50\ncase after\n"
  expected = """
    {coast_base}
    {coast_flows}

    Case both: 0 extra terms, 21 operations
      Island Dam: 6 junctions, net -200.000 MW
      Line Dam Mill 1: 36.471 MW
      Line Mill Dam 2: -36.471 MW
      Line Mill Market: 85.882 MW
      Line Market Works: -14.118 MW
      Line Dam Works: 54.118 MW
      Line Market Shore: 50.000 MW
      Line Shore Quay: 15.000 MW
      Line Quay Shore new: -15.000 MW
      Line Dam Mill new: 72.941 MW, over its rating of 50.000

    Case after: 0 extra terms, 21 operations
      Island Dam: 6 junctions, net -200.000 MW
    {coast_flows}

    """

  with_files(coast, coast_order, cases, () => {
    expect study_cases("--flows") == CommandResult { exit_code: 1, stdout: expected }
  })
}

test "out and in between the same two junctions replace a line" with scenarios {
  cases = "case rebuilt\nin Shore Quay 0.05 45\nout Quay Shore\npower Quay -45\n"
  expected = """
    {coast_base}
    {coast_flows}

    Case rebuilt: 0 extra terms, 21 operations
      Island Dam: 6 junctions, net -215.000 MW
      Line Dam Mill 1: 73.889 MW
      Line Mill Dam 2: -73.889 MW
      Line Mill Market: 87.778 MW
      Line Market Works: -27.222 MW
      Line Dam Works: 67.222 MW
      Line Market Shore: 65.000 MW
      Line Shore Quay new: 45.000 MW

    """

  with_files(coast, coast_order, cases, () => {
    expect study_cases("--flows") == CommandResult { stdout: expected }
  })
}

test "the terms and operations include the new lines" with scenarios {
  cases = "case ring\nin Mill Quay 0.2\ncase direct\nin Dam Quay 0.2\n"
  expected = """
    {coast_base}

    Case ring: 1 extra term, 31 operations
      Island Dam: 6 junctions, net -200.000 MW

    Case direct: 0 extra terms, 21 operations
      Island Dam: 6 junctions, net -200.000 MW

    """

  with_files(coast, coast_order, cases, () => {
    expect study_cases() == CommandResult { stdout: expected }
  })
}

test "a new line that cancels another fails just its own case" with scenarios {
  cases = "case cancels\nin Shore Quay -0.1\ncase next\nin Shore Quay 0.1\n"
  expected = """
    {coast_base}

    Case cancels fails: it meets a zero pivot at junction Quay

    Case next: 0 extra terms, 21 operations
      Island Dam: 6 junctions, net -200.000 MW

    """

  with_files(coast, coast_order, cases, () => {
    expect study_cases() == CommandResult { exit_code: 3, stdout: expected }
  })
}

test "so does one that closes a loop with no solution" with scenarios {
  expected = """
    Base: 0 extra terms, 6 operations
      Island A: 3 junctions, net -30.000 MW

    Case closed fails: its flows don't balance at junction B

    Case open: 0 extra terms, 6 operations
      Island A: 3 junctions, net -30.000 MW

    """

  cases = "case closed\nin C A 0.003\ncase open"
  with_files(open_loop, "B\nC\n", cases, () => {
    expect study_cases() == CommandResult { exit_code: 3, stdout: expected }
  })
}

test "a case can move a load to another island, but fails if it joins their references"
    with scenarios {
  mark = each("", "reference")
  network = """
    junction Dam 0 {mark}
    junction Mill -60
    junction Wind 5 {mark}
    junction Farm -10
    line Dam Mill 0.1
    line Wind Farm 0.1 50
    """

  expected = """
    Base: 0 extra terms, 2 operations
      Island Dam: 2 junctions, net -60.000 MW
      Island Wind: 2 junctions, net -5.000 MW

    Case joined fails: it joins the references Dam and Wind

    Case moved: 0 extra terms, 6 operations
      Island Dam: 1 junction, net 0.000 MW
      Island Wind: 3 junctions, net -65.000 MW
      Line Wind Farm: 70.000 MW, over its rating of 50.000

    """

  cases = "case joined\nin Farm Mill 0.1\ncase moved\nin Farm Mill 0.1\nout Dam Mill"
  with_files(network, "Mill\nFarm\n", cases, () => {
    expect study_cases() == CommandResult { exit_code: 3, stdout: expected }
  })
}

// Returns the statements that make these changes, and a network file that has them written in.
// There's no such file if they join two references.
fn as_case_and_as_network(base: Network, changes: Changes) -> (Text, Text?) {
  var case = "", junctions = copy base.junctions, lines = List<legacy.Line>()
  for junction, power in changes.powers {
    case.add("power j{junction} {power}\n")
    junctions[junction].power = power
  }

  for at, line in base.lines {
    if not changes.lines_out.has(at) {
      lines.push(line)
      continue
    }

    number = base.lines[..=at].count(other => {
      Set.of([other.from, other.to]) == Set.of([line.from, line.to])
    })

    case.add("out j{line.to} j{line.from} {number}\n")
  }

  for line in changes.lines_in {
    lines.push(line)
    case.add("in {fields_of(line)}\n")
  }

  // With no new line, the file's own rule has to keep the base's references.
  if not changes.lines_in.is_empty() {
    for at, is_reference in base.is_reference { junctions[at].is_marked_reference = is_reference }
  }

  changed = Network(junctions, lines) catch islands.TwoReferences(_) { return (case, none) }
  (case, file_of(changed))
}

// A block's numbers, without the titles, line numbers and "cut off" that depend on the base.
fn figures_of(block: Str) -> List<Text> {
  block.replace(", cut off", "").lines().map(row => "{row.cut(':').1 else ""}")
}

test "each case reads as the network with just its changes written in" (seed: u32) with scenarios {
  base = realistic_network(seed)
  variants = List.filled_by(
    3,
    i => as_case_and_as_network(base, changes_of_either_kind(base, seed ^ u32(i))),
  )
  cases = List.filled_by(3, i => "case c{i}\n{variants[i].0}").join("")
  with_files(file_of(base), report.order_file(base, random_order(base, seed)), cases, () => {
    printed = study_cases("--flows").stdout
    blocks = printed.split_text("\n\n").list()
    expect blocks.size == 4
    for i, variant in variants {
      changed = variant.1 else {
        expect blocks[i + 1].starts_with("Case c{i} fails: it joins the references j")
        continue
      }

      write_file("changed", changed)
      expect figures_of(blocks[i + 1])
        == figures_of(run_command("--order order --flows changed").stdout)
    }
  })
}
