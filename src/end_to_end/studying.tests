// A study's blocks and its exit code, for the base and for cases that take lines out or change
// powers.
import server/scenarios { CommandResult, run_command }
import ./networks { coast, coast_base, coast_flows, coast_order, spur, spur_order }
import ./setup { study_cases, with_files }

test "without --flows, a study lists just the overloaded lines, and exits with 1" with scenarios {
  expected = """
    Base: 0 extra terms, 1 operation
      Island a: 2 junctions, net -3000.000 MW
      Line b a 2: -1500.000 MW, over its rating of 1499.500

    """

  with_files("junction a 0\njunction b -3000\nline a b 1 1500\nline b a 1 1499.5", "b", () => {
    expect run_command("--order order net") == CommandResult { exit_code: 1, stdout: expected }
    expect run_command("--order order net --tolerance 0.5").exit_code == 0
  })
}

test "even with --tolerance 0, a line is only overloaded by more than 0.001 MW" with scenarios {
  cases =
    "case hair\npower Quay -30.0008\ncase over\npower Quay -30.002\ncase back\npower Quay 70\n"
  expected = """
    Base: 0 extra terms, 11 operations
      Island Dam: 4 junctions, net -115.000 MW

    Case hair: 0 extra terms, 11 operations
      Island Dam: 4 junctions, net -115.001 MW

    Case over: 0 extra terms, 11 operations
      Island Dam: 4 junctions, net -115.002 MW
      Line Mill Shore: 50.002 MW, over its rating of 50.000

    Case back: 0 extra terms, 11 operations
      Island Dam: 4 junctions, net -15.000 MW

    """

  with_files(spur, spur_order, cases, () => {
    expect study_cases("--tolerance 0") == CommandResult { exit_code: 1, stdout: expected }
  })
}

test "no flow in a study reads -0.000" with scenarios {
  with_files("junction a 0\njunction b {each("0", "0.0004")}\nline a b -1", "b", () => {
    expect run_command("--order order net --flows").stdout.ends_with("Line a b: 0.000 MW\n")
  })
}

test "each case starts from the base, and lists its overloaded lines" with scenarios {
  cases = """
    # Tomorrow's work
    case circuit
    out Mill Dam 1
    power Mill -100

    case both # the whole route
    out Dam Mill 2
    out Dam Mill 1

    case quiet

    """

  expected = """
    {coast_base}

    Case circuit: 0 extra terms, 21 operations
      Island Dam: 6 junctions, net -240.000 MW
      Line Mill Dam 2: -156.000 MW, over its rating of 120.000

    Case both: 0 extra terms, 21 operations
      Island Dam: 6 junctions, net -200.000 MW
      Line Market Works: -160.000 MW, over its rating of 60.000
      Line Dam Works: 200.000 MW, over its rating of 100.000

    Case quiet: 0 extra terms, 21 operations
      Island Dam: 6 junctions, net -200.000 MW

    """

  with_files(coast, coast_order, cases, () => {
    expect study_cases() == CommandResult { exit_code: 1, stdout: expected }
  })
}

test "a part that's cut off is listed, and --flows leaves out the lines that are out"
    with scenarios {
  expected = """
    {coast_base}
    {coast_flows}

    Case spur: 0 extra terms, 12 operations
      Island Dam: 4 junctions, net -150.000 MW
      Island Shore: 2 junctions, net 0.000 MW, cut off
      Line Dam Mill 1: 52.222 MW
      Line Mill Dam 2: -52.222 MW
      Line Mill Market: 44.444 MW
      Line Market Works: -5.556 MW
      Line Dam Works: 45.556 MW
      Line Shore Quay: 30.000 MW

    Case storm: 0 extra terms, 3 operations
      Island Dam: 2 junctions, net -60.000 MW
      Island Market: 3 junctions, net -110.000 MW, cut off
      Island Quay: 1 junction, net -30.000 MW, cut off
      Line Dam Mill 1: 30.000 MW
      Line Mill Dam 2: -30.000 MW
      Line Market Works: 40.000 MW
      Line Market Shore: 20.000 MW

    """

  cases = "case spur\r\nout Shore Market\r\npower Shore 30\r\n"
    + "case storm\r\nout Quay Shore 1\r\nout Mill Market\r\nout Dam Works\r\n"
  with_files(coast, coast_order, cases, () => {
    expect study_cases("--flows") == CommandResult { exit_code: 1, stdout: expected }
  })
}

test "an island of the base isn't cut off, and the order may name its reference" with scenarios {
  network = """
    junction Hub 0
    junction A -10
    junction B -20.4
    junction C 30
    junction Grid 5 reference
    junction Farm -500
    line Grid Hub 0.1
    line Hub A 0.1
    line Hub B 0.1 20
    line Hub C 0.1
    """

  expected = """
    Base: 3 extra terms, 32 operations
      Island Grid: 5 junctions, net 4.600 MW
      Island Farm: 1 junction, net -500.000 MW

    Case calm: 3 extra terms, 32 operations
      Island Grid: 5 junctions, net -25.400 MW
      Island Farm: 1 junction, net -500.000 MW

    Case open: 3 extra terms, 32 operations
      Island Grid: 5 junctions, net 4.600 MW
      Island Farm: 1 junction, net 0.000 MW

    """

  order = "Hub\nFarm # a reference, now that its line is gone\n\nA\nB\nC\n"
  cases = "case calm\npower C 0\ncase open\npower Farm -0.0001\n"
  with_files(network, order, cases, () => {
    expect study_cases("--tolerance 0.5") == CommandResult { stdout: expected }
  })
}

test "a base that the solver fails on takes one line, and the study exits with 3" with scenarios {
  (lines, reason) = each(
    ("line a b 1\nline a b -1\nline a c 1", "it meets a zero pivot at junction b"),
    ("line a b 1e-320\nline a c 1", "its numbers grow too large to hold"),
    ("line a b 0.3\nline b c 1e-13", "its flows don't balance at junction b"),
  )

  with_files("junction a 0\njunction b 0\njunction c -500\n{lines}", "b\nc", () => {
    expect run_command("--order order net")
      == CommandResult { exit_code: 3, stdout: "Base fails: {reason}\n" }
  })
}

test "the cases after one that fails still run" with scenarios {
  network = """
    junction Dam 0 reference
    junction Cap 0
    junction Mill -30
    line Dam Cap 1
    line Dam Cap 1
    line Cap Mill -1
    line Dam Mill 0.25 40
    """

  expected = """
    Base: 0 extra terms, 6 operations
      Island Dam: 3 junctions, net -30.000 MW
      Line Dam Mill: 60.000 MW, over its rating of 40.000

    Case one fails: it meets a zero pivot at junction Cap

    Case peak: 0 extra terms, 6 operations
      Island Dam: 3 junctions, net -45.000 MW
      Line Dam Mill: 90.000 MW, over its rating of 40.000

    """

  cases = "case one\nout Dam Cap 2\ncase peak\npower Mill -45\n"
  with_files(network, "Cap\nMill\n", cases, () => {
    expect study_cases() == CommandResult { exit_code: 3, stdout: expected }
  })
}

test "the cases after a base that fails still run" with scenarios {
  expected = """
    Base fails: it meets a zero pivot at junction b

    Case open: 0 extra terms, 1 operation
      Island a: 2 junctions, net 1.000 MW

    """

  cases = "case open\nout a b 2"
  with_files("junction a 0\njunction b 1\nline a b 1\nline a b -1", "b", cases, () => {
    expect study_cases() == CommandResult { exit_code: 3, stdout: expected }
  })
}
