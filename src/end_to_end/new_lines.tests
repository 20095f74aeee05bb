// Cases that put new lines in.
import server/scenarios { CommandResult }
import ./networks { coast, coast_base, coast_flows, coast_order, open_loop }
import ./setup { study_cases, with_files }

test "a new line can cure an outage, or be overloaded itself" with scenarios {
  cases = """
    case storm
    out Market Shore

    case tie
    out Market Shore
    in Quay Works 0.1 40  # the open tie

    case strong-tie
    in Works Quay 0.1 50
    out Market Shore

    """

  expected = """
    {coast_base}

    Case storm: 0 extra terms, 12 operations
      Island Dam: 4 junctions, net -150.000 MW
      Island Shore: 2 junctions, net -50.000 MW, cut off

    Case tie: 1 extra term, 26 operations
      Island Dam: 6 junctions, net -200.000 MW
      Line Quay Works new: -50.000 MW, over its rating of 40.000

    Case strong-tie: 1 extra term, 26 operations
      Island Dam: 6 junctions, net -200.000 MW

    """

  with_files(coast, coast_order, cases, () => {
    expect study_cases() == CommandResult { exit_code: 1, stdout: expected }
  })
}

test "--flows lists new lines last, in their own case alone, and renumbers nothing" with scenarios {
  cases = "case both\nin Quay Shore 0.1\nin Dam Mill 0.05 50\ncase after\n"
  expected = """
    {coast_base}
    {coast_flows}

    Case both: 0 extra terms, 21 operations
      Island Dam: 6 junctions, net -200.000 MW
      Line Dam Mill 1: 36.471 MW
      Line Mill Dam 2: -36.471 MW
      Line Mill Market: 85.882 MW
      Line Market Works: -14.118 MW
      Line Dam Works: 54.118 MW
      Line Market Shore: 50.000 MW
      Line Shore Quay: 15.000 MW
      Line Quay Shore new: -15.000 MW
      Line Dam Mill new: 72.941 MW, over its rating of 50.000

    Case after: 0 extra terms, 21 operations
      Island Dam: 6 junctions, net -200.000 MW
    {coast_flows}

    """

  with_files(coast, coast_order, cases, () => {
    expect study_cases("--flows") == CommandResult { exit_code: 1, stdout: expected }
  })
}

test "out and in between the same two junctions replace a line" with scenarios {
  cases = "case rebuilt\nin Shore Quay 0.05 45\nout Quay Shore\npower Quay -45\n"
  expected = """
    {coast_base}
    {coast_flows}

    Case rebuilt: 0 extra terms, 21 operations
      Island Dam: 6 junctions, net -215.000 MW
      Line Dam Mill 1: 73.889 MW
      Line Mill Dam 2: -73.889 MW
      Line Mill Market: 87.778 MW
      Line Market Works: -27.222 MW
      Line Dam Works: 67.222 MW
      Line Market Shore: 65.000 MW
      Line Shore Quay new: 45.000 MW

    """

  with_files(coast, coast_order, cases, () => {
    expect study_cases("--flows") == CommandResult { stdout: expected }
  })
}

test "a case's terms and operations include its new lines" with scenarios {
  cases = "case ring\nin Mill Quay 0.2\ncase direct\nin Dam Quay 0.2\n"
  expected = """
    {coast_base}

    Case ring: 1 extra term, 31 operations
      Island Dam: 6 junctions, net -200.000 MW

    Case direct: 0 extra terms, 21 operations
      Island Dam: 6 junctions, net -200.000 MW

    """

  with_files(coast, coast_order, cases, () => {
    expect study_cases() == CommandResult { stdout: expected }
  })
}

test "a new line that cancels another fails just its own case" with scenarios {
  cases = "case cancels\nin Shore Quay -0.1\ncase next\nin Shore Quay 0.1\n"
  expected = """
    {coast_base}

    Case cancels fails: it meets a zero pivot at junction Quay

    Case next: 0 extra terms, 21 operations
      Island Dam: 6 junctions, net -200.000 MW

    """

  with_files(coast, coast_order, cases, () => {
    expect study_cases() == CommandResult { exit_code: 3, stdout: expected }
  })
}

test "a new line that closes a loop with no solution fails just its own case" with scenarios {
  expected = """
    Base: 0 extra terms, 6 operations
      Island A: 3 junctions, net -30.000 MW

    Case closed fails: its flows don't balance at junction B

    Case open: 0 extra terms, 6 operations
      Island A: 3 junctions, net -30.000 MW

    """

  cases = "case closed\nin C A 0.003\ncase open"
  with_files(open_loop, "B\nC\n", cases, () => {
    expect study_cases() == CommandResult { exit_code: 3, stdout: expected }
  })
}

test "a case can move a load to another island, but fails if it joins their references"
    with scenarios {
  mark = each("", "reference")
  network = """
    junction Dam 0 {mark}
    junction Mill -60
    junction Wind 5 {mark}
    junction Farm -10
    line Dam Mill 0.1
    line Wind Farm 0.1 50
    """

  expected = """
    Base: 0 extra terms, 2 operations
      Island Dam: 2 junctions, net -60.000 MW
      Island Wind: 2 junctions, net -5.000 MW

    Case joined fails: it joins the references Dam and Wind

    Case moved: 0 extra terms, 6 operations
      Island Dam: 1 junction, net 0.000 MW
      Island Wind: 3 junctions, net -65.000 MW
      Line Wind Farm: 70.000 MW, over its rating of 50.000

    """

  cases = "case joined\nin Farm Mill 0.1\ncase moved\nin Farm Mill 0.1\nout Dam Mill"
  with_files(network, "Mill\nFarm\n", cases, () => {
    expect study_cases() == CommandResult { exit_code: 3, stdout: expected }
  })
}

test "a new line that moves loads to another island can be overloaded there" with scenarios {
  network = """
    junction Dam 0
    junction Mill -60
    junction Quay -15
    junction Wind 5
    junction Farm -10
    line Dam Mill 0.1
    line Mill Quay 0.1
    line Wind Farm 0.1 50
    """

  expected = """
    Base: 0 extra terms, 7 operations
      Island Dam: 3 junctions, net -75.000 MW
      Island Wind: 2 junctions, net -5.000 MW

    Case joined fails: it joins the references Dam and Wind

    Case moved: 1 extra term, 16 operations
      Island Dam: 1 junction, net 0.000 MW
      Island Wind: 4 junctions, net -80.000 MW
      Line Wind Farm: 85.000 MW, over its rating of 50.000
      Line Farm Quay new: 75.000 MW, over its rating of 70.000

    """

  cases = "case joined\nin Farm Quay 0.1\n\ncase moved\nin Farm Quay 0.1 70\nout Dam Mill\n"
  with_files(network, "Quay\nMill\nFarm\n", cases, () => {
    expect study_cases() == CommandResult { exit_code: 3, stdout: expected }
  })
}
