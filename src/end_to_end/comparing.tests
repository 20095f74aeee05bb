// A comparison's report and its verdict.
import server/scenarios { CommandResult, run_command, write_file }
import ../samples { file_of, network_that_suits_the_old_order }
import ./networks { middle_first_chain, valley }
import ./setup { no_verdict, with_files }

test "a comparison reports both orders' terms and operations, and the verdict" with scenarios {
  expected = """
    6 junctions, 5 lines, 1 island

                           Old order  New order
    Extra terms predicted          1          0
    Extra terms counted            1          0
    Operations                    26         21

    Largest difference in a flow: 7.11e-15 MW, from b to c
    Tolerance: 0.001 MW
    The new order is adopted.

    """

  with_files(middle_first_chain, () => {
    expect run_command("net") == CommandResult { stdout: expected }
  })
}

test "ratings make no difference to a comparison" with scenarios {
  with_files(middle_first_chain, () => {
    write_file("rated", middle_first_chain.replace("line hub b 0.5", "line hub b 0.5 10"))
    expect run_command("rated --flows") == run_command("net --flows")
  })
}

test "the tolerance decides whether rounding counts as a difference" with scenarios {
  with_files(valley.utf8_lossy(), () => {
    usual = run_command("net")
    expect usual.exit_code == 0 and usual.stdout.starts_with("13 junctions, 14 lines, 2 islands\n")
    expect usual.stdout.contains(
      "Largest difference in a flow: 8.53e-14 MW, from Market to Works\n"
    )

    expect run_command("net --tolerance 9e-14").exit_code == 0
    strict = run_command("net --tolerance 8e-14")
    expect strict.exit_code == 1
    expect strict.stdout.ends_with("kept, because the flows differ by more than the tolerance.\n")
  })
}

test "a comparison exits with 1 if the new order adds more terms" with scenarios {
  with_files(file_of(network_that_suits_the_old_order()), () => {
    result = run_command("net")
    expect result.exit_code == 1 and result.stdout.contains("counted            2          3\n")
    expect result.stdout.ends_with("The old order is kept, because the new one adds more terms.\n")
  })
}

test "if only the new order fails, the report has just the old one" with scenarios {
  expected = """
    6 junctions, 6 lines, 1 island

                           Old order
    Extra terms predicted          1
    Extra terms counted            1
    Operations                    26

    The old order is kept, because the new one fails: it meets a zero pivot at junction a.

    """

  with_files("{middle_first_chain}\nline hub a -1", () => {
    expect run_command("net") == CommandResult { exit_code: 1, stdout: expected }
  })
}

test "a comparison exits with 3 if the old order fails" with scenarios {
  (lines, reason) = each(
    ("line a b 1\nline a b -1", "it meets a zero pivot at junction b"),
    ("line a b 1e-320", "its numbers grow too large to hold"),
  )

  with_files("junction a 0\njunction b 1\n{lines}", () => {
    expect run_command("net") == no_verdict(reason)
  })
}

test "a comparison names no line if no flow differs" with scenarios {
  with_files(each("junction a 0", "junction a 0\njunction b 1\nline a b 1"), () => {
    expect run_command("net --tolerance 0").stdout
      .ends_with("Largest difference in a flow: none\nTolerance: 0 MW\nThe new order is adopted.\n")
  })
}

test "--flows lists each line before a comparison's summary" with scenarios {
  expected = """
    From  To    Old order  New order  Difference
    hub   b     31.000000  31.000000    3.55e-15
    west  a     -1.000000  -1.000000           0
    a     b     -5.000000  -5.000000    1.78e-15
    b     c     24.000000  24.000000    7.11e-15
    c     east  16.000000  16.000000           0
    """

  with_files(middle_first_chain, () => {
    expect run_command("net --flows").stdout == "{expected}\n\n{run_command("net").stdout}"
  })
}

test "--flows lists just the old order's flows if the new one fails" with scenarios {
  network = """
    junction Dam 0
    junction Mill -2
    junction Cap -4
    junction Works -8
    junction West -1
    junction East -16
    line Dam Mill 0.5
    line West Cap 1
    line Cap Mill 1
    line Mill Works 1
    line Works East 1
    line Dam Cap -1
    """

  expected = """
    From   To      Old order
    Dam    Mill   -10.000000
    West   Cap     -1.000000
    Cap    Mill    36.000000
    Mill   Works   24.000000
    Works  East    16.000000
    Dam    Cap     41.000000

    6 junctions, 6 lines, 1 island

                           Old order
    Extra terms predicted          1
    Extra terms counted            1
    Operations                    26

    The old order is kept, because the new one fails: it meets a zero pivot at junction Cap.

    """

  with_files(network, () => {
    expect run_command("--flows net") == CommandResult { exit_code: 1, stdout: expected }
  })
}

test "a comparison lists the flows of every island, and --flows may be given twice" with scenarios {
  network = "# Two islands\rline Mill Dam 0.5 # before its junctions\r"
    + "junction Mill -60\rjunction Dam 0 reference\rline Dam Mill 0.5 10\r"
    + "junction Wind 7\rjunction Farm -12\rline Wind Farm -0.25\r"
  expected = """
    From  To     Old order   New order  Difference
    Mill  Dam   -30.000000  -30.000000           0
    Dam   Mill   30.000000   30.000000           0
    Wind  Farm   12.000000   12.000000           0

    4 junctions, 3 lines, 2 islands

                           Old order  New order
    Extra terms predicted          0          0
    Extra terms counted            0          0
    Operations                     2          2

    Largest difference in a flow: none
    Tolerance: 0 MW
    The new order is adopted.

    """

  with_files(network, () => {
    expect run_command("--flows --tolerance 0 --flows net") == CommandResult { stdout: expected }
  })
}
