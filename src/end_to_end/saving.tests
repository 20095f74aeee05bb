// What --save writes, and when it leaves its file alone.
import server/scenarios { CommandResult, check_all_or_nothing, read_file, run_command }
import ../legacy { Legacy }
import ./networks { coast, coast_base, coast_flows, middle_first_chain }
import ./setup { refusal, with_files }

test "--save writes the new order if it's adopted, and otherwise the old one" with scenarios {
  with_files(middle_first_chain, () => {
    expect run_command("net --save order") == run_command("net")
    expect read_file("order") == "west\na\nb\nc\neast\n"

    expect run_command("net --save order --tolerance 0").exit_code == 1
    expect read_file("order") == "west\neast\nb\na\nc\n"
  })
}

test "a run that reaches no verdict leaves the saved order alone" with scenarios {
  singular = "junction a 0\njunction b 1\nline a b 1\nline a b -1"
  (text, exit_code) = each(("", 2), ("line", 2), (singular, 3))
  with_files(text, order: "b\n", () => {
    expect run_command("net --save order").exit_code == exit_code and read_file("order") == "b\n"
  })
}

test "--save won't overwrite the network, and reports a file that it can't write" with scenarios {
  with_files(middle_first_chain, () => {
    expect run_command("net --save ./net") == refusal(2, "--save would overwrite the network")
    expect read_file("net") == middle_first_chain
    expect run_command("net --save absent/order")
      == refusal(3, "the order wasn't saved: absent/order: no such file or folder")
  })
}

test "whatever fails, the saved order is the last one or the new one" with scenarios {
  with_files(middle_first_chain, order: "b\n", () => { check_all_or_nothing("net --save order") })
}

test "--order solves in the order that --save wrote, and in no other" with scenarios {
  compared = """
    6 junctions, 7 lines, 1 island

                           Old order  New order
    Extra terms predicted          0          0
    Extra terms counted            0          0
    Operations                    21         21

    Largest difference in a flow: 3.55e-14 MW, from Shore to Quay
    Tolerance: 0.001 MW
    The new order is adopted.

    """

  with_files(coast, () => {
    expect run_command("--save order net") == CommandResult { stdout: compared }
    expect run_command("--order order --flows net")
      == CommandResult { stdout: "{coast_base}\n{coast_flows}\n" }
    expect Legacy.order_by_connections.calls.size == 1 and Legacy.solve.calls.size == 3
  })
}

test "an old order that's kept for its fewer terms is saved, and a study uses it" with scenarios {
  network = """
    junction Dam 0
    junction A 0
    junction B 0
    junction C 0
    junction D 0
    junction E 0
    junction F 0
    junction G 0
    junction Mill -40
    line Dam A 0.5
    line A D 0.5
    line A E 0.5
    line A F 0.5
    line A G 0.5
    line B C 0.5
    line B D 0.5
    line B E 0.5
    line B G 0.5
    line D F 0.5
    line E F 0.5
    line F G 0.5
    line Dam Mill 0.25
    """

  compared = """
    9 junctions, 13 lines, 1 island

                           Old order  New order
    Extra terms predicted          2          3
    Extra terms counted            2          3
    Operations                    70         77

    Largest difference in a flow: none
    Tolerance: 0.001 MW
    The old order is kept, because the new one adds more terms.

    """

  studied = """
    Base: 2 extra terms, 70 operations
      Island Dam: 9 junctions, net -40.000 MW

    """

  with_files(network, () => {
    expect run_command("--save order net") == CommandResult { exit_code: 1, stdout: compared }
    expect read_file("order") == "Mill\nC\nD\nE\nG\nA\nB\nF\n"
    expect run_command("--order order net") == CommandResult { stdout: studied }
  })
}
