// Options that are refused, and files that they name but that aren't there.
import server/scenarios { read_file, run_command, write_file }
import ./networks { coast, coast_order, spur, spur_order }
import ./setup { refusal, with_files }

test "a bad file or option gets exit code 2" with scenarios {
  with_files("junction a 0\nline a b 1", () => {
    expect run_command("net") == refusal(2, "net:2: there's no junction named b")
    expect run_command("absent") == refusal(2, "absent: no such file or folder")
    expect run_command("net --tolerance -1")
      == refusal(2, "--tolerance: can't be negative (see --help)")
  })
}

test "--order needs its file, and can't go with --save" with scenarios {
  with_files(coast, coast_order, () => {
    expect run_command("--order absent net") == refusal(2, "absent: no such file or folder")
    expect run_command("--order order --save new net")
      == refusal(2, "--save can't be used with --order (see --help)")
    expect read_file("new") == none
  })
}

test "--cases needs its file, and --order" with scenarios {
  with_files(coast, coast_order, () => {
    expect run_command("--order order --cases absent net")
      == refusal(2, "absent: no such file or folder")
    write_file("cases", "case quiet")
    expect run_command("--cases cases net") == refusal(2, "--cases needs --order (see --help)")
  })
}

test "an option that's given twice is refused, even with the same value" with scenarios {
  (arguments, option) = each(
    ("--order order --cases storms --cases ties net", "--cases"),
    ("--tolerance 0.5 net --tolerance 0.5", "--tolerance"),
    ("--order order --order=order net", "--order"),
    ("--save first --save second net", "--save"),
  )

  with_files(spur, spur_order, () => {
    write_file("storms", "case storm\nout Shore Quay\n")
    write_file("ties", "case tie\nin Dam Quay 0.1\n")
    expect run_command(arguments) == refusal(2, "{option} was given twice (see --help)")
    expect read_file("first") == none and read_file("second") == none
  })
}
