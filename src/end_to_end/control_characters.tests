// Names come from the files, so they mustn't be able to control the terminal.
import server/scenarios { run_command, write_file }
import ./networks { middle_first_chain, valley }
import ./setup { study_cases, with_files }

test "no name in a comparison's summary can send control characters" with scenarios {
  with_files(valley.utf8_lossy().replace("Market", "\x1b[2JMarket"), () => {
    report = run_command("net").stdout
    expect report.contains("Market") and not report.has(0x1b)
  })
}

test "no name in --flows, or in why the new order fails, can send control characters"
    with scenarios {
  network = "{middle_first_chain}\nline hub a -1".replace(" a ", " \x1b[2Ja ")
  with_files(network, () => {
    report = run_command("net --flows").stdout
    expect report.count("[2Ja") == 4 and not report.has(0x1b)
  })
}

test "no name in a study can send control characters" with scenarios {
  cases = "case \x1b[2Jquiet"
  with_files("junction \x1b[2Ja 0\njunction b 1\nline \x1b[2Ja b 1", "b", cases, () => {
    report = study_cases("--flows").stdout
    expect report.count("[2J") == 5 and not report.has(0x1b)

    write_file("cases", "case \x1b[2Jquiet\ncase \x1b[2Jquiet")
    message = study_cases().stderr
    expect message.contains("quiet") and not message.has(0x1b)
  })
}
