// How the network, the order and the cases are read, and how their mistakes are explained.
import server/scenarios { CommandResult, read_file, run_command }
import ./networks { coast, coast_order, spur }
import ./setup { refusal, study_cases, with_files }

test "each mistake in a network is explained" with scenarios {
  (statement, message) = each(
    ("line a b 1,5", "1,5 isn't a number, or is too large"),
    ("line a b 0", "a line's reactance can't be 0"),
    ("line a b 1 0", "a line's rating has to be above 0"),
    ("junction a 1", "there's already a junction named a"),
    ("line a a 1", "a line can't join a to itself"),
    ("junction c 0 reference\nline a c 1", "c is in the same island as the reference a"),
  )

  with_files("junction a 0 reference\n{statement}\njunction b 1", () => {
    expect run_command("net") == refusal(2, "net:2: {message}")
  })
}

test "a network with no junctions is refused" with scenarios {
  with_files("# Nothing yet", () => {
    expect run_command("net") == refusal(2, "net: it has no junctions")
  })
}

test "each mistake in an order is explained" with scenarios {
  (order, message) = each(
    ("Mill\nMarket\nShore\nQuay\n", "order: junction Works is missing from the order"),
    ("Mill\nPier", "order:2: there's no junction named Pier"),
    ("Mill\n\nMill", "order:3: Mill is already in the order"),
    ("Mill Works", "order:1: expected one junction's name"),
  )

  with_files(coast, order, () => {
    expect run_command("--order order net") == refusal(2, message)
  })
}

test "each mistake in the cases is explained, before any report" with scenarios {
  (statements, message) = each(
    ("case which\nout Dam Mill", "several lines join Dam and Mill, so add this one's number"),
    (
      "\nout Dam",
      "expected `case NAME`, `out FROM TO [N]`, `in FROM TO REACTANCE [RATING]` or `power JUNCTION MW`",
    ),
    ("\nout Dam Mill one", "one isn't a line's number, such as 1 or 2"),
    ("\ncase fine", "there's already a case named fine"),
    ("\npower \u{feff}Quay 1", "the name Quay begins with an invisible byte-order mark (U+FEFF)"),
    ("\nout Dam Quay", "there's no line between Dam and Quay"),
    ("\nout Dam Mill 3", "there's no line 3 between Dam and Mill"),
    ("\nout Market Mill", "this case already takes out that line between Market and Mill"),
    ("power Quay 1\npower Quay 1", "this case already changes the power of Quay"),
  )

  cases = "case fine\nout Mill Market\n{statements}\n"
  with_files(coast, coast_order, cases, () => {
    expect study_cases() == refusal(2, "cases:4: {message}")
  })
}

test "each mistake with a new line is explained, before any report" with scenarios {
  (cases, message) = each(
    (
      "case twice\nin Works Quay 0.1\nin Quay Works 0.2\n",
      "cases:3: this case already puts in a line between Quay and Works",
    ),
    (
      "case fine\nin Works Quay 0.1\ncase short\nin Works Quay 0\n",
      "cases:4: a line's reactance can't be 0",
    ),
    (
      "case undone\nin Works Quay 0.1\nout Works Quay\n",
      "cases:3: there's no line between Works and Quay",
    ),
  )

  with_files(coast, coast_order, cases, () => { expect study_cases() == refusal(2, message) })
}

test "a file whose lines end in CR is read whole, even after a comment" with scenarios {
  with_files(
    "junction Dam 0 reference  # the slack\rjunction Mill -65\rline Dam Mill 0.04\r",
    () => {
      expect run_command("net --save order").stdout.starts_with("2 junctions, 1 line, 1 island\n")
      expect read_file("order") == "Mill\n"
    },
  )
}

test "a byte-order mark at the very start of any file is skipped" with scenarios {
  expected = """
    Base: 0 extra terms, 11 operations
      Island Dam: 4 junctions, net -115.000 MW

    Case storm: 0 extra terms, 6 operations
      Island Dam: 3 junctions, net -85.000 MW
      Island Quay: 1 junction, net -30.000 MW, cut off

    """

  cases = "\u{feff}case storm\nout Shore Quay\n"
  with_files("\u{feff}{spur}", "\u{feff}Mill\nShore\nQuay\n", cases, () => {
    expect study_cases() == CommandResult { exit_code: 1, stdout: expected }
  })
}

test "a junction whose name begins with a byte-order mark is refused, and told why" with scenarios {
  with_files("junction Dam 0\njunction \u{feff}Mill -5\nline Dam \u{feff}Mill 0.1\n", () => {
    expect run_command("--save order net")
      == refusal(2, "net:2: the name Mill begins with an invisible byte-order mark (U+FEFF)")
    expect read_file("order") == none
  })
}
