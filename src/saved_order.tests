import ./network_file
import ./samples {
  network_of, plain_or_realistic_network, random_order, two_islands, with_any_layout,
}
import ./statements { BadFile }

test "an order reads back as it was saved, whatever the comments and line endings" (seed: u32) {
  network = plain_or_realistic_network(seed)
  order = random_order(network, seed)
  saved = text_of(network, order)
  expect parse(saved, network) == order and parse(with_any_layout(saved, seed), network) == order
}

// What an editor or a parser might treat specially. Names that are drawn as text rarely have these.
const odd_chars =
  "a#\"\\-é\u{0}\u{b}\u{c}\u{1a}\u{1c}\u{85}\u{a0}\u{200b}\u{2028}\u{feff}\u{fffd}\u{fffe}"

test "an order reads back with any name that a network accepts, first or last" (text: Text) {
  order: List<Size> = each([2, 1], [1, 2])
  for start in odd_chars.chars {
    for end in odd_chars.chars {
      name = "{start}{text}{end}"
      network = network_file.parse(
        "junction Dam 0\njunction Mill 1\njunction {name} 1\nline Dam Mill 1\nline Dam {name} 1"
      ) catch BadFile(_) {
        continue
      }

      expect parse(text_of(network, order), network) == order
    }
  }
}

test "references and blank lines are skipped" {
  expect parse("j4\nj3\n\n  j2\nj0\nj1", two_islands()) == [4, 2, 1]
  expect parse("", network_of(2, [])) == []
}

test "an unknown or repeated junction is refused, and so is a second word" {
  (statement, problem) = each(
    ("J1", Problem.unknown_junction("J1")),
    ("\u{feff}j1", Problem.name_begins_with_mark("j1")),
    ("j4", Problem.listed_twice("j4")),
    ("j0", Problem.listed_twice("j0")),
    ("j1 j2", Problem.not_one_name),
  )

  expect parse("j0\nj4\n{statement}\n", two_islands()) fails BadFile { line_number: 3, problem }
}

test "the first junction that's missing is named" {
  expect parse(each("j1", "j1\nj4\nj3"), two_islands()) fails MissingJunction { name: "j2" }
}
