// Compares random cases with the network files that they describe.
import server/scenarios { run_command, write_file }
import ../changes { Changes }
import ../islands
import ../network { Line, Network }
import ../samples {
  changes_with_or_without_new_lines, fields_of, file_of, random_order, realistic_network,
}
import ../saved_order
import ./setup { study_cases, with_files }

// Returns the statements that make these changes, and a network file that has them written in.
// There's no such file if they join two references.
fn as_case_and_as_network(base: Network, changes: Changes) -> (Text, Text?) {
  var case = "", junctions = copy base.junctions, lines = List<Line>()
  for junction, power in changes.powers {
    case.add("power j{junction} {power}\n")
    junctions[junction].power = power
  }

  for at, line in base.lines {
    if not changes.lines_out.has(at) {
      lines.push(line)
      continue
    }

    number = base.lines[..=at].count(other => {
      Set.of([other.from, other.to]) == Set.of([line.from, line.to])
    })

    case.add("out j{line.to} j{line.from} {number}\n")
  }

  for line in changes.lines_in {
    lines.push(line)
    case.add("in {fields_of(line)}\n")
  }

  // With no new line, the file's own rule has to keep the base's references.
  if not changes.lines_in.is_empty() {
    for at, is_reference in base.is_reference { junctions[at].is_marked_reference = is_reference }
  }

  changed = Network(junctions, lines) catch islands.TwoReferences(_) { return (case, none) }
  (case, file_of(changed))
}

// A block's numbers, without the titles, line numbers and "cut off" that depend on the base.
fn figures_of(block: Str) -> List<Text> {
  block.replace(", cut off", "").lines().map(row => "{row.cut(':').1 else ""}")
}

test "each case reads as the network with just its changes written in" (seed: u32) with scenarios {
  base = realistic_network(seed)
  variants = List.filled_by(
    3,
    i => as_case_and_as_network(base, changes_with_or_without_new_lines(base, seed ^ u32(i))),
  )
  cases = List.filled_by(3, i => "case c{i}\n{variants[i].0}").join("")
  with_files(file_of(base), saved_order.text_of(base, random_order(base, seed)), cases, () => {
    printed = study_cases("--flows").stdout
    blocks = printed.split_text("\n\n").list()
    expect blocks.size == 4
    for i, variant in variants {
      changed = variant.1 else {
        expect blocks[i + 1].starts_with("Case c{i} fails: it joins the references j")
        continue
      }

      write_file("changed", changed)
      expect figures_of(blocks[i + 1])
        == figures_of(run_command("--order order --flows changed").stdout)
    }
  })
}
