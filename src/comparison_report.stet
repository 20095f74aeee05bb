// Puts a comparison into words.
import printf
import unicode
import ./comparison { Challenge, Comparison }
import ./network { Network }
import ./trial { Trial }
import ./wording { name_of, why_unsolved, why_untrusted }

fn three_digits(value: F64) -> Text { printf.format_double(value, 'g', 3) }

// A table with a column for each order that solved the network.
fn costs(comparison: Comparison) -> Text {
  var rows: List<List<Text>> = [
    [""],
    ["Extra terms predicted"],
    ["Extra terms counted"],
    ["Operations"],
  ]
  add_column(edit rows, "Old order", comparison.old_trial)
  if comparison.challenge is :solved(new_trial, _) { add_column(edit rows, "New order", new_trial) }
  unicode.format_table(rows, [:left, :right, :right])
}

fn add_column(edit rows: [List<Text>], title: Str, trial: Trial) {
  rows[0].push(title)
  rows[1].push(trial.predicted_terms.with_commas())
  rows[2].push(trial.solution.extra_terms.with_commas())
  rows[3].push(trial.solution.operations.with_commas())
}

// How far apart each line's two flows are.
fn differences(old_trial: Trial, new_trial: Trial) -> List<F64> {
  flows = old_trial.solution.flows
  List.filled_by(flows.size, line => (new_trial.solution.flows[line] - flows[line]).abs())
}

fn largest_difference(network: Network, old_trial: Trial, new_trial: Trial) -> Text {
  by_line = differences(old_trial, new_trial)
  worst = by_line.find_max_by(difference => difference) else return "none"
  if by_line[worst] == 0.0 { return "none" }

  line = network.lines[worst]
  "{three_digits(by_line[worst])} MW, from {name_of(network, line.from)} to {name_of(network, line.to)}"
}

fn conclusion(network: Network, challenge: Challenge) -> Text {
  new_order_fails = "The old order is kept, because the new one fails"
  match challenge {
    :solved(_, :adopted) => "The new order is adopted."
    :solved(_, :adds_more_terms) => "The old order is kept, because the new one adds more terms."
    :solved(_, :flows_differ) =>
      "The old order is kept, because the flows differ by more than the tolerance."
    :unsolved(reason) => "{new_order_fails}: {why_unsolved(network, reason)}."
    :untrusted(reason) => "{new_order_fails}: {why_untrusted(network, reason)}."
  }
}

pub fn summary(network: Network, comparison: Comparison) -> Text {
  junctions = network.junctions.size.with_noun("junction", "junctions")
  lines = network.lines.size.with_noun("line", "lines")
  islands = network.island_count().with_noun("island", "islands")
  var text = "{junctions}, {lines}, {islands}\n\n{costs(comparison)}\n"
  if comparison.challenge is :solved(new_trial, _) {
    text.add(
      "Largest difference in a flow: {largest_difference(network, comparison.old_trial, new_trial)}\n"
    )
    text.add("Tolerance: {comparison.tolerance} MW\n")
  }

  text + "{conclusion(network, comparison.challenge)}\n"
}

// A table of each line's flow in MW, with a column for each order that solved the network.
pub fn flows(network: Network, comparison: Comparison) -> Text {
  var rows: List<List<Text>> = [["From", "To", "Old order"]]
  for i, line in network.lines {
    flow = comparison.old_trial.solution.flows[i]
    rows.push([name_of(network, line.from), name_of(network, line.to), flow.to_fixed(6)])
  }

  if comparison.challenge is :solved(new_trial, _) {
    rows[0].extend(["New order", "Difference"])
    for i, difference in differences(comparison.old_trial, new_trial) {
      rows[i + 1].extend([new_trial.solution.flows[i].to_fixed(6), three_digits(difference)])
    }
  }

  unicode.format_table(rows, [:left, :left, :right, :right, :right])
}
