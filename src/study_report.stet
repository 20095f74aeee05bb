// Puts a study into words, a block at a time.
import printf
import ./cases_file { Case }
import ./flow_checks { shown_decimals }
import ./network { Line, Network }
import ./routes { Routes }
import ./study { BlockFailure, CaseLine, Island, LineFlow, Outcome }
import ./wording { name_of }

const zero = F64(0).to_fixed(shown_decimals)
const negative_zero = "-{zero}"

fn megawatts(power: F64) -> Text {
  text = power.to_fixed(shown_decimals)
  if text == negative_zero { zero } else { text }
}

fn why_failed(base: Network, failure: BlockFailure) -> Text {
  match failure {
    :joined_references(pair) =>
      "it joins the references {name_of(base, pair.first)} and {name_of(base, pair.second)}"
    :unsolved(reason) => wording.why_unsolved(base, reason)
    :untrusted(reason) => wording.why_untrusted(base, reason)
    :net_power_overflow => wording.too_large
    :mismatch(mismatch) => wording.why_mismatched(mismatch)
    :out_of_memory => wording.out_of_memory
  }
}

fn island_row(base: Network, island: Island) -> Text {
  junctions = island.junction_count.with_noun("junction", "junctions")
  net = megawatts(island.net_power)
  cut_off = if island.is_cut_off { ", cut off" } else { "" }
  "  Island {name_of(base, island.reference)}: {junctions}, net {net} MW{cut_off}\n"
}

// What follows a line's two ends: `new`, or its number if it has parallel lines in the base.
fn suffix(routes: Routes, case_line: CaseLine, line: Line) -> Text {
  :of_base(position) = case_line else return " new"
  parallel = routes.between(line.from, line.to)
  if parallel.size == 1 { return "" }
  " {parallel.partition_point(other => other < position) + 1}"
}

fn line_row(base: Network, routes: Routes, row: LineFlow) -> Text {
  line = row.line.line_in(base)
  ends = "{name_of(base, line.from)} {name_of(base, line.to)}"
  var text = "  Line {ends}{suffix(routes, row.line, line)}: {megawatts(row.flow)} MW"
  if row.is_overloaded and line.rating is some(rating) {
    text.add(", over its rating of {megawatts(rating)}")
  }

  text + "\n"
}

pub fn title_of(case: Case) -> Text { "Case {printf.replace_control_chars(case.name)}" }

pub fn block(
  title: Str,
  outcome: Outcome,
  base: Network,
  routes: Routes,
  lists_all_flows: Bool,
) -> Text {
  match outcome {
    :failed(failure) => "{title} fails: {why_failed(base, failure)}\n"
    :solved(block) => {
      terms = block.trial.solution.extra_terms.with_noun("extra term", "extra terms")
      operations = block.trial.solution.operations.with_noun("operation", "operations")
      var text = "{title}: {terms}, {operations}\n"
      for island in block.islands { text.add(island_row(base, island)) }
      for row in block.flows {
        if lists_all_flows or row.is_overloaded { text.add(line_row(base, routes, row)) }
      }

      text
    }
  }
}
