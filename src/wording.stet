// The words that comparisons and studies share: a junction's name, and why an order gave no flows.
import printf
import ./flow_checks { Untrusted }
import ./legacy { Unsolved }
import ./network { Network }
import ./trial { Mismatch }

// Names come from the file, so they mustn't be able to control the terminal.
pub fn name_of(network: Network, junction: Size) -> Text {
  printf.replace_control_chars(network.junctions[junction].name)
}

pub const too_large = "its numbers grow too large to hold"

pub const out_of_memory = "the C module ran out of memory"

pub fn why_unsolved(network: Network, reason: Unsolved) -> Text {
  match reason {
    :zero_pivot(junction) => "it meets a zero pivot at junction {name_of(network, junction)}"
    :overflow => too_large
  }
}

pub fn why_untrusted(network: Network, reason: Untrusted) -> Text {
  match reason {
    :unbalanced(junction) => "its flows don't balance at junction {name_of(network, junction)}"
    :too_large => too_large
    :inaccurate(from, to) => "its flows don't balance closely enough to trust the line from {name_of(network, from)} to {name_of(network, to)}"
  }
}

pub fn why_mismatched(mismatch: Mismatch) -> Text {
  match mismatch {
    :bad_order => "bug: the C module and the command disagree on what an order holds"
    :terms(predicted, counted) =>
      "bug: {predicted} extra terms were predicted, but the solver counted {counted}"
  }
}
