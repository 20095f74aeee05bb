// The command's job without --order. It reads a network, compares the two orders, saves the one to
// use if it's asked to, and prints the report.
import ./command_error { CommandError }
import ./comparison { Comparison }
import ./comparison_report
import ./flow_checks { Tolerance, Untrusted }
import ./inputs { read_network }
import ./legacy
import ./network { Network }
import ./options { Options }
import ./outputs { print, refuse_to_overwrite_network, save }
import ./saved_order
import ./trial
import ./wording

// Returns the exit code.
pub fn run(options: Options) -> u8 {
  claim before read_network(file) { identical(file, options.network) }
  claim before Comparison.new(_, tolerance) { identical(tolerance, options.tolerance) }
  claim before save(file, _) { identical(some(file), options.save) }
  claim if succeeds and options.save is not none { save returned _ }
  claim if succeeds {
    last Comparison.new returned comparison
      and result == if comparison.challenge is :solved(_, :adopted) { 0 } else { 1 }
  }

  network = read_network(options.network)
  if options.save is some(file) { refuse_to_overwrite_network(file, options.network) }
  comparison = compare(network, options.tolerance)

  // Save first, so that a report never announces an order that wasn't saved.
  if options.save is some(file) {
    save(file, saved_order.text_of(network, comparison.chosen().order))
  }

  flows = if options.flows { "{comparison_report.flows(network, comparison)}\n" } else { "" }
  print(flows + comparison_report.summary(network, comparison))
  if comparison.is_adopted() { 0 } else { 1 }
}

fn compare(network: Network, tolerance: Tolerance) -> Comparison {
  old_order_fails = "the old order fails, so there's nothing to compare with"
  Comparison(network, tolerance) catch e {
    fail CommandError.unfinished(match e {
      legacy.Unsolved(reason) => "{old_order_fails}: {wording.why_unsolved(network, reason)}"
      Untrusted(reason) => "{old_order_fails}: {wording.why_untrusted(network, reason)}"
      legacy.OutOfMemory(_) => wording.out_of_memory
      trial.Mismatch(mismatch) => wording.why_mismatched(mismatch)
    })
  }
}
