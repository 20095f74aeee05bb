// grid-order [--tolerance MW] [--flows] [--save FILE] NETWORK
// grid-order [--tolerance MW] [--flows] --order FILE [--cases FILE] NETWORK
//
// Solves a network in the old C module's order and in a minimum degree order, and says which to
// use. With --order, it studies the network and its cases in that order alone.
import cli
import io
import ./cases_file { Case }
import ./changes { Changes }
import ./command_error { CommandError }
import ./comparison { Comparison }
import ./flow_checks { Tolerance, Untrusted }
import ./inputs { read_cases, read_network, read_order }
import ./legacy { Legacy }
import ./network { Network }
import ./options { Options }
import ./order { is_order }
import ./outputs { print, refuse_to_overwrite_network, save }
import ./report
import ./routes { Routes }
import ./study
import ./study_report
import ./trial

// All that's ever saved is the order that was chosen for the network that was read.
claim never uses files except [files.read, save]

claim before save(_, text) {
  last read_network returned network
    and last Comparison.new(compared, _) returned comparison
    and identical(compared, network)
    and report.lists(text, network, comparison.chosen().order)
}

// It's never saved over the network.
claim before save(file, _) {
  last read_network(input) returned _
    and last io.is_same_file(first, second) returned false
    and first == file.path()
    and second == input.path()
}

fn compare(network: Network, tolerance: Tolerance) -> Comparison {
  old_order_fails = "the old order fails, so there's nothing to compare with"
  Comparison(network, tolerance) catch e {
    fail CommandError.unfinished(match e {
      legacy.Unsolved(reason) => "{old_order_fails}: {report.why_unsolved(network, reason)}"
      Untrusted(reason) => "{old_order_fails}: {report.why_untrusted(network, reason)}"
      legacy.OutOfMemory(_) => report.out_of_memory
      trial.Mismatch(mismatch) => report.why_mismatched(mismatch)
    })
  }
}

// Returns whether the new order was adopted.
fn run(options: Options) -> Bool {
  claim before read_network(file) { identical(file, options.network) }
  claim before Comparison.new(_, tolerance) { identical(tolerance, options.tolerance) }
  claim before save(file, _) { identical(some(file), options.save) }
  claim if succeeds and options.save is not none { save returned _ }
  claim if succeeds {
    last Comparison.new returned comparison
      and result == (comparison.challenge is :solved(_, :adopted))
  }

  network = read_network(options.network)
  if options.save is some(file) { refuse_to_overwrite_network(file, options.network) }
  comparison = compare(network, options.tolerance)

  // Save first, so that a report never announces an order that wasn't saved.
  if options.save is some(file) {
    save(file, report.order_file(network, comparison.chosen().order))
  }

  flows = if options.flows { "{report.flows(network, comparison)}\n" } else { "" }
  print(flows + report.summary(network, comparison))
  comparison.is_adopted()
}

// There may be thousands of blocks, so each is printed before the next is solved. Returns the exit
// code.
fn print_blocks(
  base: Network,
  routes: Routes,
  order: [Size],
  cases: [Case],
  options: Options,
) -> u8 {
  proved require is_order(order, base.is_reference)

  // The base comes first, and then each case in turn. All start from the same network and order.
  claim before study.solve(network, saved, changes, tolerance) {
    done = study.solve.calls.size
    identical(network, base)
      and saved == order
      and identical(tolerance, options.tolerance)
      and done <= cases.size
      and if done == 0 {
        changes.lines_out.is_empty() and changes.lines_in.is_empty() and changes.powers.is_empty()
      } else {
        identical(changes, cases[done - 1].changes)
      }
  }

  claim if succeeds { study.solve.calls.size == 1 + cases.size }
  claim if succeeds {
    (every study.solve returned block { block.exit_code() <= result })
      and any study.solve returned block { block.exit_code() == result }
  }

  as_given = study.solve(base, order, Changes {}, options.tolerance)
  print(study_report.block("Base", as_given, base, routes, options.flows))
  var exit_code = as_given.exit_code()
  for case in cases {
    outcome = study.solve(base, order, case.changes, options.tolerance)
    title = study_report.title_of(case)
    print("\n{study_report.block(title, outcome, base, routes, options.flows)}")
    exit_code = max(exit_code, outcome.exit_code())
  }

  exit_code
}

// Returns the exit code.
fn run_study(options: Options, order_file: cli.File) -> u8 {
  claim never uses files except [files.read]
  claim Legacy.order_by_connections never called
  claim before read_network(file) { identical(file, options.network) }
  claim before read_order(file, _) { identical(file, order_file) }
  claim before read_cases(file, _, _) { identical(some(file), options.cases) }
  claim before print_blocks(network, _, saved, to_solve, settings) {
    last read_network returned given_network
      and last read_order returned given_order
      and identical(network, given_network)
      and saved == given_order
      and identical(settings, options)
      and if options.cases is none {
        to_solve.is_empty()
      } else {
        last read_cases returned given_cases and identical(to_solve, given_cases)
      }
  }

  claim if succeeds { last print_blocks returned exit_code and result == exit_code }

  base = read_network(options.network)
  order = read_order(order_file, base)
  routes = Routes(base)
  cases = if options.cases is some(file) { read_cases(file, base, routes) } else { [] }
  print_blocks(base, routes, order, cases, options)
}

fn main() -> u8 {
  claim before run(options) {
    last cli.read<Options>(_, _, _, _, _) returned given and identical(options, given)
  }

  claim cli.read<Options> failed _ or run called or run_study called
  claim before run(options) { options.order is none }
  claim before run_study(options, order_file) {
    last cli.read<Options>(_, _, _, _, _) returned given
      and identical(options, given)
      and identical(some(order_file), given.order)
  }

  claim (run returned true) == (result == 0 and run called)
  claim if run returned false { result == 1 }
  claim if run failed _ { result == 2 or result == 3 }
  claim if last run_study returned exit_code { result == exit_code }
  claim if run_study failed _ { result == 2 or result == 3 }

  options = cli.read<Options>("grid-order", reject_repeats: true) catch e { return cli.report(e) }
  if options.order is some(file) {
    return run_study(options, file) catch e { e.report() }
  }

  is_adopted = run(options) catch e { return e.report() }
  if is_adopted { 0 } else { 1 }
}
