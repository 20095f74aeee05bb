// The command's job with --order. It reads a network, its saved order and any cases, and solves and
// prints a block for the base and for each case.
import cli
import ./cases_file { Case }
import ./changes { Changes }
import ./inputs { read_cases, read_network, read_order }
import ./legacy { Legacy }
import ./network { Network }
import ./options { Options }
import ./order { is_order }
import ./outputs { print }
import ./routes { Routes }
import ./study
import ./study_report

// Returns the exit code.
pub fn run(options: Options, order_file: cli.File) -> u8 {
  claim never uses files except [files.read]
  claim Legacy.order_by_connections never called
  claim before read_network(file) { identical(file, options.network) }
  claim before read_order(file, _) { identical(file, order_file) }
  claim before read_cases(file, _, _) { identical(some(file), options.cases) }
  claim before print_blocks(network, _, saved, to_solve, settings) {
    last read_network returned given_network
      and last read_order returned given_order
      and identical(network, given_network)
      and saved == given_order
      and identical(settings, options)
      and if options.cases is none {
        to_solve.is_empty()
      } else {
        last read_cases returned given_cases and identical(to_solve, given_cases)
      }
  }

  claim if succeeds { last print_blocks returned exit_code and result == exit_code }

  base = read_network(options.network)
  order = read_order(order_file, base)
  routes = Routes(base)
  cases = if options.cases is some(file) { read_cases(file, base, routes) } else { [] }
  print_blocks(base, routes, order, cases, options)
}

// There may be thousands of blocks, so each is printed before the next is solved. Returns the exit
// code.
fn print_blocks(
  base: Network,
  routes: Routes,
  order: [Size],
  cases: [Case],
  options: Options,
) -> u8 {
  proved require is_order(order, base.is_reference)

  // The base comes first, and then each case in turn. All start from the same network and order.
  claim before study.solve(network, saved, changes, tolerance) {
    done = study.solve.calls.size
    identical(network, base)
      and saved == order
      and identical(tolerance, options.tolerance)
      and done <= cases.size
      and if done == 0 {
        changes.lines_out.is_empty() and changes.lines_in.is_empty() and changes.powers.is_empty()
      } else {
        identical(changes, cases[done - 1].changes)
      }
  }

  claim if succeeds { study.solve.calls.size == 1 + cases.size }
  claim if succeeds {
    (every study.solve returned block { block.exit_code() <= result })
      and any study.solve returned block { block.exit_code() == result }
  }

  as_given = study.solve(base, order, Changes {}, options.tolerance)
  print(study_report.block("Base", as_given, base, routes, options.flows))
  var exit_code = as_given.exit_code()
  for case in cases {
    outcome = study.solve(base, order, case.changes, options.tolerance)
    title = study_report.title_of(case)
    print("\n{study_report.block(title, outcome, base, routes, options.flows)}")
    exit_code = max(exit_code, outcome.exit_code())
  }

  exit_code
}
