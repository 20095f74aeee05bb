// grid-order [--tolerance MW] [--flows] [--save FILE] NETWORK
// grid-order [--tolerance MW] [--flows] --order FILE [--cases FILE] NETWORK
//
// The command has two jobs. The first form compares the old C module's order with a minimum degree
// order, and says which to use. The second studies a network and its cases in a saved order.
//
// Each job has three modules. comparison_job and study_job read and write, comparison and study
// work out the answer, and comparison_report and study_report put it into words.
import cli
import io
import ./comparison { Comparison }
import ./comparison_job
import ./inputs { read_network }
import ./options { Options }
import ./outputs { save }
import ./saved_order
import ./study_job

// All that's ever saved is the order that was chosen for the network that was read.
claim never uses files except [files.read, save]

claim before save(_, text) {
  last read_network returned network
    and last Comparison.new(compared, _) returned comparison
    and identical(compared, network)
    and saved_order.lists(text, network, comparison.chosen().order)
}

// It's never saved over the network.
claim before save(file, _) {
  last read_network(input) returned _
    and last io.is_same_file(first, second) returned false
    and first == file.path()
    and second == input.path()
}

fn main() -> u8 {
  // The options that were given choose the job, and it gets them unchanged.
  claim cli.read<Options> failed _ or comparison_job.run called or study_job.run called
  claim before comparison_job.run(options) {
    last cli.read<Options>(_, _, _, _, _) returned given
      and identical(options, given)
      and options.order is none
  }

  claim before study_job.run(options, order_file) {
    last cli.read<Options>(_, _, _, _, _) returned given
      and identical(options, given)
      and identical(some(order_file), given.order)
  }

  // The exit code is the job's, or 2 or 3 if it stopped short.
  claim every comparison_job.run returned exit_code { result == exit_code }
  claim every study_job.run returned exit_code { result == exit_code }
  claim if comparison_job.run failed _ or study_job.run failed _ { result == 2 or result == 3 }

  options = cli.read<Options>("grid-order", reject_repeats: true) catch e { return cli.report(e) }
  if options.order is some(file) {
    return study_job.run(options, file) catch e { e.report() }
  }

  comparison_job.run(options) catch e { e.report() }
}
