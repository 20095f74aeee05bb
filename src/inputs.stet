// Reads the three files that the options can name, and words the refusal of a bad one. Each has its
// own module for parsing.
import cli
import io
import ./cases_file { Case }
import ./command_error { CommandError }
import ./network { Network }
import ./network_file
import ./routes { Routes }
import ./saved_order
import ./statements { BadFile }

fn read_text(file: cli.File) -> Text {
  io.read_text(file.path()) catch e { fail CommandError.bad_input("{e.unquoted()}") }
}

fn refusal_of(file: cli.File, mistake: BadFile) -> CommandError {
  :bad_input("{file}:{mistake.line_number}: {mistake.problem.message()}")
}

pub fn read_network(file: cli.File) -> Network {
  claim before network_file.parse(parsed) {
    last io.read_text(path, _) returned text and path == file.path() and parsed == text
  }

  claim if succeeds {
    last network_file.parse returned network and identical(result, network)
  }

  text = read_text(file)
  network = network_file.parse(text) catch e { fail refusal_of(file, e) }

  // An empty file is more likely a failed export than a network.
  if network.junctions.is_empty() { fail CommandError.bad_input("{file}: it has no junctions") }
  network
}

pub fn read_order(file: cli.File, network: Network) -> List<Size> {
  claim before saved_order.parse(parsed, _) {
    last io.read_text(path, _) returned text and path == file.path() and parsed == text
  }

  claim if succeeds { last saved_order.parse returned order and result == order }

  text = read_text(file)
  saved_order.parse(text, network) catch e {
    fail match e {
      BadFile(mistake) => refusal_of(file, mistake)
      saved_order.MissingJunction(junction) =>
        CommandError.bad_input("{file}: junction {junction.name} is missing from the order")
    }
  }
}

pub fn read_cases(file: cli.File, base: Network, routes: Routes) -> List<Case> {
  claim before cases_file.parse(parsed, _, _) {
    last io.read_text(path, _) returned text and path == file.path() and parsed == text
  }

  claim if succeeds {
    last cases_file.parse returned cases and identical(result, cases)
  }

  text = read_text(file)
  cases_file.parse(text, base, routes) catch e { fail refusal_of(file, e) }
}
