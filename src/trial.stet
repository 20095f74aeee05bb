// One run of the kept solver in one order. Nothing is proved about the C module, so what it
// returns is checked here, and a Trial can't be made without those checks.
import ./legacy { Legacy, Solution }
import ./minimum_degree
import ./network { Network }
import ./order { is_order, is_valid }
import ./prediction

pub type Trial {
  pub readonly order: List<Size>,
  pub readonly predicted_terms: Size,
  pub readonly solution: Solution,
}
  claim @predicted_terms == @solution.extra_terms

// Each of these means that there's a bug, in the C module or in the prediction.
pub type Mismatch = bad_order | terms(predicted: Size, counted: Size)

pub spec fn Trial.is_of(self, network: Network) -> Bool {
  is_order(@order, network.is_reference) and @solution.flows.size == network.lines.size
}

fn Trial.run(network: Network, take order: List<Size>) -> Trial {
  proved require is_order(order, network.is_reference)
  claim if succeeds { result.order == old order and result.is_of(network) }
  claim if succeeds {
    result.predicted_terms == prediction.extra_terms(network, result.order)
  }

  predicted_terms = prediction.extra_terms(network, order)
  powers = network.junctions.map(junction => junction.power)
  solution = Legacy.solve(
    network.is_reference, network.lines, powers, order,
  ) catch legacy.BadOrder(_) {
    fail Mismatch.bad_order
  }

  if solution.extra_terms != predicted_terms {
    fail Mismatch.terms(predicted_terms, solution.extra_terms)
  }

  Trial { order, predicted_terms, solution }
}

pub fn Trial.of_old_order(network: Network) -> Trial {
  claim if succeeds { result.is_of(network) }

  order = Legacy.order_by_connections(network.is_reference, network.lines)
  if not is_valid(order, network.is_reference) { fail Mismatch.bad_order }
  Trial.run(network, order)
}

pub fn Trial.of_new_order(network: Network) -> Trial {
  claim if succeeds {
    result.is_of(network) and result.order == minimum_degree.order(network)
  }

  Trial.run(network, minimum_degree.order(network))
}
