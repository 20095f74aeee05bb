// One run of the kept solver in one order. Nothing is proved about the C module, so what it
// returns is checked here, and a Trial can't be made without those checks.
import ./elimination { extra_term_count, is_minimum_degree }
import ./flow_checks { Untrusted, are_trusted, has_check_failed }
import ./legacy { Legacy, Solution, Unsolved }
import ./minimum_degree
import ./network { Network, are_powers_of }
import ./order { is_order, is_valid }
import ./prediction

pub type Trial {
  pub readonly order: List<Size>,
  pub readonly predicted_terms: Size,
  pub readonly solution: Solution,
}
  claim @predicted_terms == @solution.extra_terms

// Each of these means that there's a bug, in the C module or in the prediction.
pub type Mismatch = bad_order | terms(predicted: Size, counted: Size)

pub spec fn Trial.is_of(self, network: Network) -> Bool {
  is_order(@order, network.is_reference)
    and @predicted_terms == extra_term_count(network, @order)
    and @solution.flows.size == network.lines.size
}

// Whether the solver gave this solution when it was asked about this network, in this order.
pub spec fn Trial.is_from_solver(self, network: Network) -> Bool {
  any Legacy.solve(is_reference, lines, powers, order) returned solution {
    is_reference == network.is_reference
      and identical(lines, network.lines)
      and are_powers_of(network, powers)
      and order == @order
      and identical(solution, @solution)
  }
}

pub spec fn Trial.is_checked(self, network: Network, error_limit: F64) -> Bool {
  are_trusted(network, @order, @solution.flows, error_limit)
}

// Whether the C module gave this order when it was asked about this network.
pub spec fn is_old_order(network: Network, order: [Size]) -> Bool {
  any Legacy.order_by_connections(is_reference, lines) returned given {
    is_reference == network.is_reference and identical(lines, network.lines) and given == order
  }
}

pub fn Trial.run(network: Network, take order: List<Size>, error_limit: F64) -> Trial {
  proved require is_order(order, network.is_reference)
  claim if succeeds { result.order == old order and result.is_of(network) }
  claim if succeeds { result.is_from_solver(network) }
  claim if succeeds { result.is_checked(network, error_limit) }
  claim if fails Unsolved(_) { Legacy.solve failed _ }
  claim if fails Untrusted(_) { has_check_failed(network, error_limit) }

  predicted_terms = prediction.extra_terms(network, order)
  solution = Legacy.solve(
    network.is_reference,
    network.lines,
    network.powers(),
    order,
  ) catch legacy.BadOrder(_) {
    fail Mismatch.bad_order
  }

  if solution.extra_terms != predicted_terms {
    fail Mismatch.terms(predicted_terms, solution.extra_terms)
  }

  flow_checks.check(network, order, solution.flows, error_limit) catch legacy.BadOrder(_) {
    fail Mismatch.bad_order
  }

  Trial { order, predicted_terms, solution }
}

pub fn Trial.of_old_order(network: Network, error_limit: F64) -> Trial {
  claim if succeeds { result.is_of(network) and result.is_from_solver(network) }
  claim if succeeds { is_old_order(network, result.order) }

  order = Legacy.order_by_connections(network.is_reference, network.lines)
  if not is_valid(order, network.is_reference) { fail Mismatch.bad_order }
  Trial.run(network, order, error_limit)
}

pub fn Trial.of_new_order(network: Network, error_limit: F64) -> Trial {
  claim if succeeds { result.is_of(network) and result.is_from_solver(network) }
  claim if succeeds { is_minimum_degree(network, result.order) }

  Trial.run(network, minimum_degree.order(network), error_limit)
}
