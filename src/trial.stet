// One run of the kept solver in one order. Nothing is proved about the C module, so what it
// returns is checked here, and a Trial can't be made without those checks.
import ./elimination { extra_term_count, is_minimum_degree }
import ./flow_checks { can_hold, doubtful_line, first_unbalanced, is_balanced }
import ./legacy { Legacy, Solution, Unsolved }
import ./minimum_degree
import ./network { Network }
import ./order { is_order, is_valid }
import ./prediction

pub type Trial {
  pub readonly order: List<Size>,
  pub readonly predicted_terms: Size,
  pub readonly solution: Solution,
}
  claim @predicted_terms == @solution.extra_terms

// Each of these means that there's a bug, in the C module or in the prediction.
pub type Mismatch = bad_order | terms(predicted: Size, counted: Size)

pub spec fn Trial.is_of(self, network: Network) -> Bool {
  is_order(@order, network.is_reference)
    and @predicted_terms == extra_term_count(network, @order)
    and @solution.flows.size == network.lines.size
}

spec fn are_powers_of(network: Network, powers: [F64]) -> Bool {
  powers.size == network.junctions.size
    and every j, power in powers { identical(power, network.junctions[j].power) }
}

// Whether the solver gave this solution when it was asked about this network, in this order.
pub spec fn Trial.is_from_solver(self, network: Network) -> Bool {
  any Legacy.solve(is_reference, lines, powers, order) returned solution {
    is_reference == network.is_reference
      and identical(lines, network.lines)
      and are_powers_of(network, powers)
      and order == @order
      and identical(solution, @solution)
  }
}

// Whether the flows balance, can be held and passed the check on their accuracy.
pub spec fn Trial.is_checked(self, network: Network, error_limit: F64) -> Bool {
  is_balanced(network, @solution.flows, error_limit)
    and can_hold(@solution.flows, error_limit)
    and any doubtful_line(checked, order, flows, checked_to) returned none {
      identical(checked, network)
        and order == @order
        and identical(flows, @solution.flows)
        and identical(checked_to, error_limit)
    }
}

// Whether the C module gave this order when it was asked about this network.
pub spec fn is_old_order(network: Network, order: [Size]) -> Bool {
  any Legacy.order_by_connections(is_reference, lines) returned given {
    is_reference == network.is_reference and identical(lines, network.lines) and given == order
  }
}

// Whether a call of the solver failed, or its flows for this network failed one of those checks.
pub spec fn has_solver_failed(network: Network, error_limit: F64) -> Bool {
  Legacy.solve failed _
    or (any Legacy.solve(_, _, powers, _) returned solution {
      are_powers_of(network, powers)
        and not (is_balanced(network, solution.flows, error_limit)
          and can_hold(solution.flows, error_limit))
    })
    or any doubtful_line(checked, _, _, checked_to) returned some(_) {
      identical(checked, network) and identical(checked_to, error_limit)
    }
}

pub fn Trial.run(network: Network, take order: List<Size>, error_limit: F64) -> Trial {
  proved require is_order(order, network.is_reference)
  claim if succeeds { result.order == old order and result.is_of(network) }
  claim if succeeds { result.is_from_solver(network) }
  claim if succeeds { result.is_checked(network, error_limit) }
  claim if fails Unsolved(_) { has_solver_failed(network, error_limit) }

  predicted_terms = prediction.extra_terms(network, order)
  solution = Legacy.solve(
    network.is_reference,
    network.lines,
    network.powers(),
    order,
  ) catch legacy.BadOrder(_) {
    fail Mismatch.bad_order
  }

  if solution.extra_terms != predicted_terms {
    fail Mismatch.terms(predicted_terms, solution.extra_terms)
  }

  if first_unbalanced(network, solution.flows, error_limit) is some(junction) {
    fail Unsolved.unbalanced(junction)
  }

  if not can_hold(solution.flows, error_limit) { fail Unsolved.overflow }

  doubtful = doubtful_line(network, order, solution.flows, error_limit) catch legacy.BadOrder(_) {
    fail Mismatch.bad_order
  }

  if doubtful is some(at) {
    fail Unsolved.inaccurate(network.lines[at].from, network.lines[at].to)
  }

  Trial { order, predicted_terms, solution }
}

pub fn Trial.of_old_order(network: Network, error_limit: F64) -> Trial {
  claim if succeeds { result.is_of(network) and result.is_from_solver(network) }
  claim if succeeds { is_old_order(network, result.order) }

  order = Legacy.order_by_connections(network.is_reference, network.lines)
  if not is_valid(order, network.is_reference) { fail Mismatch.bad_order }
  Trial.run(network, order, error_limit)
}

pub fn Trial.of_new_order(network: Network, error_limit: F64) -> Trial {
  claim if succeeds { result.is_of(network) and result.is_from_solver(network) }
  claim if succeeds { is_minimum_degree(network, result.order) }

  Trial.run(network, minimum_degree.order(network), error_limit)
}
