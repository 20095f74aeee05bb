// Solves a network in both orders, and decides which one to use.
import ./elimination { extra_term_count, is_minimum_degree }
import ./flow_checks { Tolerance, Untrusted, error_limit_for, has_check_failed }
import ./legacy { Legacy, Solution, Unsolved }
import ./network { Network }
import ./order { is_order }
import ./trial { Trial, is_old_order }

pub type Verdict = adopted | adds_more_terms | flows_differ

pub type Challenge = solved(Trial, Verdict) | unsolved(Unsolved) | untrusted(Untrusted)

pub type Comparison {
  pub readonly tolerance: Tolerance,
  pub readonly old_trial: Trial,
  pub readonly challenge: Challenge,  // How the new order did.
}
  claim if @challenge is :solved(new_trial, verdict) {
    (verdict == :adopted) == is_no_worse(new_trial.solution, @old_trial.solution, @tolerance)
      and (verdict != :flows_differ) == agrees(new_trial.solution, @old_trial.solution, @tolerance)
  }

pub spec fn agrees(candidate: Solution, standard: Solution, tolerance: F64) -> Bool {
  candidate.flows.size == standard.flows.size
    and every line, flow in candidate.flows { (flow - standard.flows[line]).abs() <= tolerance }
}

pub spec fn is_no_worse(candidate: Solution, standard: Solution, tolerance: F64) -> Bool {
  candidate.extra_terms <= standard.extra_terms and agrees(candidate, standard, tolerance)
}

fn judge(by_old: Solution, by_new: Solution, tolerance: Tolerance) -> Verdict {
  require by_old.flows.size == by_new.flows.size
  claim (result == :adopted) == is_no_worse(by_new, by_old, tolerance)
  claim (result != :flows_differ) == agrees(by_new, by_old, tolerance)

  // This comes first, since it casts doubt on the old order's flows too.
  for line, flow in by_new.flows {
    if not flow.is_near(by_old.flows[line], tolerance) { return :flows_differ }
  }

  if by_new.extra_terms > by_old.extra_terms { :adds_more_terms } else { :adopted }
}

// Fails with Unsolved or Untrusted if the old order does, which leaves nothing to compare with.
pub fn Comparison.new(network: Network, tolerance: Tolerance) -> Comparison {
  claim if succeeds {
    identical(result.tolerance, tolerance) and result.old_trial.is_of(network)
  }

  claim if succeeds {
    is_old_order(network, result.old_trial.order) and result.old_trial.is_from_solver(network)
  }

  claim if succeeds and result.challenge is :solved(new_trial, _) {
    is_minimum_degree(network, new_trial.order)
      and new_trial.is_of(network)
      and new_trial.is_from_solver(network)
  }

  // The new order is only written off if the solver or a check failed, and that never costs the
  // verdict.
  spec limit = if tolerance > 0.001 { tolerance } else { 0.001 }
  claim if succeeds and result.challenge is :unsolved(_) { Legacy.solve failed _ }
  claim if succeeds and result.challenge is :untrusted(_) { has_check_failed(network, limit) }
  claim if fails Unsolved(_) { Trial.of_old_order failed _ and Legacy.solve failed _ }
  claim if fails Untrusted(_) {
    Trial.of_old_order failed _ and has_check_failed(network, limit)
  }

  // The order to use is complete, and never adds more terms than the one that the analysts had.
  claim if succeeds { is_order(result.chosen().order, network.is_reference) }
  claim if succeeds {
    extra_term_count(network, result.chosen().order)
      <= extra_term_count(network, result.old_trial.order)
  }

  // No flows that fail a check are ever shown, or used to judge an order.
  claim if succeeds { result.old_trial.is_checked(network, limit) }
  claim if succeeds and result.challenge is :solved(new_trial, _) {
    new_trial.is_checked(network, limit)
  }

  error_limit = error_limit_for(tolerance)
  old_trial = Trial.of_old_order(network, error_limit)
  new_trial = Trial.of_new_order(network, error_limit) catch e {
    challenge: Challenge = match e {
      Unsolved(reason) => :unsolved(reason)
      Untrusted(reason) => :untrusted(reason)
      trial.Mismatch(mismatch) => fail mismatch
      legacy.OutOfMemory(failure) => fail failure
    }

    return Comparison { tolerance, old_trial, challenge }
  }

  verdict = judge(old_trial.solution, new_trial.solution, tolerance)
  Comparison { tolerance, old_trial, challenge: :solved(new_trial, verdict) }
}

pub fn Comparison.is_adopted(self) -> Bool { @challenge is :solved(_, :adopted) }

// The trial of the order to use from now on.
pub fn Comparison.chosen(self) -> read Trial {
  // Whatever happened, the analysts are never left worse off than they were.
  claim identical(result, @old_trial)
    or is_no_worse(result.solution, @old_trial.solution, @tolerance)
  claim if @challenge is :solved(new_trial, :adopted) {
    identical(result, new_trial)
  } else {
    identical(result, @old_trial)
  }

  if @challenge is :solved(new_trial, :adopted) { new_trial } else { @old_trial }
}
