// Solves one case of a network in a saved order, and finds what the analysts have to look at.
import ./changes { Changes }
import ./flow_checks { Tolerance, Untrusted, error_limit_for, has_check_failed }
import ./islands { TwoReferences }
import ./legacy { Legacy, OutOfMemory, Unsolved }
import ./network { Line, Network }
import ./operations { operation_count }
import ./order { is_order }
import ./trial { Mismatch, Trial }

// `net_power` is the sum of its junctions' powers, including the reference's own.
pub data Island { reference: Size, junction_count: Size, net_power: F64, is_cut_off: Bool }

// A line's position in the base, or a new line. There's a row for every line, so the box saves
// room.
pub type CaseLine = of_base(Size) | new(Box<Line>)

pub fn CaseLine.line_in(self, base: Network) -> Line {
  match self {
    :of_base(position) => base.lines[position]
    :new(line) => line.value
  }
}

pub data LineFlow { line: CaseLine, flow: F64, is_overloaded: Bool }

// What one block of the report shows.
pub type Block {
  pub readonly trial: Trial,
  pub readonly islands: List<Island>,
  pub readonly flows: List<LineFlow>,
}

// Why a block has no flows. The rest of the study goes on.
pub type BlockFailure =
  | joined_references(TwoReferences)
  | unsolved(Unsolved)
  | untrusted(Untrusted)
  | net_power_overflow
  | mismatch(Mismatch)
  | out_of_memory

pub type Outcome = solved(Block) | failed(BlockFailure)

fn is_overloaded(line: Line, flow: F64, tolerance: Tolerance) -> Bool {
  line.rating is some(rating) and flow.abs() > rating + error_limit_for(tolerance)
}

// Whether there's one for each reference, in file order, and just the new ones are cut off.
pub spec fn are_islands_of(islands: [Island], network: Network, base: Network) -> Bool {
  islands.map(island => Int(island.reference))
      == range_list(0, network.is_reference.size).filter(junction => network.is_reference[junction])
    and every island in islands {
      island.reference < base.is_reference.size
        and island.is_cut_off == not base.is_reference[island.reference]
    }
}

fn islands_of(network: Network, base: Network) -> List<Island> {
  claim are_islands_of(result, network, base)

  var by_reference = List.filled_by(network.junctions.size, reference => Island {
    reference,
    junction_count: 0,
    net_power: 0.0,
    is_cut_off: not base.is_reference[reference],
  })

  for junction, reference in network.references {
    invariant by_reference.size == network.junctions.size and every at, island in by_reference {
      island.reference == at and island.is_cut_off == not base.is_reference[at]
    }

    by_reference[reference].junction_count += 1
    by_reference[reference].net_power += network.junctions[junction].power
  }

  by_reference.filter(island => network.is_reference[island.reference])
}

pub fn solve(base: Network, saved: [Size], changes: Changes, tolerance: Tolerance) -> Outcome {
  proved require is_order(saved, base.is_reference)

  // The flows are the solver's for the base with just these changes, in the saved sequence.
  spec changed = changes.applied_to(base)
  spec limit = if tolerance > 0.001 { tolerance } else { 0.001 }
  claim if result is :solved(block) {
    block.trial.order == saved.filter(junction => not changed.is_reference[junction])
      and block.trial.is_of(changed)
      and block.trial.is_from_solver(changed)
      and block.trial.is_checked(changed, limit)
  }

  claim if result is :solved(block) and changes.lines_in.is_empty() {
    operation_count(changed, block.trial.order) <= operation_count(base, saved)
  }

  // Each line in service has its own flow, and is overloaded by its own rating.
  spec kept = range_list(0, base.lines.size).filter(line => not changes.lines_out.has(line))
  claim if result is :solved(block) {
    block.flows.size == kept.size + changes.lines_in.size == block.trial.solution.flows.size
      and every at, row in block.flows {
        line = changes.lines_from(base)[at]
        match row.line {
          :of_base(position) => at < kept.size and position == kept[at]
          :new(new_line) => at >= kept.size and identical(new_line.value, line)
        }
          and identical(row.flow, block.trial.solution.flows[at])
          and row.is_overloaded == (line.rating is some(rating) and row.flow.abs() > rating + limit)
      }
  }

  claim if result is :solved(block) { are_islands_of(block.islands, changed, base) }

  // A case that leaves two of the base's references in one island is never solved, and no other is
  // said to. One with no new line never does.
  claim every pair: TwoReferences {
    if changes.joins(base, pair) { result is :failed(:joined_references(_)) }
  }

  claim if result is :failed(:joined_references(pair)) {
    changes.joins(base, pair) and not changes.lines_in.is_empty()
  }

  // The solver, or a check on its flows, is only blamed if it failed.
  claim if result is :failed(:unsolved(_)) { Legacy.solve failed _ }
  claim if result is :failed(:untrusted(_)) { has_check_failed(changed, limit) }

  network = changes.applied_to(base) catch pair { return :failed(:joined_references(pair)) }
  order = saved.filter(junction => not network.is_reference[junction])
  prove if changes.lines_in.is_empty() {
    operation_count(network, order) <= operation_count(base, saved)
  } by {
    operations.never_rise(network, base, saved)
  }

  trial = Trial.run(network, order, error_limit_for(tolerance)) catch e {
    return :failed(match e {
      Unsolved(reason) => :unsolved(reason)
      Untrusted(reason) => :untrusted(reason)
      Mismatch(mismatch) => :mismatch(mismatch)
      OutOfMemory(_) => :out_of_memory
    })
  }

  // The solver never adds in a reference's own power, so it can miss this overflow.
  islands = islands_of(network, base)
  if islands.any(island => not island.net_power.is_finite()) { return :failed(:net_power_overflow) }

  in_service = changes.in_service(base)
  flows = List.filled_by(network.lines.size, at => {
    (line, flow) = (network.lines[at], trial.solution.flows[at])
    LineFlow {
      line: if at < in_service.size { :of_base(in_service[at]) } else { :new(Box.of(line)) },
      flow,
      is_overloaded: is_overloaded(line, flow, tolerance),
    }
  })

  :solved(Block { trial, islands, flows })
}

// A study exits with the highest code of any of its blocks.
pub fn Outcome.exit_code(self) -> u8 {
  claim (result == 3) == (self is :failed(_))
  claim (result == 0)
    == (self is :solved(block)
      and (every island in block.islands { not island.is_cut_off })
      and every row in block.flows { not row.is_overloaded })
  claim result is 0 | 1 | 3

  :solved(block) = self else return 3
  is_any_cut_off = block.islands.any(island => island.is_cut_off)
  if is_any_cut_off or block.flows.any(line => line.is_overloaded) { 1 } else { 0 }
}
