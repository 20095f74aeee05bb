// Solves one case of a network in a saved order, and finds what the analysts have to look at.
import ./changes { Changes }
import ./comparison { Tolerance, max_imbalance }
import ./legacy { Line, OutOfMemory, Unsolved }
import ./network { Network }
import ./order { is_order }
import ./trial { Mismatch, Trial }

// `net_power` is the sum of its junctions' powers, including the reference's own.
pub data Island { reference: Size, junction_count: Size, net_power: F64, is_cut_off: Bool }

// `line` is its position in the base.
pub data LineFlow { line: Size, flow: F64, is_overloaded: Bool }

// What one block of the report shows.
pub type Block {
  pub readonly trial: Trial,
  pub readonly islands: List<Island>,
  pub readonly flows: List<LineFlow>,
}

pub type Failure = unsolved(Unsolved) | mismatch(Mismatch) | out_of_memory
pub type Outcome = solved(Block) | failed(Failure)

fn is_overloaded(line: Line, flow: F64, tolerance: Tolerance) -> Bool {
  line.rating is some(rating) and flow.abs() > rating + tolerance
}

// Returns them in their references' file order.
fn islands_of(network: Network, base: Network) -> List<Island> {
  var by_reference = List.filled_by(network.junctions.size, reference => Island {
    reference,
    junction_count: 0,
    net_power: 0.0,
    is_cut_off: not base.is_reference[reference],
  })

  for junction, reference in network.references {
    by_reference[reference].junction_count += 1
    by_reference[reference].net_power += network.junctions[junction].power
  }

  by_reference.filter(island => network.is_reference[island.reference])
}

pub fn solve(base: Network, saved: [Size], changes: Changes, tolerance: Tolerance) -> Outcome {
  proved require is_order(saved, base.is_reference)

  network = changes.applied_to(base)
  order = saved.filter(junction => not network.is_reference[junction])
  trial = Trial.run(network, order, max_imbalance(tolerance)) catch e {
    return :failed(match e {
      Unsolved(reason) => :unsolved(reason)
      Mismatch(mismatch) => :mismatch(mismatch)
      OutOfMemory(_) => :out_of_memory
    })
  }

  // The solver never adds in a reference's own power, so it can miss this overflow.
  islands = islands_of(network, base)
  if islands.any(island => not island.net_power.is_finite()) {
    return :failed(:unsolved(:overflow))
  }

  in_service = changes.in_service(base)
  flows = List.filled_by(in_service.size, at => {
    (line, flow) = (in_service[at], trial.solution.flows[at])
    LineFlow { line, flow, is_overloaded: is_overloaded(base.lines[line], flow, tolerance) }
  })

  :solved(Block { trial, islands, flows })
}

// A study exits with the highest code of any of its blocks.
pub fn Outcome.exit_code(self) -> u8 {
  :solved(block) = self else return 3
  is_any_cut_off = block.islands.any(island => island.is_cut_off)
  if is_any_cut_off or block.flows.any(line => line.is_overloaded) { 1 } else { 0 }
}
