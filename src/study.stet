// Solves a network in a saved order, and finds what the analysts have to look at.
import ./comparison { Tolerance, max_imbalance }
import ./legacy { Line, OutOfMemory, Unsolved }
import ./network { Network }
import ./order { is_order }
import ./trial { Mismatch, Trial }

// `net_power` is the sum of its junctions' powers, including the reference's own.
pub data Island { reference: Size, junction_count: Size, net_power: F64 }

pub data LineFlow { line: Size, flow: F64, is_overloaded: Bool }

// What one block of the report shows.
pub type Block {
  pub readonly trial: Trial,
  pub readonly islands: List<Island>,
  pub readonly flows: List<LineFlow>,
}

pub type Failure = unsolved(Unsolved) | mismatch(Mismatch) | out_of_memory
pub type Outcome = solved(Block) | failed(Failure)

fn is_overloaded(line: Line, flow: F64, tolerance: Tolerance) -> Bool {
  line.rating is some(rating) and flow.abs() > rating + tolerance
}

// Returns them in their references' file order.
fn islands_of(network: Network) -> List<Island> {
  var by_reference = List.filled_by(network.junctions.size, reference => Island {
    reference,
    junction_count: 0,
    net_power: 0.0,
  })

  for junction, reference in network.references {
    by_reference[reference].junction_count += 1
    by_reference[reference].net_power += network.junctions[junction].power
  }

  by_reference.filter(island => network.is_reference[island.reference])
}

pub fn solve(network: Network, order: [Size], tolerance: Tolerance) -> Outcome {
  proved require is_order(order, network.is_reference)

  trial = Trial.run(network, order, max_imbalance(tolerance)) catch e {
    return :failed(match e {
      Unsolved(reason) => :unsolved(reason)
      Mismatch(mismatch) => :mismatch(mismatch)
      OutOfMemory(_) => :out_of_memory
    })
  }

  // The solver never adds in a reference's own power, so it can miss this overflow.
  islands = islands_of(network)
  if islands.any(island => not island.net_power.is_finite()) {
    return :failed(:unsolved(:overflow))
  }

  flows = List.filled_by(network.lines.size, line => {
    flow = trial.solution.flows[line]
    LineFlow { line, flow, is_overloaded: is_overloaded(network.lines[line], flow, tolerance) }
  })

  :solved(Block { trial, islands, flows })
}

// A study exits with the highest code of any of its blocks.
pub fn Outcome.exit_code(self) -> u8 {
  :solved(block) = self else return 3
  if block.flows.any(line => line.is_overloaded) { 1 } else { 0 }
}
