// The old C module, as Stet sees it. legacy.c answers the port by calling the code in legacy/.
//
// A junction is known by its position in the network's list of junctions. The C code doesn't check
// positions, so each operation requires that they're in range. It never reads a line's rating.
import ./network { Line }

pub data Solution {
  extra_terms: Size,  // Counted one by one, as the solver stores them.
  operations: Int,    // Multiplications and divisions.
  flows: List<F64>,   // In MW, for each line.
} where flows.all(flow => flow.is_finite())

// The solver never departs from its order, so one order can fail where another works.
pub type Unsolved = zero_pivot(junction: Size) | overflow

pub data BadOrder {}
pub data OutOfMemory {}

pub port Legacy {
  // Returns the junctions that aren't references, by how many others they connect to at the start.
  order_by_connections(is_reference: [Bool], lines: [Line]) readonly -> List<Size> fails OutOfMemory
    require lines.all(line => line.from < is_reference.size and line.to < is_reference.size)

  // Solves the load flow in this order, which has each junction once, apart from the references.
  // It doesn't notice when rounding spoils its flows, so flow_checks.stet checks them.
  solve(is_reference: [Bool], lines: [Line], powers: [F64], order: [Size]) readonly -> Solution
    fails Unsolved | BadOrder | OutOfMemory
    require lines.all(line => line.from < is_reference.size and line.to < is_reference.size)
    require powers.size == is_reference.size
    guarded claim if succeeds { result.flows.size == lines.size }
}
