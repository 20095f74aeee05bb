// Groups a network's lines by the two junctions that they join, to tell parallel ones apart.
import ./network { Network }

pub type Routes { by_ends: Map<(Size, Size), List<Size>> }

// The same for a and b either way round.
pub fn ends(a: Size, b: Size) -> (Size, Size) { (min(a, b), max(a, b)) }

pub fn Routes.new(network: Network) -> Routes {
  var by_ends = Map<(Size, Size), List<Size>>()
  for position, line in network.lines {
    by_ends.get_or_insert(ends(line.from, line.to), []).push(position)
  }

  Routes { by_ends }
}

// The positions of the lines that join a and b, either way round, in file order.
pub fn Routes.between(self, a: Size, b: Size) -> [Size] { @by_ends.get(ends(a, b)) else [] }
