// A power network: its junctions, the lines between them, and each island's reference.
import ./islands

// `power` is what the junction puts into the network, in MW, so a load's is negative.
pub data Junction { name: Text, power: F64, is_marked_reference: Bool = false }

// The most that a line should carry either way, in MW.
pub type Rating = F64 where it > 0.0

// `from` and `to` are positions in the network's list of junctions. A line's flow is positive
// when it runs from `from` to `to`.
pub data Line { from: Size, to: Size, reactance: F64, rating: Rating? = none } where from != to

pub type Network {
  pub readonly junctions: List<Junction>,
  pub readonly lines: List<Line>,
  pub readonly is_reference: List<Bool>,
  pub readonly references: List<Size>,  // Each junction's.
}
  where is_reference.size == junctions.size,
    lines.all(line => line.from < junctions.size and line.to < junctions.size)
  // Every island has exactly one reference.
  claim islands.picks_one_per_island(@references, @lines)
  claim @references.size == @is_reference.size and every junction, reference in @references {
    @is_reference[junction] == (reference == junction)
  }
  // It's the junction that's marked, or else the island's first.
  claim @references.size == @junctions.size and every junction, reference in @references {
    reference < @junctions.size
      and (if @junctions[junction].is_marked_reference { reference == junction })
      and (@junctions[reference].is_marked_reference or reference <= junction)
  }

pub fn Network.new(take junctions: List<Junction>, take lines: List<Line>) -> Network {
  require lines.all(line => line.from < junctions.size and line.to < junctions.size)
  claim if succeeds {
    identical(result.junctions, old junctions) and identical(result.lines, old lines)
  }

  // The only network that's refused is one with two marked junctions in the same island.
  claim if fails {
    fails islands.TwoReferences(pair)
      and pair.are_in_one_island((old junctions).size, old lines)
      and (old junctions)[pair.first].is_marked_reference
      and (old junctions)[pair.second].is_marked_reference
  }

  references = islands.references(junctions.map(junction => junction.is_marked_reference), lines)
  is_reference = List.filled_by(junctions.size, junction => references[junction] == junction)
  Network { junctions, lines, is_reference, references }
}

pub fn Network.island_count(self) -> Size { @is_reference.count(is_reference => is_reference) }

pub fn Network.powers(self) -> List<F64> { @junctions.map(junction => junction.power) }

pub spec fn are_powers_of(network: Network, powers: [F64]) -> Bool {
  powers.size == network.junctions.size
    and every j, power in powers { identical(power, network.junctions[j].power) }
}

pub fn Network.positions_by_name(self) -> Map<Text, Size> {
  var positions = Map<Text, Size>()
  for position, junction in @junctions { positions[junction.name] = position }
  positions
}

// Whether each connection joins two different junctions, and is listed at both.
pub spec fn is_symmetric(connections: [Set<Size>]) -> Bool {
  every junction, others in connections {
    every other in others {
      other < connections.size and other != junction and connections[other].has(junction)
    }
  }
}

pub spec fn any_joins(lines: [Line], a: Int, b: Int) -> Bool {
  any line in lines {
    (line.from == a and line.to == b) or (line.from == b and line.to == a)
  }
}

// Whether a's equation has a term for b at the start. A reference has no equation and is in none,
// and parallel lines share a term.
pub spec fn Network.links(self, a: Int, b: Int) -> Bool {
  0 <= a < @is_reference.size
    and 0 <= b < @is_reference.size
    and not @is_reference[a]
    and not @is_reference[b]
    and any_joins(@lines, a, b)
}

// Returns the junctions that each junction's equation has terms for.
pub fn Network.connections(self) -> List<Set<Size>> {
  claim result.size == @junctions.size
  claim is_symmetric(result)
  claim every junction, others in result {
    if @is_reference[junction] { others.is_empty() }
  }

  claim every a, others in result {
    every b in 0..result.size { others.has(b) == @links(a, b) }
  }

  var connections = List.filled(@junctions.size, Set<Size>())
  for at, line in @lines {
    invariant every a, others in connections {
      every b in others {
        b < connections.size
          and not @is_reference[a]
          and not @is_reference[b]
          and any_joins(@lines, a, b)
      }
    }

    invariant every done in @lines[..at] {
      if not @is_reference[done.from] and not @is_reference[done.to] {
        connections[done.from].has(done.to) and connections[done.to].has(done.from)
      }
    }

    if @is_reference[line.from] or @is_reference[line.to] { continue }
    connections[line.from].add(line.to)
    connections[line.to].add(line.from)
  }

  connections
}
