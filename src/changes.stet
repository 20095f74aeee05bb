// What a case changes in the base network, and the network that results.
import ./islands { TwoReferences, is_split }
import ./network { Junction, Line, Network }
import ./operations { is_within }

// The base's lines and junctions are known by their positions in it.
pub data Changes {
  lines_out: Set<Size> = Set(),
  lines_in: List<Line> = [],
  powers: Map<Size, F64> = Map(),
}

// The positions in the base of the lines that are left.
pub fn Changes.in_service(self, base: Network) -> List<Size> {
  claim result.map(line => Int(line))
    == range_list(0, base.lines.size).filter(line => not @lines_out.has(line))

  List.filled_by(base.lines.size, line => Size(line)).filter(line => not @lines_out.has(line))
}

// The base's lines that are left, and then the new ones.
pub spec fn Changes.lines_from(self, base: Network) -> [Line] {
  kept = range_list(0, base.lines.size).filter(line => not @lines_out.has(line))
  kept.map(line => base.lines[line]) + @lines_in
}

// Whether `network` is the base with these changes written in and its references marked, and
// nothing else changed.
pub spec fn Changes.lead_to(self, base: Network, network: Network) -> Bool {
  identical(network.lines, @lines_from(base))
    and network.junctions.size == base.junctions.size
    and every at, junction in base.junctions {
      network.junctions[at].is_marked_reference == base.is_reference[at]
        and identical(network.junctions[at].power, @powers.get(at) else junction.power)
    }
}

// Whether these are two of the base's references, which the changes leave in one island.
pub spec fn Changes.joins(self, base: Network, pair: TwoReferences) -> Bool {
  pair.are_in_one_island(base.junctions.size, @lines_from(base))
    and base.is_reference[pair.first]
    and base.is_reference[pair.second]
}

// The base's references have to stay, since the saved order has no turn for them. So each is marked
// here, or else an earlier junction that a new line brings into its island would take over. This
// fails if two of them end up in one island.
pub fn Changes.applied_to(self, base: Network) -> Network {
  claim if succeeds { @lead_to(base, result) }
  claim if succeeds {
    every junction, is_reference in base.is_reference {
      if is_reference { result.is_reference[junction] }
    }
  }

  claim if fails { fails TwoReferences(pair) and @joins(base, pair) }
  claim if succeeds {
    every pair: TwoReferences { not @joins(base, pair) }
  }

  claim if @lines_in.is_empty() { succeeds and is_within(result, base) }

  // With no new line, marking changes nothing. Each reference is marked in the file, or is first.
  claim if @lines_in.is_empty() and succeeds {
    every junction, reference in result.references {
      base.junctions[reference].is_marked_reference or reference <= junction
    }
  }

  junctions = List.filled_by(base.junctions.size, at => Junction {
    ..base.junctions[at],
    power: @powers.get(at) else base.junctions[at].power,
    is_marked_reference: base.is_reference[at],
  })

  lines = @in_service(base).map(line => base.lines[line]) + @lines_in
  spec left = lines
  network = Network(junctions, lines) catch TwoReferences(pair) {
    // Taking lines out can't join two references.
    prove if @lines_in.is_empty() { false } by { island_stays_apart(base, left, pair.first) }
    fail pair
  }

  // A reference's island in the case parts it from all the others.
  prove every pair: TwoReferences { not @joins(base, pair) } by {
    island_stays_apart(network, @lines_from(base), pair.first)
  }

  // With no new line, a junction's reference comes from its old island.
  prove every junction, reference in network.references {
    if @lines_in.is_empty() { base.references[junction] == base.references[reference] }
  } by {
    if @lines_in.is_empty() { island_stays_apart(base, left, base.references[junction]) }
  }

  network
}

spec fn island_of(base: Network, reference: Int) -> [Bool] {
  base.references.map(other => other == reference)
}

proof fn island_stays_apart(base: Network, lines: [Line], reference: Int) {
  require every line in lines {
    any other in base.lines { identical(line, other) }
  }

  claim is_split(island_of(base, reference), lines)
}
