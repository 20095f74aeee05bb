// What a case changes in the base network, and the network that results.
import ./legacy { Line }
import ./network { Junction, Network }
import ./operations { is_within }

// The base's lines and junctions are known by their positions in it.
pub data Changes {
  lines_out: Set<Size> = Set(),
  lines_in: List<Line> = [],
  powers: Map<Size, F64> = Map(),
}

// The positions in the base of the lines that are left.
pub fn Changes.in_service(self, base: Network) -> List<Size> {
  claim result.map(line => Int(line))
    == range_list(0, base.lines.size).filter(line => not @lines_out.has(line))

  List.filled_by(base.lines.size, line => Size(line)).filter(line => not @lines_out.has(line))
}

// The base's lines that are left, and then the new ones.
pub spec fn Changes.lines_from(self, base: Network) -> [Line] {
  kept = range_list(0, base.lines.size).filter(line => not @lines_out.has(line))
  kept.map(line => base.lines[line]) + @lines_in
}

// Whether `network` is the base with these changes written in and its references marked, and
// nothing else changed.
pub spec fn Changes.lead_to(self, base: Network, network: Network) -> Bool {
  identical(network.lines, @lines_from(base))
    and network.junctions.size == base.junctions.size
    and every at, junction in base.junctions {
      network.junctions[at].is_marked_reference == base.is_reference[at]
        and identical(network.junctions[at].power, @powers.get(at) else junction.power)
    }
}

// The base's references have to stay, since the saved order has no turn for them. So each is
// marked, or a new line could bring an earlier junction into its island. Fails if two end up in one
// island.
pub fn Changes.applied_to(self, base: Network) -> Network {
  claim if succeeds { @lead_to(base, result) }
  claim if succeeds {
    every junction, is_reference in base.is_reference {
      if is_reference { result.is_reference[junction] }
    }
  }

  claim if @lines_in.is_empty() { succeeds and is_within(result, base) }

  junctions = List.filled_by(base.junctions.size, at => Junction {
    ..base.junctions[at],
    power: @powers.get(at) else base.junctions[at].power,
    is_marked_reference: base.is_reference[at],
  })

  Network(junctions, @in_service(base).map(line => base.lines[line]) + @lines_in)
}
