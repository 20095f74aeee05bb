// What a case changes in the base network, and the network that results.
import ./islands { is_split }
import ./legacy { Line }
import ./network { Junction, Network }
import ./operations { is_within }

// Lines and junctions are known by their positions in the base.
pub data Changes { lines_out: Set<Size> = Set(), powers: Map<Size, F64> = Map() }

// The positions in the base of the lines that are left.
pub fn Changes.in_service(self, base: Network) -> List<Size> {
  claim result.map(line => Int(line))
    == range_list(0, base.lines.size).filter(line => not @lines_out.has(line))

  List.filled_by(base.lines.size, line => Size(line)).filter(line => not @lines_out.has(line))
}

// Whether `network` is the base with these changes written in, and no others.
pub spec fn Changes.lead_to(self, base: Network, network: Network) -> Bool {
  kept = range_list(0, base.lines.size).filter(line => not @lines_out.has(line))
  network.lines.size == kept.size
    and (every at, line in kept { identical(network.lines[at], base.lines[line]) })
    and network.junctions.size == base.junctions.size
    and every at, junction in base.junctions {
      network.junctions[at].is_marked_reference == junction.is_marked_reference
        and identical(network.junctions[at].power, @powers.get(at) else junction.power)
    }
}

// The usual rule for references keeps the base's, since one that isn't marked was the first of its
// island, and so is the first of whatever part it's left in.
pub fn Changes.applied_to(self, base: Network) -> Network {
  claim @lead_to(base, result)
  claim is_within(result, base)
  claim every junction, is_reference in base.is_reference {
    if is_reference { result.is_reference[junction] }
  }

  junctions = List.filled_by(base.junctions.size, at => {
    Junction { ..base.junctions[at], power: @powers.get(at) else base.junctions[at].power }
  })

  lines = @in_service(base).map(line => base.lines[line])
  spec left = lines
  network = Network(junctions, lines) catch islands.TwoReferences(pair) {
    proof island_stays_apart(base, left, pair.first)
    prove false  // No case is ever refused.
    panic("taking lines out can't join two references")
  }

  prove every junction, is_reference in base.is_reference {
    if is_reference { network.is_reference[junction] }
  } by {
    // Its new reference is in its old island, so can't be marked or earlier, unless it's itself.
    prove island_of(base, junction)[network.references[junction]]
  }

  network
}

spec fn island_of(base: Network, reference: Int) -> [Bool] {
  base.references.map(other => other == reference)
}

proof fn island_stays_apart(base: Network, lines: [Line], reference: Int) {
  require every line in lines {
    any other in base.lines { identical(line, other) }
  }

  claim is_split(island_of(base, reference), lines)
}
