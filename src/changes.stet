// What a case changes in the base network, and the network that results.
import ./network { Junction, Network }

// Lines and junctions are known by their positions in the base.
pub data Changes { lines_out: Set<Size> = Set(), powers: Map<Size, F64> = Map() }

// The positions in the base of the lines that are left.
pub fn Changes.in_service(self, base: Network) -> List<Size> {
  List.filled_by(base.lines.size, line => Size(line)).filter(line => not @lines_out.has(line))
}

// The usual rule for references keeps the base's, since one that isn't marked was the first of its
// island, and so is the first of whatever part it's left in.
pub fn Changes.applied_to(self, base: Network) -> Network {
  junctions = List.filled_by(base.junctions.size, at => {
    Junction { ..base.junctions[at], power: @powers.get(at) else base.junctions[at].power }
  })

  lines = @in_service(base).map(line => base.lines[line])
  Network(junctions, lines) catch _ { panic("taking lines out can't join two references") }
}
