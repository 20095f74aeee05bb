// A slow, plain model of elimination, on a full table of which junctions are connected. It shares
// no logic with the code that it checks.
import ./network { Network }

pub type Model {
  is_left: List<Bool>,
  is_connected: List<List<Bool>>,
  pub readonly extra_terms: Int = 0,
  pub readonly operations: Int = 0,
}

pub fn Model.new(network: Network) -> Model {
  size = network.junctions.size
  var is_connected = List.filled(size, List.filled(size, false))
  for line in network.lines {
    is_connected[line.from][line.to] = true
    is_connected[line.to][line.from] = true
  }

  Model { is_left: network.is_reference.map(is_reference => not is_reference), is_connected }
}

pub fn Model.left(self) -> List<Size> {
  List.filled_by(@is_left.size, i => Size(i)).filter(i => @is_left[i])
}

pub fn Model.neighbors(self, junction: Size) -> List<Size> {
  @left().filter(other => @is_connected[junction][other])
}

pub fn Model.eliminate(edit self, junction: Size) {
  neighbors = @neighbors(junction)
  @is_left[junction] = false
  @operations += 1  // Its own angle takes a division.
  for a in neighbors {
    @operations += 3  // A factor, the right-hand side, and substituting back.
    for b in neighbors {
      if a <= b { @operations += 1 }
      if a < b and not @is_connected[a][b] { @extra_terms += 1 }
      if a != b { @is_connected[a][b] = true }
    }
  }
}
