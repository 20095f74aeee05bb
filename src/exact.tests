// A slow model of the load flow in whole numbers, so that nothing is rounded until the end. It
// shares no logic with the solver or the checks on it.
import big { Integer }
import ./network { Network }

// Each power has to be a whole number, and each reactance one over a whole number above 0.
pub fn exact_flows(network: Network) -> List<F64> {
  size = network.junctions.size
  susceptances = network.lines.map(line => whole((1.0 / line.reactance).round()))

  // A row is a junction's equation, and ends with its right-hand side.
  var rows = List.filled(size, List.filled(size + 1, whole(0.0)))
  for at, line in network.lines {
    for (here, there) in [(line.from, line.to), (line.to, line.from)] {
      if network.is_reference[here] { continue }
      rows[here][here] = rows[here][here].add(susceptances[at])
      rows[here][there] = rows[here][there].sub(susceptances[at])
    }
  }

  for at, junction in network.junctions {
    if network.is_reference[at] {
      rows[at][at] = whole(1.0)
    } else {
      rows[at][size] = whole(junction.power)
    }
  }

  // Bareiss's elimination divides exactly, and leaves each angle times the last pivot.
  var last_pivot = whole(1.0)
  for step in 0..size {
    pivots = copy rows[step]
    for at in 0..size {
      if at == step { continue }
      factor = copy rows[at][step]
      for column in step..=size {
        scaled = rows[at][column].mul(pivots[step]).sub(factor.mul(pivots[column]))
        rows[at][column] = (scaled.div_rem_floor(last_pivot) else panic("no pivot is 0")).quotient
      }
    }

    last_pivot = pivots[step]
  }

  List.filled_by(network.lines.size, at => {
    drop = rows[network.lines[at].from][size].sub(rows[network.lines[at].to][size])
    drop.mul(susceptances[at]).divide_to_float(last_pivot) else panic("the flow fits a float")
  })
}

fn whole(number: F64) -> Integer { Integer.from_float(number) else panic("it's a whole number") }
