// Networks for the other modules' tests.
import random
import ./legacy { Line }
import ./network { Junction, Network }

// Junction 0 is a reference, unless the network is empty.
pub fn network_of(junction_count: Size, ends: [(Size, Size)]) -> Network {
  junctions =
    List.filled_by(junction_count, i => Junction { name: "j{i}", power: F64(i % 7) - 3.5 })
  lines =
    ends.map(((from, to)) => Line { from, to, reactance: F64(1 + (from + 2 * to) % 9) / 30.0 })
  Network(junctions, lines)
}

// Up to 40 junctions, from a scatter of islands to a dense mesh, often with parallel lines.
pub fn random_network(seed: u32) -> Network {
  var rng = random.new(seed), ends = List<(Size, Size)>()
  junction_count = 2 + rng.below(39)
  for _ in 0..rng.below(4 * junction_count) {
    (from, to) = (rng.below(junction_count), rng.below(junction_count))
    if from != to { ends.push((from, to)) }
  }

  network_of(junction_count, ends)
}

// Minimum degree is only a rule of thumb. Here it adds 3 terms, and the old order adds 2.
pub fn network_that_suits_the_old_order() -> Network {
  network_of(8, [
    (0, 1),
    (1, 4),
    (1, 5),
    (1, 6),
    (1, 7),
    (2, 3),
    (2, 4),
    (2, 5),
    (2, 7),
    (4, 6),
    (5, 6),
    (6, 7),
  ])
}

pub fn file_of(network: Network) -> Text {
  var text = ""
  for junction in network.junctions { text.add("junction {junction.name} {junction.power}\n") }
  for line in network.lines { text.add("line j{line.from} j{line.to} {line.reactance}\n") }
  text
}
