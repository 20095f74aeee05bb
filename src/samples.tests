// Networks for the other modules' tests.
import random
import ./changes { Changes }
import ./network { Junction, Line, Network, Rating }

// Junction 0 is a reference, unless the network is empty.
pub fn network_of(junction_count: Size, ends: [(Size, Size)]) -> Network {
  junctions =
    List.filled_by(junction_count, i => Junction { name: "j{i}", power: F64(i % 7) - 3.5 })
  lines =
    ends.map(((from, to)) => Line { from, to, reactance: F64(1 + (from + 2 * to) % 9) / 30.0 })
  Network(junctions, lines)
}

// Junction 0 is the reference. Junction 1 draws 2.5 MW and junction 2 draws 1.5, so the right flows
// are 4 and 1.5.
pub fn three_in_a_row() -> Network { network_of(3, [(0, 1), (1, 2)]) }

// Junctions 4, 2, 1, 3 and 5 form a chain, which the reference feeds at its middle.
pub fn chain_numbered_from_middle() -> Network {
  network_of(6, [(0, 1), (4, 2), (2, 1), (1, 3), (3, 5)])
}

// The references are 0 and 3, and neither is marked.
pub fn two_islands() -> Network { network_of(5, [(0, 1), (1, 2), (3, 4)]) }

// Up to 40 junctions, from a scatter of islands to a dense mesh, often with parallel lines.
pub fn random_network(seed: u32) -> Network {
  var rng = random.new(seed), ends = List<(Size, Size)>()
  junction_count = 2 + rng.below(39)
  for _ in 0..rng.below(4 * junction_count) {
    (from, to) = (rng.below(junction_count), rng.below(junction_count))
    if from != to { ends.push((from, to)) }
  }

  network_of(junction_count, ends)
}

// The same shapes, with a real network's numbers. Reactances run from a bus tie's 0.00001 to 10,
// powers go up to 1,000 MW either way, half the lines are rated, and most islands have a marked
// reference.
pub fn realistic_network(seed: u32) -> Network {
  shape = random_network(seed)
  var rng = random.new(~seed), junction_count = shape.junctions.size, lines = List<Line>()
  for Line { from, to, .. } in shape.lines {
    reactance = F64(10).pow(6.0 * rng.float() - 5.0)
    if rng.below(4) > 0 {
      lines.push(Line { from, to, reactance })
      continue
    }

    // A series capacitor cancels 10% to 80% of its line's reactance, from a junction of its own.
    lines.push(Line { from, to: junction_count, reactance })
    lines.push(Line { from: junction_count, to, reactance: -reactance * (0.1 + 0.7 * rng.float()) })
    junction_count += 1
  }

  var junctions = List.filled_by(junction_count, i => Junction {
    name: "j{i}",
    power: 2000.0 * rng.float() - 1000.0,
  })

  for first, is_first in shape.is_reference {
    if not is_first or rng.below(4) == 0 { continue }
    island = island_of(first, lines).keys()
    junctions[island[rng.below(island.size)]].is_marked_reference = true
  }

  for edit line in lines {
    if rng.below(2) == 0 { line.rating = Rating(1.0 + 2000.0 * rng.float()) }
  }

  Network(junctions, lines)
}

// Up to 16 junctions, mostly on spurs, where rounding matters. A third of the lines are couplers,
// from 1e-7 down to 1e-13. Powers are whole numbers, and reactances are one over a whole number.
pub fn network_with_couplers(seed: u32) -> Network {
  var rng = random.new(seed), ends = List<(Size, Size)>()
  junction_count = 2 + rng.below(15)
  for to in 1..junction_count {
    if rng.below(16) > 0 { ends.push((rng.below(to), to)) }
    if rng.below(4) == 0 { ends.push((to, rng.below(to))) }
  }

  lines = ends.map(((from, to)) => {
    digits = if rng.below(3) == 0 { 7.0 + 6.0 * rng.float() } else { 2.0 * rng.float() }
    Line { from, to, reactance: 1.0 / F64(10).pow(digits).round() }
  })

  marked = rng.below(2 * junction_count)
  junctions = List.filled_by(junction_count, i => Junction {
    name: "j{i}",
    power: F64(rng.below(1200) - 1000),
    is_marked_reference: i == marked,
  })

  Network(junctions, lines)
}

pub fn island_of(start: Size, lines: [Line]) -> Set<Size> {
  var reached = Set.of([start]), size_before = 0
  while reached.size > size_before {
    size_before = reached.size
    for line in lines {
      if reached.has(line.from) or reached.has(line.to) { reached.extend([line.from, line.to]) }
    }
  }

  reached
}

// A test that calls this runs on both random_network and realistic_network.
pub fn plain_or_realistic_network(seed: u32) -> Network {
  if each(false, true) { realistic_network(seed) } else { random_network(seed) }
}

// Minimum degree is only a rule of thumb. Here it adds 3 terms, and the old order adds 2.
pub fn network_that_suits_the_old_order() -> Network {
  network_of(8, [
    (0, 1),
    (1, 4),
    (1, 5),
    (1, 6),
    (1, 7),
    (2, 3),
    (2, 4),
    (2, 5),
    (2, 7),
    (4, 6),
    (5, 6),
    (6, 7),
  ])
}

// What follows `line` or `in`.
pub fn fields_of(line: Line) -> Text {
  rating = if line.rating is some(limit) { " {limit}" } else { "" }
  "j{line.from} j{line.to} {line.reactance}{rating}"
}

pub fn file_of(network: Network) -> Text {
  var text = ""
  for junction in network.junctions {
    mark = if junction.is_marked_reference { " reference" } else { "" }
    text.add("junction {junction.name} {junction.power}{mark}\n")
  }

  for line in network.lines { text.add("line {fields_of(line)}\n") }
  text
}

const newlines: List<Text> = ["\n", "\r\n", "\r", "\u{85}", "\u{2028}", "\u{2029}"]

// Gives each line of `file` any of Unicode's newlines, and half of them a comment.
pub fn with_any_layout(file: Str, seed: u32) -> Text {
  var rng = random.new(seed), text = ""
  for statement in file.lines() {
    comment = if rng.below(2) == 0 { " # line j0 j1 1" } else { "" }
    text.add("{statement}{comment}{newlines[rng.below(newlines.size)]}")
  }

  text
}

pub fn random_order(network: Network, seed: u32) -> List<Size> {
  var order = List.filled_by(network.junctions.size, i => Size(i)), rng = random.new(seed)
  order.retain(junction => not network.is_reference[junction])
  rng.shuffle(edit order)
  order
}

// Takes out anything from none of the lines to all of them, and changes some powers.
pub fn random_changes(base: Network, seed: u32) -> Changes {
  var rng = random.new(seed ^ 0x5555), changes = Changes {}
  eighths_out = rng.below(9)
  for line in 0..base.lines.size {
    if rng.below(8) < eighths_out { changes.lines_out.add(line) }
  }

  for junction in 0..base.junctions.size {
    if rng.below(5) == 0 { changes.powers[junction] = 2000.0 * rng.float() - 1000.0 }
  }

  changes
}

// A test that calls this runs on random_changes alone, and with up to four new lines too, which may
// be parallel to the base's or join islands.
pub fn changes_with_or_without_new_lines(base: Network, seed: u32) -> Changes {
  var rng = random.new(seed ^ 0xaaaa), changes = random_changes(base, seed)
  for _ in 0..each(0, 1 + rng.below(4)) {
    (from, to) = (rng.below(base.junctions.size), rng.below(base.junctions.size))
    ends: Set<Size> = Set.of([from, to])
    if from == to or changes.lines_in.any(line => Set.of([line.from, line.to]) == ends) { continue }
    var line = Line { from, to, reactance: 0.01 + rng.float() }
    if rng.below(2) == 0 { line.rating = Rating(1.0 + 500.0 * rng.float()) }
    changes.lines_in.push(line)
  }

  changes
}
