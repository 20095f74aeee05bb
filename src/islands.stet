// Finds a network's islands, which are its groups of junctions that lines join, and gives each one
// a reference.
import graph
import ./network { Line }

pub data TwoReferences { first: Size, second: Size }

pub spec fn are_in_range(lines: [Line], junction_count: Int) -> Bool {
  every line in lines { line.from < junction_count and line.to < junction_count }
}

// Whether `sides` puts the junctions in two groups with no line between them.
pub spec fn is_split(sides: [Bool], lines: [Line]) -> Bool {
  are_in_range(lines, sides.size) and every line in lines { sides[line.from] == sides[line.to] }
}

// Whether `chosen` picks one junction in each island, and gives that one for all of its junctions.
pub spec fn picks_one_per_island(chosen: [Size], lines: [Line]) -> Bool {
  are_in_range(lines, chosen.size)
    and (every pick in chosen { pick < chosen.size })
    and (every pick in chosen { chosen[pick] == pick })
    // No island has two, since both ends of a line have the same one.
    and (every line in lines { chosen[line.from] == chosen[line.to] })
    // None goes without, since a junction can't be parted from its pick unless a line is cut.
    and every sides: List<Bool> {
      if sides.size == chosen.size and is_split(sides, lines) {
        every junction, pick in chosen { sides[junction] == sides[pick] }
      }
    }
}

// Whether these are two junctions that can't be parted unless a line is cut.
pub spec fn TwoReferences.are_in_one_island(self, junction_count: Int, lines: [Line]) -> Bool {
  @first < @second < junction_count and every sides: List<Bool> {
    if sides.size == junction_count and is_split(sides, lines) { sides[@first] == sides[@second] }
  }
}

// Returns the first junction of each junction's island.
pub fn first_junctions(junction_count: Size, lines: [Line]) -> List<Size> {
  proved require are_in_range(lines, junction_count)
  claim result.size == junction_count and picks_one_per_island(result, lines)
  claim every junction, first in result { first <= junction }

  var islands = graph.UnionFind.new()
  for at, line in lines {
    invariant every done in lines[..at] {
      islands.smallest_in_set(done.from) == islands.smallest_in_set(done.to)
    }

    invariant every sides: List<Bool> {
      if sides.size == junction_count and is_split(sides, lines) {
        every j in 0..junction_count { sides[j] == sides[islands.smallest_in_set(j)] }
      }
    }

    _ = islands.union(line.from, line.to)
  }

  islands.labels(junction_count)
}

// Returns each junction's reference: the one in its island that's marked, or else the first.
pub fn references(is_marked: [Bool], lines: [Line]) -> List<Size> {
  proved require are_in_range(lines, is_marked.size)
  claim if succeeds {
    result.size == is_marked.size and picks_one_per_island(result, lines)
  }

  claim if succeeds {
    every junction, marked in is_marked {
      (if marked { result[junction] == junction })
        and (is_marked[result[junction]] or result[junction] <= junction)
    }
  }

  claim if fails TwoReferences(pair) {
    pair.are_in_one_island(is_marked.size, lines)
      and is_marked[pair.first]
      and is_marked[pair.second]
  }

  firsts = first_junctions(is_marked.size, lines)
  var marked_in: List<Size?> = List.filled(is_marked.size, none)
  for junction, first in firsts {
    invariant every island, mark in marked_in {
      if mark is some(j) { j < junction and firsts[j] == island and is_marked[j] }
    }

    invariant every j in 0..junction {
      if is_marked[j] { marked_in[firsts[j]] == j }
    }

    if not is_marked[junction] { continue }
    if marked_in[first] is some(other) { fail TwoReferences { first: other, second: junction } }
    marked_in[first] = junction
  }

  firsts.map(first => marked_in[first] else first)
}
