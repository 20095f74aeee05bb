// The junctions that are still to be eliminated, each with its degree, which is its number of
// connections.

pub type Waiting {
  pub readonly degrees: List<Size?>,  // This is none for a junction that isn't waiting.

  // An entry is (degree, junction). One that's out of date stays until it's popped.
  heap: Heap<(Size, Size)>,
}
  claim is_heap(@heap.items(), is_before)
  claim every entry in @heap.items() { entry.1 < @degrees.size }
  claim every junction, degree in @degrees {
    if degree is some(d) { @heap.items().has((d, junction)) }
  }

fn is_before(a: (Size, Size), b: (Size, Size)) -> Bool { a.0 < b.0 or (a.0 == b.0 and a.1 < b.1) }

pub fn Waiting.new(junction_count: Size) -> Waiting {
  claim result.degrees.size == junction_count and every degree in result.degrees { degree is none }

  Waiting { degrees: List.filled(junction_count, none), heap: Heap() }
}

// Adds a junction, or changes its degree.
pub fn Waiting.put(edit self, junction: Size, degree: Size) {
  require junction < @degrees.size
  claim @degrees == (old @degrees).with_item_at(junction, degree)

  if @degrees[junction] == degree { return }
  @degrees[junction] = degree
  @heap.push((degree, junction), is_before)
}

// Removes the junction with the lowest degree, or the first of them if there's a tie.
pub fn Waiting.pop(edit self) -> Size? {
  claim if result is some(junction) {
    junction < @degrees.size
      and (old @degrees)[junction] is some(lowest)
      and @degrees == (old @degrees).with_item_at(junction, none)
      and every other, degree in @degrees {
        if degree is some(d) { lowest < d or (lowest == d and junction < other) }
      }
  } else {
    @degrees == old @degrees and every degree in @degrees { degree is none }
  }

  loop {
    (degree, junction) = try @heap.pop(is_before)
    if @degrees[junction] == degree {
      @degrees[junction] = none
      return junction
    }
  }
}
