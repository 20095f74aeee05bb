// Writes an order as text, with one junction's name on each line, and reads it back. `parse` has to
// accept whatever `text_of` writes.
import ./network { Network }
import ./order { is_order }
import ./statements { Problem, position_of }

pub data MissingJunction { name: Text }

// Whether `text` has these junctions' names, one on each line, and nothing else.
pub spec fn lists(text: [u8], network: Network, order: [Size]) -> Bool {
  text == order.flat_map(junction => name_line(network, junction))
}

spec fn name_line(network: Network, junction: Size) -> [u8] {
  if junction < network.junctions.size {
    network.junctions[junction].name.bytes + ['\n']
  } else {
    []
  }
}

// This is for other programs, so nothing is escaped.
pub fn text_of(network: Network, order: [Size]) -> Text {
  proved require every junction in order { junction < network.junctions.size }
  claim lists(result, network, order)

  order.map(junction => "{network.junctions[junction].name}\n").join("")
}

// Leaves out any junction that has become a reference since the order was saved.
pub fn parse(text: Str, network: Network) -> List<Size> {
  claim if succeeds { is_order(result, network.is_reference) }

  positions = network.positions_by_name()
  var order = List<Size>(), is_listed = List.filled(network.junctions.size, false)
  statements.for_each(text, (_, words) => {
    invariant is_listed.size == network.junctions.size
      and every done in order { done < is_listed.size }
    invariant every j, listed in is_listed {
      order.count_of(j) == if listed and not network.is_reference[j] { 1 } else { 0 }
    }

    [name] = words else fail Problem.not_one_name
    junction = position_of(name, positions)
    if is_listed[junction] { fail Problem.listed_twice(name) }
    is_listed[junction] = true
    if not network.is_reference[junction] { order.push(junction) }
  })

  for junction, listed in is_listed {
    if not listed and not network.is_reference[junction] {
      fail MissingJunction { name: network.junctions[junction].name }
    }
  }

  order
}
