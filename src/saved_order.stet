// Reads an order back from text, which has one junction's name on each line.
import ./network { Network }
import ./order { is_order }
import ./statements { Problem, position_of }

pub data MissingJunction { name: Text }

// Leaves out any junction that has become a reference since the order was saved.
pub fn parse(text: Str, network: Network) -> List<Size> {
  claim if succeeds { is_order(result, network.is_reference) }

  positions = network.positions_by_name()
  var order = List<Size>(), is_listed = List.filled(network.junctions.size, false)
  statements.for_each(text, (_, words) => {
    invariant is_listed.size == network.junctions.size
      and every done in order { done < is_listed.size }
    invariant every j, listed in is_listed {
      order.count_of(j) == if listed and not network.is_reference[j] { 1 } else { 0 }
    }

    [name] = words else fail Problem.not_one_name
    junction = position_of(name, positions)
    if is_listed[junction] { fail Problem.listed_twice(name) }
    is_listed[junction] = true
    if not network.is_reference[junction] { order.push(junction) }
  })

  for junction, listed in is_listed {
    if not listed and not network.is_reference[junction] {
      fail MissingJunction { name: network.junctions[junction].name }
    }
  }

  order
}
