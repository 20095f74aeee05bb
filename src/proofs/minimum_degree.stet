// The lemmas that tie the ordering's sets of connections to the definitions in elimination.stet.
part of minimum_degree

proof fn stays_current(
  before: [Set<Size>],
  after: [Set<Size>],
  network: Network,
  gone: [Size],
  junction: Size,
) {
  require are_current(before, network, gone), is_eliminated(junction, before, after)
  claim are_current(after, network, gone + [junction])
}

proof fn next_has_fewest(remainder: Remainder, network: Network, gone: [Size], junction: Size) {
  require are_current(remainder.connections, network, gone), remainder.is_next(junction)
  require every j, is_reference in network.is_reference {
    gone.count_of(j) + Int(remainder.has(j)) == Int(not is_reference)
  }

  claim has_fewest(network, gone, junction)

  prove every j, others in remainder.connections { others.size == degree(network, gone, j) } by {
    size_counts_members(others, network.junctions.size)
  }
}

proof fn size_counts_members(members: Set<Size>, limit: Size) {
  require every member in members { member < limit }
  claim members.size == range_list(0, limit).count(j => members.has(j))

  listed = range_list(0, limit).filter(j => members.has(j))
  keys = members.keys()
  prove listed.all_distinct(k => k)
  prove every k in keys { listed.has(k) } by { prove range_list(0, limit)[k] == k }

  pigeonhole(keys, k => Int(k), listed)
  pigeonhole(listed, k => Size(k), keys)
}
