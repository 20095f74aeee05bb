test "junctions come out once each, by their latest degree and then by number" {
  var waiting = Waiting(5), popped = List<Size>()
  for (junction, degree) in [(3, 1), (0, 2), (1, 2), (4, 9), (3, 7), (4, 0), (0, 5), (0, 2)] {
    waiting.put(junction, degree)
  }

  while waiting.pop() is some(junction) { popped.push(junction) }
  expect popped == [4, 0, 1, 3]
}
