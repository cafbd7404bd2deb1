const forked: List<List<RouterId>> = [[3, 1], [0], [1], [4], [], []]

test reached {
  forked, 0 => [0, 1, 3, 4]
  forked, 2 => [0, 1, 2, 3, 4]
  forked, 5 => [5]
}

expect regions([[2], [], [0, 3], [2], [5], [4]]) == [0, 1, 0, 0, 4, 4]
expect regions([]) == []

fn circles_in(arrows: [List<RouterId>]) -> List<List<RouterId>> {
  circles(arrows, List.filled_by(arrows.size, id => u32(arrows.size - id)))
}

test circles_in {
  forked                               => [[0, 1]]
  [[1, 2], [3], [3], []]               => []
  [[0], [0]]                           => []
  [[1], [0, 2], [1]]                   => [[0, 1, 2]]
  [[4], [0], [5], [2], [1, 3], [3, 2]] => [[2, 3, 5], [0, 1, 4]]
}

// The proof doesn't cover this, since only the speed depends on it.
test "only the routers on a circle are searched from" {
  expect climbers(forked, component_ranks(forked)) == [0, 1]
}
