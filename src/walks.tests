const forked: List<List<RouterId>> = [[3, 1], [0], [1], [4], [], []]

test reached {
  forked, 0 => [0, 1, 3, 4]
  forked, 2 => [0, 1, 2, 3, 4]
  forked, 5 => [5]
}

expect regions([[2], [], [0, 3], [2], [5], [4]]) == [0, 1, 0, 0, 4, 4]
expect regions([]) == []

fn everyone(arrows: [List<RouterId>]) -> List<RouterId> {
  List.filled_by(arrows.size, id => RouterId(id))
}

fn circles_in(arrows: [List<RouterId>]) -> List<List<RouterId>> {
  circles(arrows, reversed(arrows), everyone(arrows)).keys().sorted()
}

test circles_in {
  forked                               => [[0, 1]]
  [[1, 2], [3], [3], []]               => []
  [[0], [0]]                           => []
  [[1], [0, 2], [1]]                   => [[0, 1, 2]]
  [[4], [0], [5], [2], [1, 3], [3, 2]] => [[0, 1, 4], [2, 3, 5]]
}

test "only the circles among the given routers are found, with all that lead to them" {
  expect circles(forked, reversed(forked), [3, 4]).is_empty()
  expect circles(forked, reversed(forked), ahead_of(forked, [1])).into_list()
    == [([0, 1], [0, 1, 2])]
}

// The proof doesn't cover this, since only the speed depends on it.
test "only the routers on a circle are searched from" {
  all = everyone(forked)
  expect climbers(forked, depth_first_ranks(forked, all), all) == [1]
}
