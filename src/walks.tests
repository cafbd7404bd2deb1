const forked: List<List<RouterId>> = [[3, 1], [0], [1], [4], [], []]

test reached {
  forked, 0 => [0, 1, 3, 4]
  forked, 2 => [0, 1, 2, 3, 4]
  forked, 5 => [5]
}

expect regions([[2], [], [0, 3], [2], [5], [4]]) == [0, 1, 0, 0, 4, 4]
expect regions([]) == []
