import ./samples { described, map_of }

test "a link counts only when both ends advertise it, and each end sets its own cost" {
  map = map_of([[(1, 5), (2, 1), (3, 1)], [(0, 7)], []])
  expect map.link_cost(0, 1) == 5 and map.link_cost(1, 0) == 7
  expect map.link_cost(0, 2) is none and map.link_cost(2, 0) is none
  expect map.link_cost(0, 3) is none and map.link_cost(3, 0) is none
}

test "only a newer description replaces the one that's held" {
  var map = LinkMap.new()
  expect map.learn(described(0, 2, [(1, 5)]), 1h)
  expect not map.learn(described(0, 1, []), 2h)
  expect not map.learn(described(0, 2, [(1, 5)]), 2h)
  expect map.held[0].expires_at == 1h
  expect map.learn(described(0, 3, []), 2h)
  expect map.held[0].description.links.is_empty()
}

test "of two different versions from one router, exactly one is newer" {
  a = Version { origin: 0, number: each(1, 2), boot: each(1, 2) }
  b = Version { origin: 0, number: each(1, 2), boot: each(1, 2) }
  expect [a == b, a.is_newer_than(b), b.is_newer_than(a)].count(holds => holds) == 1
}

test "a description ages out at its time, unless it was replaced or is the owner's" {
  var map = LinkMap.new()
  for origin in 0..3 { _ = map.learn(described(origin, 1, []), 10s) }
  _ = map.learn(described(2, 2, []), 20s)
  expect map.age_out(10s - 1us, 0) == []
  expect map.age_out(10s, 0) == [described(1, 1, []).version]
  expect map.held.keys() == [0, 2]
}

test "links are compared by neighbor, in whatever order they come" {
  links = described(0, 1, [(1, 1), (2, 1), (3, 1), (4, 1)]).links
  expect links_not_in(described(0, 1, [(4, 1), (1, 1), (3, 2)]).links, links) == [2, 3]
}
