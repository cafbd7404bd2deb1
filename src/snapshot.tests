import ./link_map { Cost }
import ./samples { described, map_of }

fn Snapshot.changed_origins(self, map: LinkMap) -> List<RouterId> {
  @changes_on(map).map(description => description.version.origin)
}

// Routers 0 and 1 have a link, at costs of 5 and 7, until one of them describes itself again.
fn changed_by_describing(origin: RouterId, links: [(RouterId, Cost)]) -> List<RouterId> {
  var map = map_of([[(1, 5)], [(0, 7)]])
  snapshot = Snapshot.of(map)
  _ = map.learn(described(origin, 2, links), 1h)
  snapshot.changed_origins(map)
}

test "a link or a cost at one end is a change" {
  expect changed_by_describing(1, [(0, 8)]) == [1]
  expect changed_by_describing(0, []) == [0]
  expect changed_by_describing(0, [(1, 5), (2, 1)]) == [0]

  var map = map_of([[(1, 5)], [(0, 7)]])
  snapshot = Snapshot.of(map)
  _ = map.age_out(1h, 0)
  expect snapshot.changed_origins(map) == [1]
}

test "a refresh, a description with no links and a change that's undone are no change" {
  var map = map_of([[(1, 5), (2, 1)], [(0, 7)]])
  before = Snapshot.of(map)
  _ = map.learn(described(0, 2, [(2, 1), (1, 5)]), 2h)
  _ = map.learn(described(1, 2, []), 2h)
  _ = map.learn(described(1, 3, [(0, 7)]), 2h)
  _ = map.learn(described(2, 1, []), 1h)
  expect before.changed_origins(map) == []

  // Nor is it when they all age out, and those that had links come back as they first were.
  after = Snapshot.of(map)
  expect map.age_out(2h, 9).size == 3
  _ = map.learn(described(0, 1, [(1, 5), (2, 1)]), 3h)
  _ = map.learn(described(1, 1, [(0, 7)]), 3h)
  expect after.changed_origins(map) == []
}

test "catching up gives a snapshot the map's links, whichever has the higher numbers" {
  var map = map_of([[(1, 5)], [(0, 7), (2, 1)], [(1, 1)]])
  _ = map.learn(described(0, 9, [(1, 6)]), 1h)
  var snapshot = Snapshot.of(map)
  _ = map.age_out(1h, 1)
  _ = map.learn(described(0, 1, [(1, 5)]), 2h)
  snapshot.catch_up(snapshot.changes_on(map), map)
  expect snapshot.topology.link_cost(0, 1) == 5 and snapshot.topology.link_cost(1, 2) is none
  expect snapshot.changed_origins(map) == []
}

test "the changes are the latest descriptions of the routers whose links have changed" {
  var map = LinkMap.new()
  for origin in 0..3 {
    _ = map.learn(described(origin, 1, [(9, 1)]), (origin + 1) * 1h)
  }

  snapshot = Snapshot.of(map)
  _ = map.learn(described(1, 2, [(9, 1)]), 5h)
  _ = map.learn(described(2, 2, [(9, 5)]), 5h)
  _ = map.learn(described(2, 3, [(9, 5)]), 5h)
  expect snapshot.changes_on(map) == [described(2, 3, [(9, 5)])]

  _ = map.age_out(1h, 2)
  expect snapshot.changes_on(map) == [described(2, 3, [(9, 5)]), described(0, 1, [])]
}
