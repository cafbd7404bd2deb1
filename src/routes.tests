import random
import ./link_map { Cost }
import ./samples { described, topology_of }

test "every tie is kept, and passed on to the routers behind it" {
  // 0 reaches 3 for 2 through 1, through 2 and directly. 4 is behind 3.
  table = table_for(
    topology_of([
      [(3, 2), (2, 1), (1, 1)],
      [(0, 1), (3, 1)],
      [(0, 1), (3, 1)],
      [(0, 2), (1, 1), (2, 1), (4, 1)],
      [(3, 1)],
    ]),
    0,
  )
  expect table[0] == Route { cost: 0, next_hops: [] }
  expect table[1] == Route { cost: 1, next_hops: [1] }
  expect table[4] == Route { cost: 3, next_hops: [1, 2, 3] }
}

test "a cheap link that only one end advertises is passed over" {
  map = topology_of([[(1, 1), (2, 5)], [(2, 5)], [(0, 5), (1, 5)]])
  expect table_for(map, 0)[1] == Route { cost: 10, next_hops: [2] }
  expect table_for(map, 1)[0] == Route { cost: 10, next_hops: [2] }
}

test "a router that isn't on the map reaches only itself" {
  expect table_for(topology_of([[(1, 1)]]), 1).keys() == [1]
}

test "the highest costs add up" {
  most = 4_294_967_295
  map = topology_of([[(1, most)], [(0, most), (2, most)], [(1, most)]])
  expect table_for(map, 0)[2].cost == 8_589_934_590
}

// The cost and first hop of every path that continues `path` to `goal` without visiting a router
// twice.
fn all_paths(
  links: [List<(RouterId, Cost)>],
  path: [RouterId],
  cost: Int,
  goal: RouterId,
) -> List<(Int, RouterId)> {
  here = path[path.size - 1]
  if here == goal { return [(cost, path[1])] }
  links[here]
    .filter(((next, _)) => not path.has(next) and links[next].any(((back, _)) => back == here))
    .flat_map(((next, step)) => all_paths(links, path + [next], cost + step, goal))
}

test "a table agrees with trying every path" (seed: u32) {
  var rng = random.new(seed)
  var links = List.filled(6, List<(RouterId, Cost)>())
  for edit own_links in links {
    for to in 0..6 {
      if rng.chance(0.7) { own_links.push((to, rng.between(1, 3))) }
    }

    rng.shuffle(edit own_links)
  }

  table = table_for(topology_of(links), 0)
  for goal in 1..6 {
    paths = all_paths(links, [0], 0, goal)
    expected = paths.min().map(((cost, _)) => Route {
      cost,
      next_hops: [1, 2, 3, 4, 5].filter(hop => paths.has((cost, hop))).map(hop => RouterId(hop)),
    })

    expect table.get(goal) == expected
  }
}

test "a table that's updated as its map changes is the same as a new one" (seed: u32) {
  var rng = random.new(seed), links = List.filled(6, List<(RouterId, Cost)>())
  var map = LinkMap.new(), basis = Snapshot.empty(), table = table_for(basis.topology, 0)
  for number in 1..=60 {
    for _ in 0..rng.between(1, 3) {
      to = RouterId(rng.below(6))
      edit own_links = links[rng.below(6)]
      own_links.retain(((neighbor, _)) => neighbor != to)
      if rng.chance(0.7) { own_links.push((to, rng.between(1, 2))) }
    }

    before = copy table
    for origin, own_links in links { _ = map.learn(described(origin, number, own_links), 1h) }
    rerouted = update(edit table, edit basis, map, 0)
    expect table == table_for(Topology.of(map), 0)
    for to in 0..6 {
      expect rerouted.has(to) or next_hops_to(before, to) == next_hops_to(table, to)
    }
  }
}
