// Works out a routing table from a map, by Dijkstra's algorithm, keeping every tie.
part proofs/routes

import ./link_map { LinkMap, RouterId }
import ./walks

// `next_hops` is in ascending order. It's empty only in a router's route to itself, or in one that
// `forwarding_for` has left with none.
pub data Route { cost: Int, next_hops: List<RouterId> }

// A route for each destination that the map has a path to.
pub type Table = Map<RouterId, Route>

pub fn next_hops_to(table: Table, to: RouterId) -> [RouterId] {
  if table.get(to) is some(route) { route.next_hops } else { [] }
}

pub fn have_same_hops(a: Table, b: Table) -> Bool {
  claim result == every to: RouterId { next_hops_to(a, to) == next_hops_to(b, to) }

  a.all((to, route) => route.next_hops == next_hops_to(b, to))
    and b.all((to, route) => route.next_hops == next_hops_to(a, to))
}

// Whether some chain of usable links leads from one router to another for exactly this cost.
pub spec fn has_path(map: LinkMap, from: RouterId, to: RouterId, cost: Int) -> Bool {
  decreases cost

  if cost <= 0 { return cost == 0 and from == to }
  any last: RouterId {
    map.link_cost(last, to) is some(step)
      and step <= cost
      and has_path(map, from, last, cost - step)
  }
}

// The same, for a chain whose first link goes to `hop`.
pub spec fn has_path_via(
  map: LinkMap,
  from: RouterId,
  hop: RouterId,
  to: RouterId,
  cost: Int,
) -> Bool {
  map.link_cost(from, hop) is some(step) and has_path(map, hop, to, cost - step)
}

// Whether this is the one right table for `source`.
pub spec fn is_table_for(map: LinkMap, source: RouterId, table: Table) -> Bool {
  // Each route is a real path, and lists exactly the first hops of the paths with its cost.
  (every to, route in table {
    has_path(map, source, to, route.cost)
      and route.next_hops.is_empty() == (to == source)
      and walks.is_ascending(route.next_hops)
      and every hop: RouterId {
        route.next_hops.has(hop) == has_path_via(map, source, hop, to, route.cost)
      }
  })
    // No destination is left out, and no path is cheaper than its route.
    and every to: RouterId {
      every path: PathCost {
        if has_path(map, source, to, path.cost) { table.has(to) and table[to].cost <= path.cost }
      }
    }
}

// Whether `hop` begins a path that no other is cheaper than.
pub spec fn is_cheapest_hop(map: LinkMap, source: RouterId, hop: RouterId, to: RouterId) -> Bool {
  opaque

  any best: PathCost {
    has_path(map, source, to, best.cost)
      and has_path_via(map, source, hop, to, best.cost)
      and every path: PathCost {
        if has_path(map, source, to, path.cost) { best.cost <= path.cost }
      }
  }
}

// The next hops are exactly those that are cheapest on the installed map, and whose links the
// present map can use.
pub spec fn is_forwarding_for(
  installed: LinkMap,
  present: LinkMap,
  source: RouterId,
  table: Table,
) -> Bool {
  (every _, route in table { walks.is_ascending(route.next_hops) }) and every to: RouterId {
    every hop: RouterId {
      next_hops_to(table, to).has(hop)
        == (is_cheapest_hop(installed, source, hop, to)
          and present.link_cost(source, hop) is not none)
    }
  }
}

// Lets a claim range over costs of any size, and not only those that fit in 64 bits.
pub spec data PathCost { cost: Int }

pub fn table_for(map: LinkMap, source: RouterId) -> Table {
  claim is_table_for(map, source, result)

  var table = Map<RouterId, Route>()
  table[source] = Route { cost: 0, next_hops: [] }

  // The routers whose routes have changed since their links were last followed. The heap only
  // chooses the order, nearest first, so that each router is visited once.
  var waiting = Set.of([source]), nearest = Heap<(Int, RouterId)>()
  nearest.push((0, source), (a, b) => a < b)

  while not waiting.is_empty() {
    invariant is_sound(map, source, table)
    invariant every router in waiting { table.has(router) }
    invariant every from: RouterId {
      every to: RouterId {
        waiting.has(from) or is_followed(map, source, table, from, to)
      }
    }

    (_, router) = nearest.pop((a, b) => a < b) else panic("a waiting router is in the heap")
    if not waiting.swap_remove(router) { continue }

    entry = map.held.get(router) else continue
    here = copy table[router]
    for neighbor, _ in entry.description.links {
      invariant is_sound(map, source, table)
      invariant table.has(router) and table[router] == here
      invariant every other in waiting { table.has(other) }
      invariant every from: RouterId {
        every to: RouterId {
          waiting.has(from)
            or (from == router and _rest.has(to))
            or is_followed(map, source, table, from, to)
        }
      }

      cost = here.cost + (map.link_cost(router, neighbor) else continue)
      next_hops = if router == source { [neighbor][..] } else { here.next_hops[..] }
      proof one_link_further(map, source, router, here, neighbor)
      if offer(edit table, neighbor, cost, next_hops) {
        waiting.add(neighbor)
        nearest.push((cost, neighbor), (a, b) => a < b)
      }
    }
  }

  proof settled_table_is_right(map, source, table)
  table
}

// The routes on the installed map, without the next hops whose links the present map can't use.
pub fn forwarding_for(installed: LinkMap, present: LinkMap, source: RouterId) -> Table {
  claim is_forwarding_for(installed, present, source, result)
  claim if link_map.has_same_links(installed, present) { is_table_for(present, source, result) }

  var table = table_for(installed, source)
  spec full = table
  proof table_has_the_cheapest_hops(installed, source, full)
  for _, edit route in table {
    invariant every _, each in table { walks.is_ascending(each.next_hops) }
    invariant every to: RouterId {
      table.has(to) == full.has(to)
        and if full.get(to) is some(before) {
          table[to].cost == before.cost
            and table[to].next_hops
              == if _rest.has(to) {
                before.next_hops
              } else {
                before.next_hops.filter(hop => present.link_cost(source, hop) is not none)
              }
        } else {
          true
        }
    }

    route.next_hops.retain(hop => present.link_cost(source, hop) is not none)
  }

  prove if link_map.has_same_links(installed, present) { is_table_for(present, source, table) } by {
    same_links_same_table(installed, present, source, full)
    right_table_is_unique(present, source, full, table)
  }

  table
}

// Takes in one more way to reach a destination, and returns whether that changed its route.
fn offer(edit table: Table, destination: RouterId, cost: Int, next_hops: [RouterId]) -> Bool {
  proved require walks.is_ascending(next_hops)
  proved require table.get(destination) is not some(route) or walks.is_ascending(route.next_hops)

  claim walks.is_ascending(table[destination].next_hops)
  claim covers(table, destination, cost, next_hops)
  claim if not result { identical(table, old table) }
  claim every other: RouterId {
    other == destination or table.get(other) == (old table).get(other)
  }

  claim if (old table).get(destination) is some(before) and before.cost <= cost {
    table[destination].cost == before.cost
      and (before.cost == cost or not result)
      and every hop: RouterId {
        table[destination].next_hops.has(hop)
          == (before.next_hops.has(hop) or (before.cost == cost and next_hops.has(hop)))
      }
  } else {
    table[destination].cost == cost and table[destination].next_hops == next_hops
  }

  if edit table.get(destination) is some(route) and route.cost <= cost {
    if route.cost < cost { return false }
    added = next_hops.filter(hop => not route.next_hops.has(hop))
    if added.is_empty() { return false }
    route.next_hops = (route.next_hops + added).sorted()
    return true
  }

  table[destination] = Route { cost, next_hops: copy next_hops }
  true
}

// Routers with the same map never send a packet in a circle or to a dead end: each next hop is
// over a usable link, and has a cheaper route of its own.
pub proof fn each_hop_gets_closer(
  map: LinkMap,
  source: RouterId,
  hop: RouterId,
  to: RouterId,
  first: Table,
  second: Table,
) {
  require is_table_for(map, source, first) and is_table_for(map, hop, second)
  require first.has(to) and first[to].next_hops.has(hop)

  claim map.link_cost(source, hop) is not none
  claim second.has(to) and 0 <= second[to].cost < first[to].cost
  claim hop == to or not second[to].next_hops.is_empty()
}

// There's only one right table, so any other can be judged by comparing the two.
pub proof fn right_table_is_unique(map: LinkMap, source: RouterId, right: Table, other: Table) {
  require is_table_for(map, source, right)

  claim is_table_for(map, source, other) == (other == right)

  if is_table_for(map, source, other) {
    prove every to, route in other { right.has(to) and right[to] == route } by {
      same_members_sorted(route.next_hops, right[to].next_hops, (a, b) => a < b)
    }
  }
}

// A table stays right for as long as its map's links stay the same.
pub proof fn same_links_same_table(a: LinkMap, b: LinkMap, source: RouterId, table: Table) {
  require link_map.has_same_links(a, b) and is_table_for(a, source, table)

  claim is_table_for(b, source, table)

  prove every from: RouterId {
    every to: RouterId {
      every path: PathCost {
        has_path(a, from, to, path.cost) == has_path(b, from, to, path.cost)
      }
    }
  } by {
    same_links_same_paths(a, b, from, to, path.cost)
  }
}

// So does a router's forwarding, if it installs nothing.
pub proof fn same_links_same_forwarding(
  installed: LinkMap,
  a: LinkMap,
  b: LinkMap,
  source: RouterId,
  table: Table,
) {
  require link_map.has_same_links(a, b) and is_forwarding_for(installed, a, source, table)

  claim is_forwarding_for(installed, b, source, table)

  prove every hop: RouterId { a.link_cost(source, hop) == b.link_cost(source, hop) }
}
