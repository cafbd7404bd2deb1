// Works out a routing table from a map's topology, by Dijkstra's algorithm, keeping every tie.
part proofs/routes

import bitset { BitSet }
import ./link_map { Cost, Description, LinkMap, RouterId }
import ./snapshot { Snapshot }
import ./topology { Topology, have_same_links, is_patch }
import ./walks

// `next_hops` is in ascending order. It's empty only in a router's route to itself, or in one that
// `forwarding_for` has left with none.
pub data Route { cost: Int, next_hops: List<RouterId> }

// A route for each destination that the map has a path to.
pub type Table = Map<RouterId, Route>

pub fn next_hops_to(table: Table, to: RouterId) -> [RouterId] {
  if table.get(to) is some(route) { route.next_hops } else { [] }
}

pub fn have_same_hops(a: Table, b: Table) -> Bool {
  claim result == every to: RouterId { next_hops_to(a, to) == next_hops_to(b, to) }

  a.all((to, route) => route.next_hops == next_hops_to(b, to))
    and b.all((to, route) => route.next_hops == next_hops_to(a, to))
}

// Whether some chain of usable links leads from one router to another for exactly this cost.
pub spec fn has_path(topology: Topology, from: RouterId, to: RouterId, cost: Int) -> Bool {
  decreases cost

  if cost <= 0 { return cost == 0 and from == to }
  any last: RouterId {
    topology.link_cost(last, to) is some(step)
      and step <= cost
      and has_path(topology, from, last, cost - step)
  }
}

// The same, for a chain whose first link goes to `hop`.
pub spec fn has_path_via(
  topology: Topology,
  from: RouterId,
  hop: RouterId,
  to: RouterId,
  cost: Int,
) -> Bool {
  topology.link_cost(from, hop) is some(step) and has_path(topology, hop, to, cost - step)
}

// Whether this is the one right table for `source`.
pub spec fn is_table_for(topology: Topology, source: RouterId, table: Table) -> Bool {
  // Each route is a real path, and lists exactly the first hops of the paths with its cost.
  (every to, route in table {
    has_path(topology, source, to, route.cost)
      and route.next_hops.is_empty() == (to == source)
      and walks.is_ascending(route.next_hops)
      and every hop: RouterId {
        route.next_hops.has(hop) == has_path_via(topology, source, hop, to, route.cost)
      }
  })
    // No destination is left out, and no path is cheaper than its route.
    and every to: RouterId {
      every path: PathCost {
        if has_path(topology, source, to, path.cost) {
          table.has(to) and table[to].cost <= path.cost
        }
      }
    }
}

// Whether `hop` begins a path that no other is cheaper than.
pub spec fn is_cheapest_hop(
  topology: Topology,
  source: RouterId,
  hop: RouterId,
  to: RouterId,
) -> Bool {
  opaque

  any best: PathCost {
    has_path(topology, source, to, best.cost)
      and has_path_via(topology, source, hop, to, best.cost)
      and every path: PathCost {
        if has_path(topology, source, to, path.cost) { best.cost <= path.cost }
      }
  }
}

// The next hops are exactly those that are cheapest on the installed map, and whose links the
// present map can use.
pub spec fn is_forwarding_for(
  installed: Topology,
  present: LinkMap,
  source: RouterId,
  table: Table,
) -> Bool {
  (every _, route in table { walks.is_ascending(route.next_hops) }) and every to: RouterId {
    every hop: RouterId {
      next_hops_to(table, to).has(hop)
        == (is_cheapest_hop(installed, source, hop, to)
          and present.link_cost(source, hop) is not none)
    }
  }
}

// Lets a claim range over costs of any size, and not only those that fit in 64 bits.
pub spec data PathCost { cost: Int }

// The routers whose routes have changed since their links were last followed. The heap only chooses
// the order, nearest first, so that each router is visited once.
type Waiting { routers: BitSet = BitSet.new(), nearest: Heap<(Int, RouterId)> = Heap() }

fn Waiting.add(edit self, router: RouterId, cost: Int) {
  @routers.add(router)
  @nearest.push((cost, router), (a, b) => a < b)
}

pub fn table_for(topology: Topology, source: RouterId) -> Table {
  claim is_table_for(topology, source, result)

  var table = Map<RouterId, Route>(), waiting = Waiting {}
  table.reserve(topology.descriptions.size)
  table[source] = Route { cost: 0, next_hops: [] }
  waiting.add(source, 0)
  _ = settle(edit table, waiting, topology, source)
  table
}

// The two tables have the same next hops, except perhaps to these destinations.
pub spec fn differ_only_toward(destinations: [RouterId], a: Table, b: Table) -> Bool {
  every to: RouterId {
    destinations.has(to) or next_hops_to(a, to) == next_hops_to(b, to)
  }
}

// Puts a new table in place of an old one, and returns the destinations whose next hops differ.
pub fn replace_table(edit table: Table, take next: Table) -> List<RouterId> {
  claim identical(table, old next) and differ_only_toward(result, table, old table)

  before = replace(edit table, next)
  var rerouted = List<RouterId>()
  for to, route in table {
    invariant every done, each in table {
      _rest.has(done) or rerouted.has(done) or each.next_hops == next_hops_to(before, done)
    }

    if route.next_hops != next_hops_to(before, to) { rerouted.push(to) }
  }

  for to, _ in before {
    invariant every done: RouterId {
      (_rest.has(done) and not table.has(done))
        or rerouted.has(done)
        or next_hops_to(table, done) == next_hops_to(before, done)
    }

    if not table.has(to) { rerouted.push(to) }
  }

  rerouted
}

// Takes the table for `basis` on to `map`, and `basis` with it. Returns the destinations whose next
// hops may have changed. Unless a link within reach has gone or has a new cost, routes can only be
// added or get better, so it's enough to go on from the new links.
pub fn update(
  edit table: Table,
  edit basis: Snapshot,
  map: LinkMap,
  source: RouterId,
) -> List<RouterId> {
  proved require is_table_for(basis.topology, source, table) and basis.precedes(map)

  spec later = Topology.of(map)
  claim is_table_for(later, source, table) and is_table_for(basis.topology, source, table)
  claim have_same_links(basis.topology, later) and basis.revision == map.revision
  claim differ_only_toward(result, table, old table)

  spec earlier = basis.topology
  changes = basis.changes_on(map)
  rerouted = if keeps_links_within(table, basis.topology, changes, proof_only(later)) {
    links = new_links(basis.topology, changes, proof_only(later))
    basis.catch_up(changes, map)
    proof right_table_is_settled(earlier, source, table)
    proof table_stays_sound(earlier, basis.topology, source, table)
    extend(edit table, links, basis.topology, source)
  } else {
    basis.catch_up(changes, map)
    replace_table(edit table, table_for(basis.topology, source))
  }

  proof same_links_same_table(basis.topology, later, source, table)
  rerouted
}

// Whether the changes leave the links among the table's routers as they were advertised.
fn keeps_links_within(
  table: Table,
  basis: Topology,
  changes: [Frozen<Description>],
  later: ProofOnly<Topology>,
) -> Bool {
  proved require is_patch(changes, basis, later)

  claim if result { has_kept_links(basis, later, table) }

  changes.all(change => {
    from = change.version.origin
    description = basis.descriptions.get(from) else return true
    not table.has(from)
      or link_map.links_not_in(change.links, description.links).all(to => not table.has(to))
  })
}

// Both directions of each link that one end advertises anew, or at a new cost.
fn new_links(
  basis: Topology,
  changes: [Frozen<Description>],
  later: ProofOnly<Topology>,
) -> List<(RouterId, RouterId)> {
  proved require is_patch(changes, basis, later)

  claim every from: RouterId {
    every to: RouterId {
      result.has((from, to))
        or later.link_cost(from, to) is none
        or later.link_cost(from, to) == basis.link_cost(from, to)
    }
  }

  var links = List<(RouterId, RouterId)>()
  for at, change in changes {
    invariant every done in changes[..at] {
      every to, _ in done.links { is_old_or_listed(basis, done.value, to, links) }
    }

    from = change.version.origin
    added = if basis.descriptions.get(from) is some(description) {
      link_map.links_not_in(description.links, change.links)
    } else {
      change.links.keys()
    }

    links.append(added.map(to => (from, to)))
    links.append(added.map(to => (to, from)))
  }

  links
}

// Follows these links, and then whatever they lead to. Returns the routers whose routes changed.
fn extend(
  edit table: Table,
  links: [(RouterId, RouterId)],
  topology: Topology,
  source: RouterId,
) -> List<RouterId> {
  proved require is_sound(topology, source, table)
  proved require every from: RouterId {
    every to: RouterId {
      links.has((from, to)) or is_followed(topology, source, table, from, to)
    }
  }

  claim is_table_for(topology, source, table) and differ_only_toward(result, table, old table)

  var waiting = Waiting {}
  for at, (start, end) in links {
    invariant every to: RouterId {
      waiting.routers.has(to) or table.get(to) == (old table).get(to)
    }

    invariant every from: RouterId {
      every to: RouterId {
        waiting.routers.has(from)
          or links[at..].has((from, to))
          or is_followed(topology, source, table, from, to)
      }
    }

    step = topology.link_cost(start, end) else continue
    here = copy (table.get(start) else continue)
    follow(edit table, edit waiting, topology, source, start, here, end, step)
  }

  settle(edit table, waiting, topology, source)
}

// Follows the waiting routers' links until none is left, and returns those that it visited.
fn settle(
  edit table: Table,
  take waiting: Waiting,
  topology: Topology,
  source: RouterId,
) -> List<RouterId> {
  proved require is_sound(topology, source, table)
  proved require waiting.are_in(table)
  proved require every from: RouterId {
    every to: RouterId {
      waiting.routers.has(from) or is_followed(topology, source, table, from, to)
    }
  }

  claim is_table_for(topology, source, table)
  claim every to: RouterId {
    result.has(to) or (not (old waiting).routers.has(to) and table.get(to) == (old table).get(to))
  }

  var visited = List<RouterId>()
  while not waiting.routers.is_empty() {
    invariant is_sound(topology, source, table)
    invariant waiting.are_in(table)
    invariant every from: RouterId {
      every to: RouterId {
        waiting.routers.has(from) or is_followed(topology, source, table, from, to)
      }
    }

    invariant every to: RouterId {
      visited.has(to)
        or waiting.routers.has(to)
        or (not (old waiting).routers.has(to) and table.get(to) == (old table).get(to))
    }

    (_, router) = waiting.nearest.pop((a, b) => a < b) else panic("a waiting router is in the heap")
    if not waiting.routers.remove(router) { continue }

    visited.push(router)
    description = topology.descriptions.get(router) else continue
    here = copy table[router]
    for neighbor, step in description.links {
      invariant is_sound(topology, source, table)
      invariant table.has(router) and table[router] == here
      invariant waiting.are_in(table)
      invariant every from: RouterId {
        every to: RouterId {
          waiting.routers.has(from)
            or (from == router and _rest.has(to))
            or is_followed(topology, source, table, from, to)
        }
      }

      invariant every to: RouterId {
        visited.has(to)
          or waiting.routers.has(to)
          or (not (old waiting).routers.has(to) and table.get(to) == (old table).get(to))
      }

      // Many links lead back, and seeing that is quicker than looking at their far ends.
      if table.get(neighbor) is some(known) and known.cost < here.cost + step { continue }
      if not topology.is_advertised(neighbor, router) { continue }
      follow(edit table, edit waiting, topology, source, router, here, neighbor, step)
    }
  }

  proof settled_table_is_right(topology, source, table)
  visited
}

// Offers `end` the route to `start`, which is `here`, with their link added, which costs `step`.
inline fn follow(
  edit table: Table,
  edit waiting: Waiting,
  topology: Topology,
  source: RouterId,
  start: RouterId,
  here: Route,
  end: RouterId,
  step: Cost,
) {
  proved require topology.link_cost(start, end) == step
  proved require is_sound(topology, source, table) and table.has(start) and table[start] == here

  claim is_sound(topology, source, table) and table.has(start) and table[start] == here
  claim is_followed(topology, source, table, start, end)
  claim every router: RouterId {
    if (old waiting).routers.has(router) {
      waiting.routers.has(router) and (table.has(router) or not (old table).has(router))
    } else if waiting.routers.has(router) {
      table.has(router)
    } else {
      table.get(router) == (old table).get(router)
    }
  }

  claim every from: RouterId {
    every to: RouterId {
      if is_followed(topology, source, old table, from, to) {
        waiting.routers.has(from) or is_followed(topology, source, table, from, to)
      }
    }
  }

  cost = here.cost + step
  next_hops = if start == source { [end][..] } else { here.next_hops[..] }
  proof one_link_further(topology, source, start, here, end)
  if offer(edit table, end, cost, next_hops) { waiting.add(end, cost) }
}

// The routes on the installed map, without the next hops whose links the present map can't use.
pub fn forwarding_for(installed: Topology, present: LinkMap, source: RouterId) -> Table {
  claim is_forwarding_for(installed, present, source, result)
  claim if have_same_links(installed, Topology.of(present)) {
    is_table_for(Topology.of(present), source, result)
  }

  var table = table_for(installed, source)
  spec full = table
  proof table_has_the_cheapest_hops(installed, source, full)
  for _, edit route in table {
    invariant every _, each in table { walks.is_ascending(each.next_hops) }
    invariant every to: RouterId {
      table.has(to) == full.has(to)
        and if full.get(to) is some(before) {
          table[to].cost == before.cost
            and table[to].next_hops
              == if _rest.has(to) {
                before.next_hops
              } else {
                before.next_hops.filter(hop => present.link_cost(source, hop) is not none)
              }
        } else {
          true
        }
    }

    route.next_hops.retain(hop => present.link_cost(source, hop) is not none)
  }

  prove if have_same_links(installed, Topology.of(present)) {
    is_table_for(Topology.of(present), source, table)
  } by {
    prove every hop: RouterId {
      present.link_cost(source, hop) == installed.link_cost(source, hop)
    }

    prove every to, route in full { table[to].next_hops == route.next_hops }
    same_links_same_table(installed, Topology.of(present), source, full)
    right_table_is_unique(Topology.of(present), source, full, table)
  }

  table
}

// Takes in one more way to reach a destination, and returns whether that changed its route.
fn offer(edit table: Table, destination: RouterId, cost: Int, next_hops: [RouterId]) -> Bool {
  proved require walks.is_ascending(next_hops)
  proved require table.get(destination) is not some(route) or walks.is_ascending(route.next_hops)

  claim walks.is_ascending(table[destination].next_hops)
  claim covers(table, destination, cost, next_hops)
  claim if not result { identical(table, old table) }
  claim every other: RouterId {
    other == destination or table.get(other) == (old table).get(other)
  }

  claim if (old table).get(destination) is some(before) and before.cost <= cost {
    table[destination].cost == before.cost
      and (before.cost == cost or not result)
      and every hop: RouterId {
        table[destination].next_hops.has(hop)
          == (before.next_hops.has(hop) or (before.cost == cost and next_hops.has(hop)))
      }
  } else {
    table[destination].cost == cost and table[destination].next_hops == next_hops
  }

  if edit table.get(destination) is some(route) and route.cost <= cost {
    if route.cost < cost { return false }
    added = next_hops.filter(hop => not route.next_hops.has(hop))
    if added.is_empty() { return false }
    route.next_hops = (route.next_hops + added).sorted()
    return true
  }

  table[destination] = Route { cost, next_hops: copy next_hops }
  true
}

// Routers with the same map never send a packet in a circle or to a dead end: each next hop is
// over a usable link, and has a cheaper route of its own.
pub proof fn each_hop_gets_closer(
  topology: Topology,
  source: RouterId,
  hop: RouterId,
  to: RouterId,
  first: Table,
  second: Table,
) {
  require is_table_for(topology, source, first) and is_table_for(topology, hop, second)
  require first.has(to) and first[to].next_hops.has(hop)

  claim topology.link_cost(source, hop) is not none
  claim second.has(to) and 0 <= second[to].cost < first[to].cost
  claim hop == to or not second[to].next_hops.is_empty()
}

// There's only one right table, so any other can be judged by comparing the two.
pub proof fn right_table_is_unique(
  topology: Topology,
  source: RouterId,
  right: Table,
  other: Table,
) {
  require is_table_for(topology, source, right)

  claim is_table_for(topology, source, other) == (other == right)

  if is_table_for(topology, source, other) {
    prove every to, route in other { right.has(to) and right[to] == route } by {
      same_members_sorted(route.next_hops, right[to].next_hops, (a, b) => a < b)
    }
  }
}

// A table stays right for as long as its map's links stay the same.
pub proof fn same_links_same_table(a: Topology, b: Topology, source: RouterId, table: Table) {
  require have_same_links(a, b) and is_table_for(a, source, table)

  claim is_table_for(b, source, table)

  prove every from: RouterId {
    every to: RouterId {
      every path: PathCost {
        has_path(a, from, to, path.cost) == has_path(b, from, to, path.cost)
      }
    }
  } by {
    same_links_same_paths(a, b, from, to, path.cost)
  }
}

// So does a router's forwarding, if it installs nothing.
pub proof fn same_links_same_forwarding(
  installed: Topology,
  a: LinkMap,
  b: LinkMap,
  source: RouterId,
  table: Table,
) {
  require link_map.has_same_links(a, b) and is_forwarding_for(installed, a, source, table)

  claim is_forwarding_for(installed, b, source, table)

  prove every hop: RouterId { a.link_cost(source, hop) == b.link_cost(source, hop) }
}
