// Works out a routing table from a map, by Dijkstra's algorithm, keeping every tie.
import ./link_map { LinkMap, RouterId }

// `next_hops` is in ascending order. It's empty only in a router's route to itself.
pub data Route { cost: Int, next_hops: List<RouterId> }

// A route for each destination that the map has a path to.
pub type Table = Map<RouterId, Route>

pub fn table_for(map: LinkMap, source: RouterId) -> Table {
  var table = Map<RouterId, Route>()
  table[source] = Route { cost: 0, next_hops: [] }

  // The routers whose routes have changed since their links were last followed. The heap only
  // chooses the order, nearest first, so that each router is visited once.
  var waiting = Set.of([source]), nearest = Heap<(Int, RouterId)>()
  nearest.push((0, source), (a, b) => a < b)

  while not waiting.is_empty() {
    (_, router) = nearest.pop((a, b) => a < b) else panic("a waiting router is in the heap")
    if not waiting.swap_remove(router) { continue }

    entry = map.held.get(router) else continue
    here = copy table[router]
    for neighbor, _ in entry.description.links {
      cost = here.cost + (map.link_cost(router, neighbor) else continue)
      next_hops = if router == source { [neighbor][..] } else { here.next_hops[..] }
      if offer(edit table, neighbor, cost, next_hops) {
        waiting.add(neighbor)
        nearest.push((cost, neighbor), (a, b) => a < b)
      }
    }
  }

  table
}

// Takes in one more way to reach a destination, and returns whether that changed its route.
fn offer(edit table: Table, destination: RouterId, cost: Int, next_hops: [RouterId]) -> Bool {
  if edit table.get(destination) is some(route) and route.cost <= cost {
    if route.cost < cost { return false }
    added = next_hops.filter(hop => not route.next_hops.has(hop))
    if added.is_empty() { return false }
    route.next_hops = (route.next_hops + added).sorted()
    return true
  }

  table[destination] = Route { cost, next_hops: copy next_hops }
  true
}
