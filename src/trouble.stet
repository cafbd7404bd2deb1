// Finds where packets go wrong at one moment, if each router forwards them by its own table. A
// packet may take any of a route's next hops.
import graph { Graph }
import ./link_map { RouterId }
import ./reality { Reality }
import ./routes { Table }
import ./scenario { Ends }

pub type Cause =
  | circle(List<RouterId>)  // These routers, in ascending order, pass packets around.
  | no_route(RouterId)
  | broken_link(Ends)
  | router_down(Ends)  // The first router sends to the second, which is down.

// `sources` are the routers whose packets can run into the cause.
pub data Trouble { cause: Cause, sources: List<RouterId> }

// `tables` has one for each router, which is ignored if the router is down.
pub fn troubles_toward(destination: RouterId, tables: [Table], reality: Reality) -> List<Trouble> {
  var senders = List.filled(tables.size, List<Int>())  // of each router
  var dead_ends = List<(RouterId, Cause)>()
  for from, table in tables {
    if from == destination or not reality.is_up(from) { continue }
    route = table.get(destination) else {
      dead_ends.push((from, :no_route(from)))
      continue
    }

    for to in route.next_hops {
      if loss_on(Ends { from, to }, reality) is some(cause) {
        dead_ends.push((from, cause))
      } else {
        senders[to].push(from)
      }
    }
  }

  upstream = Graph.of_lists(senders)
  var troubles = List<Trouble>()
  for members in circles(upstream) {
    troubles.push(Trouble { sources: reaching(upstream, members[0]), cause: :circle(members) })
  }

  for (place, cause) in dead_ends {
    // No map could have delivered a packet that had no working path.
    sources = reaching(upstream, place).filter(source => reality.has_path(source, destination))
    if not sources.is_empty() { troubles.push(Trouble { cause, sources }) }
  }

  troubles
}

fn loss_on(hop: Ends, reality: Reality) -> Cause? {
  if not reality.carries(hop) { return :broken_link(hop) }
  if reality.is_up(hop.to) { none } else { :router_down(hop) }
}

fn circles(upstream: Graph) -> List<List<RouterId>> {
  components = upstream.strongly_connected_components()
  var found = List<List<RouterId>>()
  for index in 0..components.count {
    members = components.members(index)
    if members.size > 1 { found.push(members.map(id => RouterId(id)).sorted()) }
  }

  found
}

// The routers whose packets can get to `place`, including itself, in ascending order.
fn reaching(upstream: Graph, place: RouterId) -> List<RouterId> {
  // allow(slow-guard): it only loops over the one starting place
  upstream.reachable([place]).map(id => RouterId(id)).sorted()
}
