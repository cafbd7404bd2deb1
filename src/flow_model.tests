// A slow, plain model of a flow. It finds all of a destination's troubles afresh, by looking at
// every router. The order of its list is the one that periods with the same times are printed in.
import graph { Graph }
import ./link_map { RouterId }
import ./reality { Reality }
import ./routes { Table }
import ./scenario { Ends }
import ./trouble { Cause, Troubles }

pub fn troubles_toward(destination: RouterId, tables: [Table], reality: Reality) -> Troubles {
  var senders = List.filled(tables.size, List<RouterId>()), dead_ends = List<(Cause, RouterId)>()
  for from, table in tables {
    if from == destination or not reality.is_up(from) { continue }
    next_hops = routes.next_hops_to(table, destination)
    if next_hops.is_empty() { dead_ends.push((:no_route(from), from)) }
    for to in next_hops {
      hop = Ends { from, to }
      if not reality.carries(hop) {
        dead_ends.push((:broken_link(hop), from))
      } else if not reality.is_up(to) {
        dead_ends.push((:router_down(hop), from))
      } else {
        senders[to].push(from)
      }
    }
  }

  labels = Graph
    .of(senders, (edit edges, each) => for from in each { edges.add(from) })
    .strongly_connected_components().labels
  ids = List.filled_by(tables.size, id => RouterId(id))
  var troubles = Map<Cause, List<RouterId>>()
  for _, members in ids.sorted_by(id => labels[id]).group_by(id => labels[id]) {
    if members.size > 1 {
      troubles[Cause.circle(members)] = behind(members[0], senders)
    }
  }

  for (cause, place) in dead_ends {
    sources = behind(place, senders).filter(source => reality.has_path(source, destination))
    if not sources.is_empty() { troubles[cause] = sources }
  }

  troubles
}

fn behind(place: RouterId, senders: [List<RouterId>]) -> List<RouterId> {
  var found = Set.of([place]), done = 0
  while done < found.size {
    found.extend(senders[found.key_at(done)])
    done += 1
  }

  found.keys().sorted()
}
