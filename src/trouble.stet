// Finds where packets go wrong at one moment, if each router forwards them by its own table. A
// packet may take any of a route's next hops.
part proofs/trouble

import ./link_map { RouterId }
import ./reality { Reality }
import ./routes { Table }
import ./scenario { Ends }
import ./walks

pub type Cause =
  | circle(List<RouterId>)  // These routers, in ascending order, pass packets around.
  | no_route(RouterId)
  | broken_link(Ends)
  | router_down(Ends)  // The first router sends to the second, which is down.

// For each cause, the routers whose packets can run into it, in ascending order.
pub type Troubles = Map<Cause, List<RouterId>>

// The packets for one destination. `tables` has one for each router, which is ignored if the router
// is down.
pub spec data Traffic { destination: RouterId, tables: List<Table>, reality: Reality }

pub spec fn Traffic.forwards(self, id: Int) -> Bool {
  0 <= id < @tables.size and id != @destination and @reality.is_running.get(id) == true
}

pub spec fn Traffic.next_hops(self, id: Int) -> [RouterId] {
  if @forwards(id) and @tables[id].get(@destination) is some(route) { route.next_hops } else { [] }
}

pub spec fn Traffic.is_unbroken(self, from: Int, to: RouterId) -> Bool {
  @reality.wires.get(from) is some(wires) and wires.has(to)
}

pub spec fn Traffic.can_cross(self, from: Int, to: RouterId) -> Bool {
  @is_unbroken(from, to) and @reality.is_running.get(to) == true
}

// For each router, the next hops that a packet from it really gets to.
pub spec fn Traffic.hops(self) -> [List<RouterId>] {
  opaque

  claim every from: RouterId {
    every to: RouterId {
      walks.points(result, from, to) == (@next_hops(from).has(to) and @can_cross(from, to))
    }
  }

  range_list(0, @tables.size).map(from => @next_hops(from).filter(to => @can_cross(from, to)))
}

pub spec fn Traffic.has_dead_end(self, cause: Cause) -> Bool {
  match cause {
    :circle(_) => false
    :no_route(id) => @forwards(id) and @next_hops(id).is_empty()
    :broken_link(hop) => @next_hops(hop.from).has(hop.to) and not @is_unbroken(hop.from, hop.to)
    :router_down(hop) => @next_hops(hop.from).has(hop.to)
      and @is_unbroken(hop.from, hop.to)
      and not @can_cross(hop.from, hop.to)
  }
}

// Whether a packet from `source` can get into this loop, or be lost at this dead end although it
// had a working path.
pub spec fn Traffic.runs_into(self, source: RouterId, cause: Cause) -> Bool {
  is_lost = @has_dead_end(cause) and @reality.has_working_path(source, @destination)
  match cause {
    :circle(members) =>
      walks.is_circle(@hops(), members) and walks.leads(@hops(), source, members[0])
    :no_route(id) => is_lost and walks.leads(@hops(), source, id)
    :broken_link(hop) | :router_down(hop) => is_lost and walks.leads(@hops(), source, hop.from)
  }
}

// Each real trouble is listed, with exactly its sources, and nothing else is.
pub spec fn Traffic.has_just(self, troubles: Troubles) -> Bool {
  (every _, sources in troubles { not sources.is_empty() and walks.is_ascending(sources) })
    and every cause: Cause {
      every source: RouterId {
        @runs_into(source, cause) == (troubles.has(cause) and troubles[cause].has(source))
      }
    }
}

pub fn troubles_toward(destination: RouterId, tables: [Table], reality: Reality) -> Troubles {
  spec traffic = Traffic { destination, tables, reality }
  claim traffic.has_just(result)

  (senders, dead_ends, nearness) = forwarding(destination, tables, reality)
  proof walks.leads_back(traffic.hops(), senders)

  var troubles = Map<Cause, List<RouterId>>()
  causes = walks.circles(senders, nearness).map(members => Cause.circle(members)) + dead_ends
  prove every cause: Cause { causes.has(cause) == traffic.is_present(cause) }
  for at, cause in causes {
    invariant every _, sources in troubles {
      not sources.is_empty() and walks.is_ascending(sources)
    }

    invariant every each: Cause {
      every source: RouterId {
        (causes[..at].has(each) and traffic.runs_into(source, each))
          == (troubles.has(each) and troubles[each].has(source))
      }
    }

    // No map could have delivered a packet that had no working path.
    sources = walks.reached(senders, cause.place())
      .filter(source => cause is :circle(_) or reality.has_path(source, destination))
    if not sources.is_empty() { troubles[cause] = sources }
  }

  troubles
}

// A router at which packets meet this cause.
fn Cause.place(self) -> RouterId {
  match self {
    :circle(members) => members[0]
    :no_route(id) => id
    :broken_link(hop) | :router_down(hop) => hop.from
  }
}

// Returns the routers whose packets each router gets, the dead ends, and how near each router
// believes it is. A packet that only gets nearer can't loop, which is the usual case.
fn forwarding(
  destination: RouterId,
  tables: [Table],
  reality: Reality,
) -> (List<List<RouterId>>, List<Cause>, List<u32>) {
  spec traffic = Traffic { destination, tables, reality }
  claim walks.is_reverse(traffic.hops(), result.0)
  claim every cause: Cause { result.1.has(cause) == traffic.has_dead_end(cause) }

  var senders = List.filled(tables.size, List<RouterId>()), dead_ends = List<Cause>()
  var nearness = List.filled(tables.size, u32.max_value())
  for from, table in tables {
    invariant is_followed_up_to(traffic, from, [], senders, dead_ends)

    if from == destination or not reality.is_up(from) { continue }
    found = table.get(destination)
    nearness[from] = ~u32.wrap(found?.cost else 0)
    next_hops: [RouterId] = if found is some(route) { route.next_hops } else { [] }
    for at, to in next_hops {
      invariant is_followed_up_to(traffic, from, next_hops[..at], senders, dead_ends)

      if loss_on(Ends { from, to }, reality) is some(cause) {
        dead_ends.push(cause)
      } else {
        senders[to].push(from)
      }
    }

    if next_hops.is_empty() { dead_ends.push(:no_route(from)) }
  }

  (senders, dead_ends, nearness)
}

fn loss_on(hop: Ends, reality: Reality) -> Cause? {
  if not reality.carries(hop) { return :broken_link(hop) }
  if reality.is_up(hop.to) { none } else { :router_down(hop) }
}

// If a source has a working path and is in no report, its packets arrive. Each router that they get
// to has a next hop, each of those gets them, and they never come back.
pub proof fn unreported_packets_arrive(
  traffic: Traffic,
  troubles: Troubles,
  source: RouterId,
  at: RouterId,
) {
  require traffic.tables.size <= 1 << 48  // That's the most that a list holds.
  require traffic.has_just(troubles) and every _, sources in troubles { not sources.has(source) }
  require traffic.reality.has_working_path(source, traffic.destination)
  require walks.leads(traffic.hops(), source, at) and traffic.forwards(at)

  claim not traffic.next_hops(at).is_empty()
  claim every to in traffic.next_hops(at) { traffic.can_cross(at, to) } by {
    prove not traffic.runs_into(source, :broken_link(Ends { from: at, to }))
    prove not traffic.runs_into(source, :router_down(Ends { from: at, to }))
  }

  claim every other: RouterId {
    if walks.lead_to_each_other(traffic.hops(), at, other) { other == at }
  } by {
    if other != at {
      walks.are_on_a_circle(traffic.hops(), at, other)
      spec members = walks.circle_of(traffic.hops(), at)
      walks.leads_on(traffic.hops(), source, at, members[0])
      prove traffic.runs_into(source, :circle(members))
    }
  }

  prove not traffic.runs_into(source, :no_route(at))
}

// The troubles depend on nothing in the tables but the next hops.
pub proof fn same_hops_same_troubles(a: Traffic, b: Traffic) {
  require a.destination == b.destination and identical(a.reality, b.reality)
  require a.tables.size == b.tables.size
  require every id in 0..a.tables.size { a.next_hops(id) == b.next_hops(id) }

  claim every cause: Cause {
    every source: RouterId { a.runs_into(source, cause) == b.runs_into(source, cause) }
  }

  prove every id in 0..a.tables.size { a.hops()[id] == b.hops()[id] }
}
