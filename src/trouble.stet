// Says where packets go wrong at one moment. Each router sends them by the table that it forwards
// by, which isn't the one for its present map while it's busy. A packet may take any of a route's
// next hops.
import ./kept_table { KeptTable }
import ./link_map { RouterId }
import ./reality { Reality }
import ./routes
import ./scenario { Ends }
import ./walks

pub type Cause =
  | circle(List<RouterId>)  // These routers, in ascending order, pass packets around.
  | no_route(RouterId)
  | broken_link(Ends)
  | router_down(Ends)  // The first router sends to the second, which is down.

// For each cause, the routers whose packets can run into it, in ascending order.
pub type Troubles = Map<Cause, List<RouterId>>

// The packets for one destination. `tables` has one for each router, which is ignored if the router
// is down.
pub spec data Traffic { destination: RouterId, tables: List<KeptTable>, reality: Reality }

pub spec fn Traffic.forwards(self, id: Int) -> Bool {
  0 <= id < @tables.size and id != @destination and @reality.is_running.get(id) == true
}

pub spec fn Traffic.next_hops(self, id: Int) -> [RouterId] {
  if @forwards(id) and @tables[id].table.get(@destination) is some(route) {
    route.next_hops
  } else {
    []
  }
}

pub spec fn Traffic.is_unbroken(self, from: Int, to: RouterId) -> Bool {
  @reality.wires.get(from) is some(wires) and wires.has(to)
}

pub spec fn Traffic.can_cross(self, from: Int, to: RouterId) -> Bool {
  @is_unbroken(from, to) and @reality.is_running.get(to) == true
}

// For each router, the next hops that a packet from it really gets to.
pub spec fn Traffic.hops(self) -> [List<RouterId>] {
  opaque

  claim every from: RouterId {
    every to: RouterId {
      walks.points(result, from, to) == (@next_hops(from).has(to) and @can_cross(from, to))
    }
  }

  range_list(0, @tables.size).map(from => @next_hops(from).filter(to => @can_cross(from, to)))
}

pub spec fn Traffic.has_dead_end(self, cause: Cause) -> Bool {
  match cause {
    :circle(_) => false
    :no_route(id) => @forwards(id) and @next_hops(id).is_empty()
    :broken_link(hop) => @next_hops(hop.from).has(hop.to) and not @is_unbroken(hop.from, hop.to)
    :router_down(hop) => @next_hops(hop.from).has(hop.to)
      and @is_unbroken(hop.from, hop.to)
      and not @can_cross(hop.from, hop.to)
  }
}

// Whether a packet from `source` can get into this loop, or be lost at this dead end although it
// had a working path.
pub spec fn Traffic.runs_into(self, source: RouterId, cause: Cause) -> Bool {
  is_lost = @has_dead_end(cause) and @reality.has_working_path(source, @destination)
  match cause {
    :circle(members) =>
      walks.is_circle(@hops(), members) and walks.leads(@hops(), source, members[0])
    :no_route(id) => is_lost and walks.leads(@hops(), source, id)
    :broken_link(hop) | :router_down(hop) => is_lost and walks.leads(@hops(), source, hop.from)
  }
}

// These causes are listed with exactly their sources, which may be none. Any other has the sources
// that it had before.
pub spec fn Traffic.differs_by(self, before: Traffic, troubles: Troubles) -> Bool {
  (every _, sources in troubles { walks.is_ascending(sources) }) and every cause: Cause {
    every source: RouterId {
      @runs_into(source, cause)
        == if troubles.has(cause) {
          troubles[cause].has(source)
        } else {
          before.runs_into(source, cause)
        }
    }
  }
}

// Whatever this source's packets can run into is among these troubles, and nothing else has it.
pub spec fn Traffic.has_all_of(self, source: RouterId, troubles: Troubles) -> Bool {
  every cause: Cause {
    @runs_into(source, cause) == (troubles.has(cause) and troubles[cause].has(source))
  }
}

// A router at which packets meet this cause.
pub spec fn Cause.place(self) -> RouterId {
  match self {
    :circle(members) => members.first() else 0
    :no_route(id) => id
    :broken_link(hop) | :router_down(hop) => hop.from
  }
}

// What can become of a packet at one router.
pub data WayOn {
  hops: List<RouterId> = [],  // the next hops that it really gets to
  dead_ends: List<Cause> = [],
}

pub spec fn Traffic.goes_on(self, from: RouterId, hops: [RouterId], dead_ends: [Cause]) -> Bool {
  (every to: RouterId {
    hops.has(to) == (@next_hops(from).has(to) and @can_cross(from, to))
  })
    and every cause: Cause {
      dead_ends.has(cause) == (@has_dead_end(cause) and cause.place() == from)
    }
}

pub fn way_on(
  from: RouterId,
  destination: RouterId,
  tables: [KeptTable],
  reality: Reality,
) -> WayOn {
  claim Traffic { destination, tables, reality }.goes_on(from, result.hops, result.dead_ends)

  if from == destination or not reality.is_up(from) { return WayOn {} }
  next_hops = routes.next_hops_to(tables[from].table, destination)
  if next_hops.is_empty() { return WayOn { dead_ends: [:no_route(from)] } }

  dead_ends = next_hops.filter_map(to => loss_on(Ends { from, to }, reality))
  var hops = copy next_hops
  if not dead_ends.is_empty() {
    hops.retain(to => loss_on(Ends { from, to }, reality) is none)
  }

  WayOn { hops, dead_ends }
}

fn loss_on(hop: Ends, reality: Reality) -> Cause? {
  if not reality.carries(hop) { return :broken_link(hop) }
  if reality.is_up(hop.to) { none } else { :router_down(hop) }
}

// If a source has a working path and runs into no trouble, its packets arrive. Each router that
// they get to has a next hop, each of those gets them, and they never come back.
pub proof fn unreported_packets_arrive(traffic: Traffic, source: RouterId, at: RouterId) {
  require traffic.tables.size <= 1 << 48  // That's the most that a list holds.
  require every cause: Cause { not traffic.runs_into(source, cause) }
  require traffic.reality.has_working_path(source, traffic.destination)
  require walks.leads(traffic.hops(), source, at) and traffic.forwards(at)

  claim not traffic.next_hops(at).is_empty()
  claim every to in traffic.next_hops(at) { traffic.can_cross(at, to) } by {
    prove not traffic.runs_into(source, :broken_link(Ends { from: at, to }))
    prove not traffic.runs_into(source, :router_down(Ends { from: at, to }))
  }

  claim every other: RouterId {
    if walks.lead_to_each_other(traffic.hops(), at, other) { other == at }
  } by {
    if other != at {
      walks.are_on_a_circle(traffic.hops(), at, other)
      spec members = walks.circle_of(traffic.hops(), at)
      walks.leads_on(traffic.hops(), source, at, members[0])
      prove traffic.runs_into(source, :circle(members))
    }
  }

  prove not traffic.runs_into(source, :no_route(at))
}

pub proof fn is_listed_if_in_trouble(traffic: Traffic, troubles: Troubles, source: RouterId) {
  require traffic.has_all_of(source, troubles)

  claim (any _, sources in troubles { sources.has(source) })
    == any cause: Cause { traffic.runs_into(source, cause) }
}

// Nothing differs but these routers' next hops.
pub spec fn differ_only_at(routers: [RouterId], a: Traffic, b: Traffic) -> Bool {
  a.destination == b.destination
    and identical(a.reality, b.reality)
    and a.tables.size == b.tables.size
    and every id: RouterId { routers.has(id) or a.next_hops(id) == b.next_hops(id) }
}

// The troubles depend on nothing in the tables but the next hops.
pub proof fn same_hops_same_troubles(a: Traffic, b: Traffic) {
  require differ_only_at([], a, b)

  claim every cause: Cause {
    every source: RouterId { a.runs_into(source, cause) == b.runs_into(source, cause) }
  }

  prove every id in 0..a.tables.size { a.hops()[id] == b.hops()[id] }
}
