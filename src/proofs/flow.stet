// Why a flow's paths show the traffic's troubles, and why those that aren't ahead of a change stay
// as they were.
part of flow

pub spec fn Flow.size(self) -> Int { @paths.hops.size }

spec fn Paths.hops_at(self, id: RouterId) -> [RouterId] {
  if id < @hops.size { @hops[id] } else { [] }
}

spec fn Paths.has_way(self, id: RouterId, way: WayOn) -> Bool {
  @hops_at(id) == way.hops and @dead_ends_at(id) == way.dead_ends
}

spec fn Paths.agree_at(self, other: Paths, id: RouterId) -> Bool {
  @hops_at(id) == other.hops_at(id) and @dead_ends_at(id) == other.dead_ends_at(id)
}

spec fn Paths.follow_at(self, traffic: Traffic, id: RouterId) -> Bool {
  traffic.goes_on(id, @hops_at(id), @dead_ends_at(id))
}

spec fn Paths.follow(self, traffic: Traffic) -> Bool {
  traffic.tables.size <= @hops.size and every id: RouterId { @follow_at(traffic, id) }
}

spec fn Paths.has_rerouted(
  self,
  before: Paths,
  routers: [RouterId],
  traffic: Traffic,
  former: Map<RouterId, WayOn>,
) -> Bool {
  @hops.size == before.hops.size and every id: RouterId {
    (if routers.has(id) { @follow_at(traffic, id) } else { not former.has(id) })
      and if former.get(id) is some(way) { before.has_way(id, way) } else { @agree_at(before, id) }
  }
}

spec fn Paths.has_dead_ends_in_place(self) -> Bool {
  every id: RouterId {
    every cause in @dead_ends_at(id) { cause is not :circle(_) and cause.place() == id }
  }
}

spec fn Paths.has(self, cause: Cause) -> Bool {
  if cause is :circle(members) {
    walks.is_circle(@hops, members)
  } else {
    @dead_ends_at(cause.place()).has(cause)
  }
}

// The circles are listed first, and then the dead ends, one router at a time.
spec fn Paths.is_listed_by(self, cause: Cause, routers: [RouterId], done: [RouterId]) -> Bool {
  @has(cause)
    and if cause is :circle(_) { routers.has(cause.place()) } else { done.has(cause.place()) }
}

spec fn Paths.is_source(
  self,
  source: RouterId,
  cause: Cause,
  destination: RouterId,
  reality: Reality,
) -> Bool {
  walks.leads(@hops, source, cause.place())
    and (cause is :circle(_) or reality.has_working_path(source, destination))
}

spec fn Paths.are_sources(
  self,
  sources: [RouterId],
  cause: Cause,
  destination: RouterId,
  reality: Reality,
) -> Bool {
  walks.is_ascending(sources) and every source: RouterId {
    sources.has(source) == @is_source(source, cause, destination, reality)
  }
}

spec fn Paths.differ_only_among(self, other: Paths, routers: [RouterId]) -> Bool {
  walks.is_closed(@hops, routers)
    and walks.is_closed(other.hops, routers)
    and every id: RouterId { routers.has(id) or @agree_at(other, id) }
}

// Working paths are the same, unless no router outside these has a dead end for them to matter to.
spec fn Paths.keeps_losses_outside(self, routers: [RouterId], a: Traffic, b: Traffic) -> Bool {
  (a.destination == b.destination and identical(a.reality, b.reality))
    or every id: RouterId { routers.has(id) or @dead_ends_at(id).is_empty() }
}

// The troubles are those that are at these routers, with their sources, and those that were.
spec fn Paths.lists(
  self,
  troubles: Troubles,
  before: Paths,
  routers: [RouterId],
  traffic: Traffic,
) -> Bool {
  (every cause: Cause {
    troubles.has(cause) == (routers.has(cause.place()) and (@has(cause) or before.has(cause)))
  })
    and every cause, sources in troubles {
      if @has(cause) {
        @are_sources(sources, cause, traffic.destination, traffic.reality)
      } else {
        sources.is_empty()
      }
    }
}

proof fn paths_show_the_troubles(paths: Paths, traffic: Traffic) {
  require paths.follow(traffic)

  claim every cause: Cause {
    every source: RouterId {
      traffic.runs_into(source, cause)
        == (paths.has(cause)
          and paths.is_source(source, cause, traffic.destination, traffic.reality))
    }
  }

  prove every from: RouterId {
    every to: RouterId {
      walks.points(traffic.hops(), from, to) == walks.points(paths.hops, from, to)
    }
  }

  walks.same_outside(traffic.hops(), paths.hops, [])
  prove every cause: Cause {
    cause is :circle(_) or paths.has(cause) == traffic.has_dead_end(cause)
  }
}

proof fn same_outside(after: Paths, before: Paths, routers: [RouterId]) {
  require after.differ_only_among(before, routers)

  claim every cause: Cause {
    routers.has(cause.place()) or after.has(cause) == before.has(cause)
  }

  claim every from: RouterId {
    every to: RouterId {
      routers.has(to) or walks.leads(after.hops, from, to) == walks.leads(before.hops, from, to)
    }
  }

  walks.same_outside(after.hops, before.hops, routers)
}

proof fn adds_the_past(
  after: Paths,
  before: Paths,
  traffic: Traffic,
  ahead: [RouterId],
  found: Troubles,
  past: [Cause],
  troubles: Troubles,
) {
  require every cause: Cause {
    found.has(cause) == (after.has(cause) and ahead.has(cause.place()))
  }

  require every cause, sources in found {
    after.are_sources(sources, cause, traffic.destination, traffic.reality)
  }

  require every cause in past { before.has(cause) and ahead.has(cause.place()) }
  require every cause: Cause {
    if before.has(cause) and ahead.has(cause.place()) { after.has(cause) or past.has(cause) }
  }

  require every cause: Cause {
    troubles.has(cause) == (found.has(cause) or past.has(cause))
      and (not troubles.has(cause) or troubles[cause] == (found.get(cause) else []))
  }

  claim after.lists(troubles, before, ahead, traffic)
}

proof fn lists_what_differs(
  after: Paths,
  before: Paths,
  traffic: Traffic,
  earlier: Traffic,
  ahead: [RouterId],
  troubles: Troubles,
) {
  require after.follow(traffic)
    and before.follow(earlier)
    and after.differ_only_among(before, ahead)
  require before.keeps_losses_outside(ahead, earlier, traffic)
  require after.lists(troubles, before, ahead, traffic)

  claim traffic.differs_by(earlier, troubles)
  claim every source in ahead { traffic.has_all_of(source, troubles) }

  paths_show_the_troubles(after, traffic)
  paths_show_the_troubles(before, earlier)
  same_outside(after, before, ahead)
  walks.stays_among(after.hops, ahead)
}
