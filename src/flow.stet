// Keeps where one destination's packets go from each router. When a few routers change course, only
// the loops and dead ends ahead of them can be affected, so only those are worked out again.
part proofs/flow

import ./kept_table { KeptTable }
import ./link_map { RouterId }
import ./reality { Reality }
import ./trouble { Cause, Traffic, Troubles, WayOn }
import ./walks

// Each router's way on, and the same hops turned around.
type Paths {
  hops: List<List<RouterId>>,
  senders: List<List<RouterId>>,
  dead_ends: Map<RouterId, List<Cause>> = Map(),  // of the few routers that have any
}
  claim walks.is_reverse(@hops, @senders)

pub type Flow {
  paths: Paths,
  circles: List<List<RouterId>> = [],
  pub readonly traffic: ProofOnly<Traffic>,  // as of the last update
}
  claim @paths.follow(@traffic)
  claim every members: List<RouterId> { @circles.has(members) == @paths.has(:circle(members)) }

// What may be different since the last update.
pub data Change {
  routers: List<RouterId> = [],  // whose next hops to the destination are
  is_everywhere: Bool = false,   // Anything may be, even the cables.
}

pub spec fn Change.covers(self, before: Traffic, after: Traffic) -> Bool {
  @is_everywhere or trouble.differ_only_at(@routers, before, after)
}

pub data Update {
  troubles: Troubles,            // that may be different, with no sources for those that are over
  former: Map<RouterId, WayOn>,  // of the routers that have changed course
}

// A flow in which no router has a table yet.
pub fn Flow.new(destination: RouterId, count: Size, reality: Reality) -> Flow {
  claim every cause: Cause {
    every source: RouterId { not result.traffic.runs_into(source, cause) }
  }

  nowhere = List.filled(count, List<RouterId>())
  flow = Flow {
    paths: Paths { hops: nowhere, senders: nowhere },
    traffic: proof_only(Traffic { destination, tables: [], reality }),
  }

  proof paths_show_the_troubles(flow.paths, flow.traffic)
  flow
}

// For each router, the next hops that a packet from it really gets to.
pub fn Flow.hops(self) -> [List<RouterId>] { @paths.hops }

// The troubles that it returns include all that the `watched` sources run into.
pub fn Flow.update(
  edit self,
  change: Change,
  watched: [RouterId],
  destination: RouterId,
  tables: [KeptTable],
  reality: Reality,
) -> Update {
  spec traffic = Traffic { destination, tables, reality }
  proved require change.covers(@traffic, traffic) and @size() == tables.size

  claim identical(@traffic, traffic) and @size() == tables.size
  claim traffic.differs_by(old @traffic, result.troubles)
  claim every source in watched { traffic.has_all_of(source, result.troubles) }

  spec before = @paths
  var starts = copy watched
  former = if change.is_everywhere {
    // Whether a dead end is a loss also depends on who has a working path.
    starts.append(@paths.dead_ends.keys())
    @paths.reroute(List.filled_by(tables.size, id => RouterId(id)), destination, tables, reality)
  } else {
    @paths.reroute(change.routers, destination, tables, reality)
  }

  // What was ahead of a router on its former course is still ahead of its former next hops.
  ahead = walks.ahead_of(@paths.hops, starts + routers_in(former))
  prove @paths.follow(traffic) and @paths.differ_only_among(before, ahead)
  prove before.keeps_losses_outside(ahead, @traffic, traffic)
  prove before.has_dead_ends_in_place()
  proof same_outside(@paths, before, ahead)

  var troubles = @paths.troubles_among(ahead, destination, reality)
  spec found = troubles
  past_circles = renew_circles(edit @circles, ahead, troubles)
  prove every cause: Cause {
    past_circles.has(cause)
      == (cause is :circle(_) and before.has(cause) and ahead.has(cause.place()))
  } by {
    if cause is :circle(members) { prove (old @circles).has(members) == before.has(cause) }
  }

  past = past_circles + dead_ends_in(former, proof_only(before))
  add_as_over(edit troubles, past)
  proof adds_the_past(@paths, before, traffic, ahead, found, past, troubles)
  proof lists_what_differs(@paths, before, traffic, @traffic, ahead, troubles)
  @traffic = proof_only(traffic)
  Update { troubles, former }
}

// Looks up these routers' ways on again, and returns the former ways of those that have changed.
fn Paths.reroute(
  edit self,
  routers: [RouterId],
  destination: RouterId,
  tables: [KeptTable],
  reality: Reality,
) -> Map<RouterId, WayOn> {
  spec traffic = Traffic { destination, tables, reality }
  claim @has_rerouted(old self, routers, traffic, result)

  var former = Map<RouterId, WayOn>()
  for at, from in routers {
    invariant @has_rerouted(old self, routers[..at], traffic, former)

    way = trouble.way_on(from, destination, tables, reality)
    if way.hops == @hops[from] and way.dead_ends == @dead_ends_at(from) { continue }
    was = @replace(from, way)
    if not former.has(from) { former[from] = was }
  }

  former
}

fn Paths.dead_ends_at(self, id: RouterId) -> [Cause] {
  if @dead_ends.get(id) is some(causes) { causes } else { [] }
}

fn Paths.replace(edit self, from: RouterId, take way: WayOn) -> WayOn {
  claim @hops.size == old @hops.size and from < @hops.size
  claim (old self).has_way(from, result) and @has_way(from, old way)
  claim every id: RouterId { id == from or @agree_at(old self, id) }

  WayOn { hops, dead_ends } = take way
  for at, to in @hops[from] {
    invariant every a: RouterId {
      every b: RouterId {
        walks.points(@senders, b, a)
          == (walks.points(@hops, a, b) and not (a == from and @hops[from][..at].has(b)))
      }
    }

    remove_from(edit @senders[to], from)
  }

  for at, to in hops {
    invariant every a: RouterId {
      every b: RouterId {
        walks.points(@senders, b, a)
          == if a == from { hops[..at].has(b) } else { walks.points(@hops, a, b) }
      }
    }

    @senders[to].push(from)
  }

  had = if dead_ends.is_empty() {
    @dead_ends.swap_remove(from)
  } else {
    @dead_ends.put(from, dead_ends)
  }

  WayOn { hops: replace(edit @hops[from], hops), dead_ends: had else [] }
}

// Finding one among a hub's many senders is much quicker than moving the rest up.
fn remove_from(edit ids: List<RouterId>, id: RouterId) {
  claim every other: RouterId { ids.has(other) == (other != id and (old ids).has(other)) }

  while ids.find(id) is some(at) { _ = ids.swap_remove(at) }
}

// The loops and dead ends at some routers that no packet leaves.
fn Paths.troubles_among(
  self,
  routers: [RouterId],
  destination: RouterId,
  reality: Reality,
) -> Troubles {
  proved require walks.is_closed(@hops, routers) and @has_dead_ends_in_place()

  claim every cause: Cause {
    result.has(cause) == (@has(cause) and routers.has(cause.place()))
  }

  claim every cause, sources in result { @are_sources(sources, cause, destination, reality) }

  proof walks.leads_back(@hops, @senders)
  var troubles = Map<Cause, List<RouterId>>()
  circles = walks.circles(@hops, @senders, routers)
  for members, sources in circles {
    invariant every cause: Cause {
      troubles.has(cause) == (cause is :circle(each) and circles.has(each) and not _rest.has(each))
    }

    invariant every cause, each in troubles { @are_sources(each, cause, destination, reality) }

    troubles[Cause.circle(members)] = sources
  }

  for at, place in routers {
    invariant every cause: Cause {
      troubles.has(cause) == @is_listed_by(cause, routers, routers[..at])
    }

    invariant every cause, each in troubles { @are_sources(each, cause, destination, reality) }

    causes = @dead_ends.get(place) else continue

    // No map could have delivered a packet that had no working path.
    sources = walks.reached(@senders, place).filter(source => reality.has_path(source, destination))
    for index, dead_end in causes {
      invariant every cause: Cause {
        troubles.has(cause)
          == (@is_listed_by(cause, routers, routers[..at]) or causes[..index].has(cause))
      }

      invariant every cause, each in troubles { @are_sources(each, cause, destination, reality) }

      troubles[dead_end] = sources
    }
  }

  troubles
}

// Replaces the circles among these routers by those in `troubles`, and returns the former ones.
fn renew_circles(
  edit circles: List<List<RouterId>>,
  routers: [RouterId],
  troubles: Troubles,
) -> List<Cause> {
  claim every members: List<RouterId> {
    circles.has(members)
      == (troubles.has(Cause.circle(members))
        or ((old circles).has(members) and not routers.has(Cause.circle(members).place())))
  }

  claim every cause: Cause {
    result.has(cause)
      == (cause is :circle(members) and (old circles).has(members) and routers.has(cause.place()))
  }

  past = circles.filter(members => routers.has(members[0])).map(members => Cause.circle(members))
  circles.retain(members => not routers.has(members[0]))
  spec kept = circles
  for cause, _ in troubles {
    invariant every members: List<RouterId> {
      circles.has(members)
        == (kept.has(members)
          or (troubles.has(Cause.circle(members)) and not _rest.has(Cause.circle(members))))
    }

    if cause is :circle(members) { circles.push(members) }
  }

  past
}

// The routers that have changed course, and their former next hops.
fn routers_in(former: Map<RouterId, WayOn>) -> List<RouterId> {
  claim every from, way in former {
    result.has(from) and every to in way.hops { result.has(to) }
  }

  var routers = List<RouterId>()
  for from, way in former {
    routers.push(from)
    routers.extend(way.hops)
  }

  routers
}

fn dead_ends_in(former: Map<RouterId, WayOn>, paths: ProofOnly<Paths>) -> List<Cause> {
  proved require paths.has_dead_ends_in_place()
    and every from, way in former { paths.has_way(from, way) }

  claim every cause: Cause {
    result.has(cause)
      == (cause is not :circle(_) and paths.has(cause) and former.has(cause.place()))
  }

  var causes = List<Cause>()
  for _, way in former {
    invariant every cause: Cause {
      causes.has(cause)
        == (cause is not :circle(_)
          and paths.has(cause)
          and former.has(cause.place())
          and not _rest.has(cause.place()))
    }

    causes.extend(way.dead_ends)
  }

  causes
}

fn add_as_over(edit troubles: Troubles, causes: [Cause]) {
  claim every cause: Cause {
    troubles.get(cause)
      == ((old troubles).get(cause)
        else (if causes.has(cause) { some(List<RouterId>()) } else { none }))
  }

  for cause in causes {
    if not troubles.has(cause) { troubles[cause] = [] }
  }
}
