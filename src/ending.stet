// Decides when a run stops, and which routers are stale then. A written `end` is obeyed. With none,
// it stops once every table matches the network as it really is, no router is busy and no cable is
// carrying news, but not before the scenario's earliest end or after its latest.
import ./link_map { RouterId }
import ./network { Delivery, Network }
import ./routes { Table }
import ./scenario { Scenario }
import ./topology { Topology }
import ./walks
import ./watch { Watch }

pub data Ending {
  time: Duration,
  stale: List<RouterId>,  // running routers whose tables or forwarding are wrong, as declared
}

// Whether a router is running, with a table or forwarding that isn't right for the true topology.
spec fn is_wrong(id: RouterId, watch: Watch, network: Network, true_topology: Topology) -> Bool {
  network.routers.get(id) is some(some(router))
    and id < watch.tables.kept.size
    and not is_right(id, Topology.of(router.map), watch.tables.kept[id].table, true_topology)
}

// The table for a router's own topology is also right for the true one, and it forwards by that.
spec fn is_right(
  id: RouterId,
  topology: Topology,
  forwarding: Table,
  true_topology: Topology,
) -> Bool {
  opaque

  any table: Table {
    routes.is_table_for(topology, id, table)
      and routes.is_table_for(true_topology, id, table)
      and every to: RouterId {
        routes.next_hops_to(forwarding, to) == routes.next_hops_to(table, to)
      }
  }
}

// Runs what's left of the scenario.
pub fn finish(scenario: Scenario, edit watch: Watch, edit network: Network) -> Ending {
  proved require watch.is_up_to_date(network)

  spec horizon = max(scenario.earliest_end, scenario.latest_end else scenario.earliest_end)
  claim network.now <= max((old network).now, horizon)
  claim watch.is_up_to_date(network) and not network.has_step_by(result.time)
  claim watch.start_up.is_over() or result.time < (old watch).start_up.limit
  claim walks.is_ascending(result.stale)
  claim every id: RouterId {
    watch.tables.is_current(network, id)
      and result.stale.has(id) == is_wrong(id, watch, network, network.reality().topology())
  }

  // A written end is obeyed, and otherwise only the latest end can leave a table stale, or a
  // router busy.
  claim if scenario.latest_end is some(limit) {
    result.time <= horizon
      and (result.time >= limit
        or (result.stale.is_empty() and every id: RouterId { not watch.is_busy(id) }))
  } else {
    result.time == scenario.earliest_end
  }

  // Nor does a run stop by itself while news that would change a map is on a cable.
  claim if scenario.latest_end is some(limit) and result.time < limit {
    not network.is_carrying_news()
  }

  latest = scenario.latest_end else scenario.earliest_end
  var now = scenario.earliest_end
  loop {
    while watch.advance(edit network, now) {}
    if now < latest and watch.tables.scheduler.next_deadline is some(busy_until) {
      now = min(busy_until, latest)
      continue
    }

    if now < latest and network.find_news() is some(news) {
      now = run_while_news(news, edit watch, edit network, min(news.time, latest))
      continue
    }

    prove now >= latest or every id: RouterId { not watch.is_busy(id) }
    true_topology = network.reality().topology()
    stale = stale_routers(edit watch, network, true_topology)
    if stale.is_empty() or now >= latest { return Ending { time: now, stale } }

    // One stale table is enough to go on, so the others needn't be judged at every step. No faults
    // are left, so it stays stale at least until its router's map changes, or it stops being busy.
    for id in stale {
      while now < latest and is_stale(id, edit watch, network, true_topology) {
        now = run_until_change(id, edit watch, edit network, latest)
      }
    }
  }
}

// Returns the time when a description stops being news to its receiver, as it does if it comes
// sooner by another way, or else `limit`.
fn run_while_news(
  news: Delivery,
  edit watch: Watch,
  edit network: Network,
  limit: Duration,
) -> Duration {
  proved require watch.is_up_to_date(network)

  claim watch.is_up_to_date(network) and watch.start_up.limit == (old watch).start_up.limit
  claim result <= limit and network.now <= max((old network).now, limit)

  while watch.advance(edit network, limit) {
    if not network.is_news(news.receiver, news.advert) { return watch.now }
  }

  limit
}

// Returns the time when a router's map changes or it stops being busy, or else `limit`.
fn run_until_change(
  id: RouterId,
  edit watch: Watch,
  edit network: Network,
  limit: Duration,
) -> Duration {
  proved require watch.is_up_to_date(network)

  claim watch.is_up_to_date(network) and watch.start_up.limit == (old watch).start_up.limit
  claim result <= limit and network.now <= max((old network).now, limit)

  revision = network.routers[id]?.map.revision
  was_busy = watch.is_busy(id)
  while watch.advance(edit network, limit) {
    if network.routers[id]?.map.revision != revision { return watch.now }
    if was_busy and not watch.is_busy(id) { return watch.now }
  }

  limit
}

fn stale_routers(edit watch: Watch, network: Network, true_topology: Topology) -> List<RouterId> {
  proved require watch.is_up_to_date(network)

  claim watch.is_up_to_date(network) and walks.is_ascending(result)
  claim identical(watch.tables.scheduler, (old watch).tables.scheduler)
  claim identical(watch.start_up, (old watch).start_up)
  claim every id: RouterId {
    watch.tables.is_current(network, id)
      and result.has(id) == is_wrong(id, watch, network, true_topology)
  }

  var stale = List<RouterId>()
  for id in 0..network.routers.size {
    invariant watch.is_up_to_date(network) and walks.is_ascending(stale)
    invariant every other: RouterId {
      stale.has(other) == (other < id and is_wrong(other, watch, network, true_topology))
        and (other >= id or watch.tables.is_current(network, other))
    }

    if is_stale(id, edit watch, network, true_topology) { stale.push(id) }
  }

  stale
}

fn is_stale(id: RouterId, edit watch: Watch, network: Network, true_topology: Topology) -> Bool {
  proved require watch.is_up_to_date(network)

  watch.prepare_table(network, id)
  router = network.routers[id] else return false
  forwarding = watch.tables.kept[id].table
  true_table = routes.table_for(true_topology, id)
  spec own = Topology.of(router.map)
  if watch.is_busy(id) {
    table = router.table()
    proof is_right_by_comparing(id, own, table, forwarding, true_topology, true_table)
    return table != true_table or not routes.have_same_hops(forwarding, table)
  }

  proof is_right_by_comparing(id, own, forwarding, forwarding, true_topology, true_table)
  forwarding != true_table
}

proof fn is_right_by_comparing(
  id: RouterId,
  topology: Topology,
  table: Table,
  forwarding: Table,
  true_topology: Topology,
  true_table: Table,
) {
  require routes.is_table_for(topology, id, table)
    and routes.is_table_for(true_topology, id, true_table)

  claim is_right(id, topology, forwarding, true_topology)
      == (table == true_table and every to: RouterId {
        routes.next_hops_to(forwarding, to) == routes.next_hops_to(table, to)
      }) by {
    unfold is_right(id, topology, forwarding, true_topology)
  }

  routes.right_table_is_unique(true_topology, id, true_table, table)
  prove every other: Table {
    if routes.is_table_for(topology, id, other) and routes.is_table_for(true_topology, id, other) {
      other == table and other == true_table
    }
  }
}
