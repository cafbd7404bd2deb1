// Decides when a run stops, by judging the routers' tables against the network as it really is.
import ./link_map { LinkMap, RouterId }
import ./network { Network }
import ./routes { Table }
import ./scenario { Scenario }
import ./walks
import ./watch { Watch }

pub data Ending {
  time: Duration,
  stale: List<RouterId>,  // running routers whose tables or forwarding are wrong, as declared
}

// Whether a router is running, and either its table isn't the right one for the true map, or it
// forwards by other next hops.
spec fn is_wrong(id: RouterId, watch: Watch, network: Network, true_map: LinkMap) -> Bool {
  network.routers.get(id) is some(some(router))
    and id < watch.tables.size
    and not any table: Table {
      routes.is_table_for(router.map, id, table)
        and routes.is_table_for(true_map, id, table)
        and every to: RouterId {
          routes.next_hops_to(table, to) == routes.next_hops_to(watch.tables[id], to)
        }
    }
}

// Runs what's left of the scenario.
pub fn finish(scenario: Scenario, edit watch: Watch, edit network: Network) -> Ending {
  proved require watch.is_up_to_date(network)

  spec horizon = max(scenario.end, scenario.latest_end else scenario.end)
  claim network.now <= max((old network).now, horizon)
  claim watch.is_up_to_date(network) and not network.has_step_by(result.time)
  claim watch.start_up is not :unfinished or result.time < (old watch).start_up_limit
  claim walks.is_ascending(result.stale)
  claim every id: RouterId {
    watch.has_table(network, id)
      and result.stale.has(id) == is_wrong(id, watch, network, network.reality().map())
  }

  // A written end is obeyed, and otherwise only the latest end can leave a table stale, or a
  // router busy.
  claim if scenario.latest_end is some(limit) {
    result.time <= horizon
      and (result.time >= limit
        or (result.stale.is_empty() and every id: RouterId { not watch.forwarding.is_busy(id) }))
  } else {
    result.time == scenario.end
  }

  latest = scenario.latest_end else scenario.end
  var now = scenario.end
  loop {
    while watch.advance(edit network, now) {}
    if now < latest and watch.forwarding.next_deadline is some(busy_until) {
      now = min(busy_until, latest)
      continue
    }

    true_map = network.reality().map()
    stale = stale_routers(edit watch, network, true_map)
    if stale.is_empty() or now >= latest { return Ending { time: now, stale } }

    // One stale table is enough to go on, so the others needn't be judged at every step. No faults
    // are left, so it stays stale at least until its router's map changes, or it stops being busy.
    for id in stale {
      while now < latest and is_stale(id, edit watch, network, true_map) {
        now = run_until_change(id, edit watch, edit network, latest)
      }
    }
  }
}

// Returns the time when a router's map changes or it stops being busy, or else `limit`.
fn run_until_change(
  id: RouterId,
  edit watch: Watch,
  edit network: Network,
  limit: Duration,
) -> Duration {
  proved require watch.is_up_to_date(network)

  claim watch.is_up_to_date(network) and watch.start_up_limit == (old watch).start_up_limit
  claim result <= limit and network.now <= max((old network).now, limit)

  revision = network.routers[id]?.map.revision
  was_busy = watch.forwarding.is_busy(id)
  while watch.advance(edit network, limit) {
    if network.routers[id]?.map.revision != revision { return watch.now }
    if was_busy and not watch.forwarding.is_busy(id) { return watch.now }
  }

  limit
}

fn stale_routers(edit watch: Watch, network: Network, true_map: LinkMap) -> List<RouterId> {
  proved require watch.is_up_to_date(network)

  claim watch.is_up_to_date(network) and walks.is_ascending(result)
  claim watch.start_up == (old watch).start_up
    and watch.start_up_limit == (old watch).start_up_limit
  claim every id: RouterId {
    watch.has_table(network, id) and result.has(id) == is_wrong(id, watch, network, true_map)
  }

  var stale = List<RouterId>()
  for id in 0..network.routers.size {
    invariant watch.is_up_to_date(network) and walks.is_ascending(stale)
    invariant every other: RouterId {
      stale.has(other) == (other < id and is_wrong(other, watch, network, true_map))
        and (other >= id or watch.has_table(network, other))
    }

    if is_stale(id, edit watch, network, true_map) { stale.push(id) }
  }

  stale
}

fn is_stale(id: RouterId, edit watch: Watch, network: Network, true_map: LinkMap) -> Bool {
  proved require watch.is_up_to_date(network)

  watch.prepare_table(network, id)
  forwarding = watch.table_of(network, id) else return false
  true_table = routes.table_for(true_map, id)
  proof routes.right_table_is_unique(true_map, id, true_table, forwarding)
  if watch.forwarding.is_busy(id) and network.routers[id] is some(busy) {
    return not routes.have_same_hops(forwarding, true_table) or busy.table() != true_table
  }

  forwarding != true_table
}
