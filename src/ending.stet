// Decides when a run stops, by judging the routers' tables against the network as it really is.
import ./link_map { LinkMap, RouterId }
import ./network { Network }
import ./routes
import ./scenario { Scenario }
import ./watch { Watch }

pub data Ending {
  time: Duration,
  stale: List<RouterId>,  // running routers whose tables don't match the network, as declared
}

// Runs what's left of the scenario.
pub fn finish(scenario: Scenario, edit watch: Watch, edit network: Network) -> Ending {
  latest = scenario.latest_end else scenario.end
  var now = scenario.end
  loop {
    while watch.advance(edit network, now) {}
    true_map = network.reality().map()
    stale = stale_routers(edit watch, network, true_map)
    if stale.is_empty() or now >= latest { return Ending { time: now, stale } }

    // One stale table is enough to go on, so the others needn't be judged at every step. No faults
    // are left, so it stays stale at least until its router's map changes.
    for id in stale {
      while now < latest and is_stale(id, edit watch, network, true_map) {
        now = run_until_map_changes(id, edit watch, edit network, latest)
      }
    }
  }
}

// Returns the time of the change, or `limit` if there's none by then.
fn run_until_map_changes(
  id: RouterId,
  edit watch: Watch,
  edit network: Network,
  limit: Duration,
) -> Duration {
  revision = network.routers[id]?.map.revision
  while watch.advance(edit network, limit) {
    if network.routers[id]?.map.revision != revision { return network.now }
  }

  limit
}

fn stale_routers(edit watch: Watch, network: Network, true_map: LinkMap) -> List<RouterId> {
  var stale = List<RouterId>()
  for id in 0..network.routers.size {
    if is_stale(id, edit watch, network, true_map) { stale.push(id) }
  }

  stale
}

fn is_stale(id: RouterId, edit watch: Watch, network: Network, true_map: LinkMap) -> Bool {
  watch.prepare_table(network, id)
  watch.table_of(network, id) is some(table) and table != routes.table_for(true_map, id)
}
