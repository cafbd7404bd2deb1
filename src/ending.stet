// Judges the routers' last tables against the network as it really is.
import ./link_map { LinkMap, RouterId }
import ./network { Network }
import ./routes
import ./watch { Watch }

// The running routers whose tables don't match the network, in the order declared.
pub fn stale_routers(edit watch: Watch, network: Network) -> List<RouterId> {
  true_map = network.reality().map()
  var stale = List<RouterId>()
  for id in 0..network.routers.size {
    if is_stale(id, edit watch, network, true_map) { stale.push(id) }
  }

  stale
}

fn is_stale(id: RouterId, edit watch: Watch, network: Network, true_map: LinkMap) -> Bool {
  watch.prepare_table(network, id)
  watch.table_of(network, id) is some(table) and table != routes.table_for(true_map, id)
}
