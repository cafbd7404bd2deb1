// Judges the routers' last tables against the network as it really is.
import ./link_map { LinkMap, RouterId }
import ./network { Network }
import ./routes
import ./watch { Watch }

// The running routers whose tables don't match the network, in the order declared.
pub fn stale_routers(watch: Watch, network: Network) -> List<RouterId> {
  true_map = network.reality().map()
  List
    .filled_by(network.routers.size, id => RouterId(id))
    .filter(id => is_stale(id, watch, network, true_map))
}

fn is_stale(id: RouterId, watch: Watch, network: Network, true_map: LinkMap) -> Bool {
  network.routers[id] is some(router) and watch.table_of(router) != routes.table_for(true_map, id)
}
