// Why a router forwards as it did, if it has installed nothing and its map's links are the same.
part of scheduler

spec fn Scheduler.can_follow_router(self, network: Network, id: RouterId) -> Bool {
  @forwarders.get(id) is not some(some(forwarder))
    or network.routers.get(id) is not some(some(router))
    or forwarder.can_follow(router.map)
}

// If a router is running, it has the same routes installed. Unless its map is a new one, it's also
// as busy as it was.
pub spec fn has_kept_routes(
  after: Scheduler,
  before: Scheduler,
  network: Network,
  id: RouterId,
) -> Bool {
  router = (network.routers.get(id) else none) else return true
  if before.forwarders.get(id) is some(some(earlier)) {
    after.forwarders.get(id) is some(some(later))
      and identical(later.installed, earlier.installed)
      and (not earlier.has_followed(router.map)
        or (later.has_followed(router.map) and later.is_busy() == earlier.is_busy()))
  } else {
    after.forwarders.get(id) is not some(some(_))
  }
}

pub proof fn kept_routes_forward_alike(
  after: Scheduler,
  before: Scheduler,
  network: Network,
  was: Network,
  id: RouterId,
  table: Table,
) {
  require before.has_followed(was) and has_kept_routes(after, before, network, id)

  claim if network.routers.get(id) is some(some(later))
      and was.routers.get(id) is some(some(earlier))
      and later.map.revision == earlier.map.revision
      and link_map.is_revision_of(later.map, earlier.map)
      and forwards_by(before.forwarder_of(id), id, earlier.map, table) {
    forwards_by(after.forwarder_of(id), id, later.map, table)
  } by {
    if network.routers.get(id) is some(some(later)) and was.routers.get(id) is some(some(earlier)) {
      if before.forwarders.get(id) is some(some(forwarder)) {
        snapshot.precedes_each_revision(forwarder.calculated, earlier.map, later.map)
      }

      if before.forwarders.get(id) is some(some(forwarder)) and forwarder.is_busy() {
        routes.same_links_same_forwarding(forwarder.installed, earlier.map, later.map, id, table)
      } else {
        routes.same_links_same_table(Topology.of(earlier.map), Topology.of(later.map), id, table)
      }
    }
  }
}
