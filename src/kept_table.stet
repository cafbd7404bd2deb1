// The table that one router forwards by, kept from one moment to the next.
import ./forwarder { Forwarder, forwards_by }
import ./link_map { LinkMap, RouterId }
import ./routes { Table }
import ./snapshot { Snapshot }

pub data KeptTable { table: Table = Map(), basis: Basis = :unknown }

// What a table was worked out from.
pub type Basis =
  | unknown             // The router has since started, or installed other routes.
  | snapshot(Snapshot)  // The links on the map of a router that takes no time.
  | revision(Int)       // A forwarder's installed routes, and this revision of the router's map.

fn KeptTable.revision(self) -> Int? {
  match @basis {
    :unknown => none
    :snapshot(snapshot) => snapshot.revision
    :revision(revision) => revision
  }
}

// This is what the router forwards by now.
pub spec fn KeptTable.is_current(self, id: RouterId, map: LinkMap, forwarder: Forwarder?) -> Bool {
  @revision() == map.revision and forwards_by(forwarder, id, map, @table)
}

// The table may be behind the map, but its basis isn't misleading about that.
pub spec fn KeptTable.can_update(self, id: RouterId, map: LinkMap, forwarder: Forwarder?) -> Bool {
  (@revision() is not some(revision) or revision < map.revision or @is_current(id, map, forwarder))
    and (@basis is not :snapshot(snapshot)
      or (snapshot.precedes(map) and routes.is_table_for(snapshot.topology, id, @table)))
}

// Brings the table up to date, and returns the destinations whose next hops may have changed.
// `forwarder` is none if the router takes no time.
pub fn KeptTable.update(
  edit self,
  id: RouterId,
  map: LinkMap,
  forwarder: read Forwarder?,
) -> List<RouterId> {
  proved require @can_update(id, map, forwarder)
  proved require forwarder is not some(slow) or slow.has_followed(map)

  claim @is_current(id, map, forwarder) and @can_update(id, map, forwarder)
  claim if (old self).is_current(id, map, forwarder) { identical(self, old self) }
  claim routes.differ_only_toward(result, @table, old @table)

  if @revision() == map.revision { return [] }

  // A forwarder's table leaves out next hops, so it's not one that `routes.update` can go on from.
  if forwarder is some(slow) {
    @basis = :revision(map.revision)
    return routes.replace_table(edit @table, slow.table(map, id))
  }

  // Going on from the last table is much quicker while a map gains links one at a time.
  if edit @basis is :snapshot(snapshot) {
    return routes.update(edit @table, edit snapshot, map, id)
  }

  // A router that has just started has nothing to go on from.
  snapshot = Snapshot.of(map)
  table = routes.table_for(snapshot.topology, id)
  @basis = :snapshot(snapshot)
  routes.replace_table(edit @table, table)
}
