// Why a table can be kept from one moment to the next.
part of tables

spec fn Tables.can_update(self, network: Network, id: RouterId) -> Bool {
  network.routers.get(id) is not some(some(router))
    or (id < @kept.size and @kept[id].can_update(id, router.map, @scheduler.forwarder_of(id)))
}

spec fn is_rerouted(changes: Map<RouterId, Change>, id: RouterId, to: RouterId) -> Bool {
  changes.has(to) and changes[to].routers.has(id)
}

pub spec fn are_rerouted(changes: Map<RouterId, Change>, a: [KeptTable], b: [KeptTable]) -> Bool {
  a.size == b.size and every id in 0..a.size {
    every to: RouterId {
      is_rerouted(changes, id, to)
        or routes.next_hops_to(a[id].table, to) == routes.next_hops_to(b[id].table, to)
    }
  }
}

proof fn kept_tables_are_right(
  tables: Tables,
  was: Tables,
  after: Network,
  before: Network,
  step: Step,
  installed: [RouterId],
) {
  require was.have_followed(before) and is_step(after, before, step)
  require tables.kept.size == was.kept.size and tables.scheduler.has_followed(after)
  require every id in 0..tables.kept.size {
    if step.restarted.has(id) or installed.has(id) {
      tables.kept[id].basis is :unknown
    } else {
      identical(tables.kept[id], was.kept[id])
        and scheduler.has_kept_routes(tables.scheduler, was.scheduler, after, id)
    }
  }

  claim every id in 0..tables.kept.size { tables.can_update(after, id) } by {
    if not step.restarted.has(id) and not installed.has(id) {
      scheduler.kept_routes_forward_alike(
        tables.scheduler,
        was.scheduler,
        after,
        before,
        id,
        tables.kept[id].table,
      )
    }
  }
}
