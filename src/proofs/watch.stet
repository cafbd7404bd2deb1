// Why the watch may keep a table, and leave a destination unreviewed.
part of watch

// Each table that would be kept, because its map's revision is unchanged, is still right.
spec fn Watch.can_trust_revisions(self, network: Network) -> Bool {
  @tables.size == network.routers.size
    and @scheduler.has_followed(network)
    and @has_bases(network)
    and every id in 0..@tables.size {
      if network.routers[id] is some(router) and @revisions[id] == router.map.revision {
        @has_table(network, id)
      } else {
        true
      }
    }
}

// Each router's map has marked whatever has changed since its table was worked out.
spec fn Watch.has_bases(self, network: Network) -> Bool {
  every id in 0..@tables.size {
    if network.routers.get(id) is some(some(router))
        and @revisions[id] is not none
        and @bases[id] is some(basis) {
      basis.precedes(router.map)
    } else {
      true
    }
  }
}

// A table that was worked out during start-up is for the router's map, or for an earlier revision.
spec fn Watch.has_past_table(self, network: Network, id: RouterId) -> Bool {
  if network.routers.get(id) is some(some(router)) and @revisions.get(id) is some(some(revision)) {
    revision < router.map.revision or @has_table(network, id)
  } else {
    true
  }
}

spec fn has_forgotten(ids: [RouterId], after: Watch, before: Watch) -> Bool {
  after.revisions.size == before.revisions.size and every id, revision in after.revisions {
    revision == if ids.has(id) { none } else { before.revisions[id] }
  }
}

spec fn is_rerouted(changes: Map<RouterId, Change>, id: RouterId, to: RouterId) -> Bool {
  changes.has(to) and changes[to].routers.has(id)
}

spec fn are_rerouted(changes: Map<RouterId, Change>, a: [Table], b: [Table]) -> Bool {
  a.size == b.size and every id in 0..a.size {
    every to: RouterId {
      is_rerouted(changes, id, to)
        or routes.next_hops_to(a[id], to) == routes.next_hops_to(b[id], to)
    }
  }
}

proof fn kept_tables_are_right(
  watch: Watch,
  was: Watch,
  after: Network,
  before: Network,
  step: Step,
  installed: [RouterId],
) {
  require was.is_up_to_date(before) and is_step(after, before, step)
  require identical(watch.bases, was.bases)
  require identical(watch.tables, was.tables) and watch.scheduler.has_followed(after)
  require every id in 0..watch.tables.size {
    if step.restarted.has(id) or installed.has(id) {
      watch.revisions[id] is none
    } else {
      watch.revisions[id] == was.revisions[id]
        and scheduler.has_kept_routes(watch.scheduler, was.scheduler, after, id)
    }
  }

  claim every id in 0..watch.tables.size { watch.has_past_table(after, id) } by {
    if not step.restarted.has(id) and not installed.has(id) {
      scheduler.kept_routes_forward_alike(
        watch.scheduler,
        was.scheduler,
        after,
        before,
        id,
        watch.tables[id],
      )
    }
  }

  claim watch.has_bases(after)
  claim watch.can_trust_revisions(after)
}
