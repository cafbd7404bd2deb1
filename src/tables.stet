// Keeps the table that each router forwards by, and says whose next hops have changed.
part proofs/tables

import ./flow { Change }
import ./kept_table { KeptTable }
import ./link_map { RouterId }
import ./network { Network, Step, is_step }
import ./routes
import ./scenario { SpfTimers }
import ./scheduler { Scheduler }

pub type Tables {
  pub readonly scheduler: Scheduler,
  pub readonly kept: List<KeptTable>,  // by router, and out of date while it's down
}

// No step of the network has been missed, so any table can be brought up to date.
pub spec fn Tables.have_followed(self, network: Network) -> Bool {
  @kept.size == network.routers.size
    and @scheduler.has_followed(network)
    and every id in 0..@kept.size { @can_update(network, id) }
}

// If the router is running, its table is the one that it forwards by now.
pub spec fn Tables.is_current(self, network: Network, id: RouterId) -> Bool {
  if network.routers.get(id) is some(some(router)) {
    id < @kept.size and @kept[id].is_current(id, router.map, @scheduler.forwarder_of(id))
  } else {
    true
  }
}

pub fn Tables.new(spf: Map<RouterId, SpfTimers>, network: Network) -> Tables {
  claim result.have_followed(network)

  Tables { scheduler: Scheduler.new(spf, network), kept: network.routers.map(_ => KeptTable {}) }
}

// Call this after each of the network's steps, and at the scheduler's deadlines. It works out no
// table. Returns the routers whose installed routes are new.
pub fn Tables.follow(
  edit self,
  network: Network,
  before: ProofOnly<Network>,
  step: Step,
  now: Duration,
) -> List<RouterId> {
  proved require @have_followed(before) and is_step(network, before, step)

  claim @have_followed(network) and are_rerouted(Map(), @kept, old @kept)
  claim every id in 0..@kept.size {
    step.had_fault
      or step.involved.has(id)
      or result.has(id)
      or not (old self).is_current(before, id)
      or @is_current(network, id)
  }

  installed = @scheduler.follow(network, before, step, now)

  // A restarted router's revisions begin again, so its old one says nothing about its new map.
  forget(edit @kept, step.restarted)
  forget(edit @kept, installed)
  proof kept_tables_are_right(self, old self, network, before, step, installed)
  installed
}

fn forget(edit kept: List<KeptTable>, ids: [RouterId]) {
  claim kept.size == old kept.size and every id, each in kept {
    identical(
      each,
      if ids.has(id) { KeptTable { table: (old kept)[id].table } } else { (old kept)[id] },
    )
  }

  for id in ids { kept[id].basis = :unknown }
}

// Returns, for each destination, those of these routers whose next hops may have changed.
pub fn Tables.update_each(edit self, network: Network, ids: [RouterId]) -> Map<RouterId, Change> {
  proved require @have_followed(network)

  claim @have_followed(network) and identical(@scheduler, old @scheduler)
  claim every id in 0..@kept.size {
    if ids.has(id) or (old self).is_current(network, id) { @is_current(network, id) }
  }

  claim are_rerouted(result, @kept, old @kept)

  var rerouted = Map<RouterId, Change>()
  for at, id in ids {
    invariant every other in 0..@kept.size {
      if ids[..at].has(other) or (old self).is_current(network, other) {
        @is_current(network, other)
      }
    }

    note_rerouted(edit rerouted, id, @update(network, id))
  }

  rerouted
}

fn note_rerouted(edit changes: Map<RouterId, Change>, id: RouterId, destinations: [RouterId]) {
  claim every to: RouterId {
    every other: RouterId {
      is_rerouted(changes, other, to)
        == (is_rerouted(old changes, other, to) or (other == id and destinations.has(to)))
    }
  }

  for to in destinations { changes.get_or_insert(to, Change {}).routers.push(id) }
}

// Returns the destinations whose next hops may have changed.
pub fn Tables.update(edit self, network: Network, id: RouterId) -> List<RouterId> {
  proved require @have_followed(network)

  claim @have_followed(network) and identical(@scheduler, old @scheduler)
  claim @is_current(network, id)
  claim every other in 0..@kept.size {
    if other != id or (old self).is_current(network, id) {
      identical(@kept[other], (old @kept)[other])
    }
  }

  claim routes.differ_only_toward(result, @kept[id].table, (old @kept)[id].table)

  router = network.routers[id] else return []
  @kept[id].update(id, router.map, @scheduler.forwarder(id))
}
