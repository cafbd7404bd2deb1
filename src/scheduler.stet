// Wakes each router's forwarder when its map changes, or a calculation or an install comes due.
// Only a running router with `spf` times has one. The network knows nothing of them, so the routers
// do the same with any times or none.
part proofs/scheduler

import ./forwarder { Forwarder, forwards_by }
import ./link_map { RouterId }
import ./network { Network, Step, is_step }
import ./routes { Table }
import ./scenario { SpfTimers }
import ./snapshot
import ./topology { Topology }

pub type Scheduler {
  timers: Map<RouterId, SpfTimers>,
  forwarders: List<Forwarder?>,  // none if the router is down, or takes no time
  // The next calculation or install, which is none only if no router is busy.
  pub readonly next_deadline: Duration? = none,
}
  claim every id, forwarder in @forwarders { forwarder is none or @timers.has(id) }

// No change to a map is left without a calculation, and no router's deadline is before the next
// one.
pub spec fn Scheduler.has_followed(self, network: Network) -> Bool {
  @forwarders.size == network.routers.size
    and every id in 0..@forwarders.size { @has_followed_router(network, id) and @is_on_time(id) }
}

spec fn Scheduler.has_followed_router(self, network: Network, id: RouterId) -> Bool {
  @forwarders.get(id) is not some(some(forwarder))
    or (network.routers.get(id) is some(some(router)) and forwarder.has_followed(router.map))
}

spec fn Scheduler.is_on_time(self, id: RouterId) -> Bool {
  @forwarders.get(id) is not some(some(forwarder))
    or forwarder.next_deadline() is not some(due)
    or (@next_deadline is some(next) and next <= due)
}

pub spec fn Scheduler.forwarder_of(self, id: RouterId) -> Forwarder? {
  @forwarders.get(id) else none
}

// Each forwarder is made at its router's first moment.
pub fn Scheduler.new(take timers: Map<RouterId, SpfTimers>, network: Network) -> Scheduler {
  claim result.has_followed(network)

  Scheduler { timers, forwarders: network.routers.map(_ => none) }
}

pub fn Scheduler.is_busy(self, id: RouterId) -> Bool {
  @forwarders.get(id) is some(some(forwarder)) and forwarder.is_busy()
}

// None if the router is down, or takes no time.
pub fn Scheduler.forwarder(self, id: RouterId) -> read Forwarder? { @forwarders[id] }

pub fn Scheduler.is_any_busy(self) -> Bool { @next_deadline is not none }

// Call this after each of the network's steps, and at `next_deadline`. Returns the routers whose
// installed routes are new.
pub fn Scheduler.follow(
  edit self,
  network: Network,
  before: ProofOnly<Network>,
  step: Step,
  now: Duration,
) -> List<RouterId> {
  proved require @has_followed(before) and is_step(network, before, step)

  claim @has_followed(network)
  claim every id in 0..@forwarders.size {
    result.has(id) or step.restarted.has(id) or has_kept_routes(self, old self, network, id)
  }

  if @timers.is_empty() { return [] }
  for at, id in step.restarted {
    invariant @forwarders.size == old @forwarders.size and every other, forwarder in @forwarders {
      if step.restarted[..at].has(other) {
        forwarder is none
      } else {
        identical(forwarder, (old @forwarders)[other])
      }
    }

    @forwarders[id] = none
  }

  prove every id in 0..@forwarders.size { @can_follow_router(network, id) } by {
    if @forwarders[id] is some(forwarder)
        and before.routers[id] is some(earlier)
        and network.routers[id] is some(later) {
      snapshot.precedes_each_revision(forwarder.calculated, earlier.map, later.map)
    }
  }

  // The next deadline can only get later if it has come, or its router has stopped.
  if step.had_fault or (@next_deadline is some(time) and time <= now) {
    @next_deadline = none
    @follow_each(network, List.filled_by(@forwarders.size, id => RouterId(id)), now)
  } else {
    @follow_each(network, step.involved, now)
  }
}

fn Scheduler.follow_each(
  edit self,
  network: Network,
  ids: [RouterId],
  now: Duration,
) -> List<RouterId> {
  proved require @forwarders.size == network.routers.size
  proved require every id in 0..@forwarders.size {
    @can_follow_router(network, id)
      and (ids.has(id) or (@has_followed_router(network, id) and @is_on_time(id)))
  }

  claim @has_followed(network)
  claim every id in 0..@forwarders.size {
    result.has(id) or has_kept_routes(self, old self, network, id)
  }

  var installed = List<RouterId>()
  for at, id in ids {
    invariant every other in 0..@forwarders.size {
      @can_follow_router(network, other)
        and (ids[at..].has(other) or (@has_followed_router(network, other) and @is_on_time(other)))
    }

    if @follow_router(network, id, now) { installed.push(id) }
  }

  installed
}

fn Scheduler.follow_router(edit self, network: Network, id: RouterId, now: Duration) -> Bool {
  proved require @can_follow_router(network, id)

  claim @has_followed_router(network, id) and @is_on_time(id)
  claim result or has_kept_routes(self, old self, network, id)
  claim old @next_deadline is not some(was) or (@next_deadline is some(next) and next <= was)
  claim @forwarders.size == old @forwarders.size and every other in 0..@forwarders.size {
    other == id or identical(@forwarders[other], (old @forwarders)[other])
  }

  router = network.routers[id] else {
    @forwarders[id] = none
    return false
  }

  is_new = @forwarders[id] is none
  if is_new {
    @forwarders[id] = @timers.get(id).map(spf => Forwarder.new(spf))
  }

  edit forwarder = @forwarders[id] else return false
  has_installed = forwarder.follow(router.map, now)
  if forwarder.next_deadline() is some(time) {
    @next_deadline = min(time, @next_deadline else time)
  }

  is_new or has_installed
}
