// Keeps a forwarder for each running router that has `spf` timers. The network knows nothing of
// them, so the routers do the same with any timers or none.
import ./forwarder { Forwarder }
import ./link_map { RouterId }
import ./network { Network, Step }
import ./router { Router }
import ./routes { Table }
import ./scenario { SpfTimers }

pub type Forwarding {
  timers: Map<RouterId, SpfTimers>,
  forwarders: List<Forwarder?>,  // none if the router is down, or takes no time
  // The next calculation or install, which is none only if no router is busy.
  pub readonly next_deadline: Duration? = none,
}

// Each forwarder is made at its router's first moment.
pub fn Forwarding.new(take timers: Map<RouterId, SpfTimers>, router_count: Size) -> Forwarding {
  Forwarding { timers, forwarders: List.filled_by(router_count, _ => none) }
}

pub fn Forwarding.is_busy(self, id: RouterId) -> Bool {
  @forwarders.get(id) is some(some(forwarder)) and forwarder.is_busy()
}

pub fn Forwarding.is_any_busy(self) -> Bool { @next_deadline is not none }

// What this router's packets follow.
pub fn Forwarding.table(self, router: Router) -> Table {
  forwarder = @forwarders[router.id] else return router.table()
  forwarder.table(router.map, router.id)
}

// Call this after each of the network's steps, and at `next_deadline`. Returns the routers that
// have installed routes.
pub fn Forwarding.follow(edit self, network: Network, step: Step, now: Duration) -> List<RouterId> {
  if @timers.is_empty() { return [] }
  for id in step.restarted { @forwarders[id] = none }

  // The next deadline can only get later if it has come, or its router has stopped.
  if step.had_fault or (@next_deadline is some(time) and time <= now) {
    @next_deadline = none
    @follow_each(network, List.filled_by(@forwarders.size, id => RouterId(id)), now)
  } else {
    @follow_each(network, step.involved, now)
  }
}

fn Forwarding.follow_each(
  edit self,
  network: Network,
  ids: [RouterId],
  now: Duration,
) -> List<RouterId> {
  var installed = List<RouterId>()
  for id in ids {
    if @follow_router(network, id, now) { installed.push(id) }
  }

  installed
}

fn Forwarding.follow_router(edit self, network: Network, id: RouterId, now: Duration) -> Bool {
  router = network.routers[id] else {
    @forwarders[id] = none
    return false
  }

  if @forwarders[id] is none {
    @forwarders[id] = @timers.get(id).map(spf => Forwarder.new(spf))
  }

  edit forwarder = @forwarders[id] else return false
  has_installed = forwarder.follow(router.map, now)
  if forwarder.next_deadline() is some(time) {
    @next_deadline = min(time, @next_deadline else time)
  }

  has_installed
}
