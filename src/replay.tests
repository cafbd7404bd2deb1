// A slow, plain model of `spf`, written from its rules. It keeps every calculation with its whole
// table, and works out the rest from that history at each moment.
import ./link_map { Cost, RouterId }
import ./network { Network }
import ./router { Router }
import ./routes { Route, Table }
import ./scenario { Scenario, SpfTimers }

// `ordinal` is 1 for one that counts as the first. It has no table until its time.
data Calculation { time: Duration, ordinal: Int, table: Table? = none }

// What a router has done since it started.
data History {
  links: Map<(RouterId, RouterId), Cost> = Map(),  // on its map, as the last moment left it
  calculations: List<Calculation> = [],
}

pub type Replay {
  scenario: Scenario,
  pub readonly network: Network,
  pub readonly now: Duration = -1us,
  histories: List<History>,
}

pub fn Replay.new(scenario: Scenario, seed: Int) -> Replay {
  histories = scenario.names.map(_ => History {})
  Replay { scenario, network: Network.new(scenario, seed), histories }
}

// Goes on to the next moment at which anything happens, or to `until` if that's sooner.
pub fn Replay.advance(edit self, until: Duration) {
  var next = until
  for id, history in @histories {
    for calculation in history.calculations {
      for time in [calculation.time, calculation.time + @timers(id).install] {
        if time > @now { next = min(next, time) }
      }
    }
  }

  @now = if @network.step(next) is none { next } else { @network.now }
  for id in 0..@histories.size {
    has_restarted =
      @scenario.timeline.any(event => event.time == @now and event.fault == :restart(id))
    if has_restarted or @network.routers[id] is none { @histories[id] = History {} }
    if @network.routers[id] is some(router) { @histories[id].note(router, @timers(id), @now) }
  }
}

fn Replay.timers(self, id: RouterId) -> SpfTimers { @scenario.spf.get(id) else SpfTimers {} }

fn History.note(edit self, router: Router, timers: SpfTimers, now: Duration) {
  var links = Map<(RouterId, RouterId), Cost>()
  for from, entry in router.map.held {
    for to, cost in entry.description.links { links[(from, to)] = cost }
  }

  if links != @links and @calculations.all(calculation => calculation.time < now) {
    @calculations.push(@next_calculation(timers, now))
  }

  @links = links
  for edit calculation in @calculations {
    if calculation.time == now { calculation.table = router.table() }
  }
}

fn History.next_calculation(self, timers: SpfTimers, now: Duration) -> Calculation {
  first = Calculation { time: now + timers.wait, ordinal: 1 }
  last = @calculations.last() else return first
  if now >= last.time + timers.max_hold * 2 { return first }

  var gap = timers.hold
  for _ in 1..last.ordinal {
    if gap < timers.max_hold { gap += gap }
  }

  Calculation {
    time: max(first.time, last.time + min(gap, timers.max_hold)),
    ordinal: last.ordinal + 1,
  }
}

pub fn Replay.is_any_busy(self) -> Bool {
  for id, history in @histories {
    if history.calculations.any(past => past.time + @timers(id).install > @now) { return true }
  }

  false
}

// The routes that a router's packets follow. Each has at least one next hop.
pub fn Replay.forwarding(self, id: RouterId) -> Table {
  history = @histories[id]
  installed = history.calculations.last_where(past => past.time + @timers(id).install <= @now)
  var forwarding = Map<RouterId, Route>()
  for to, route in installed?.table else Map() {
    next_hops =
      route.next_hops.filter(hop => history.links.has((id, hop)) and history.links.has((hop, id)))
    if not next_hops.is_empty() { forwarding[to] = Route { cost: route.cost, next_hops } }
  }

  forwarding
}
