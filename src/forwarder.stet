// When one router calculates and installs its routes, and what it forwards by in the meantime. A
// forwarder only reads its router's map, so it can't affect what the router sends or learns.
import ./link_map { Description, LinkMap, RouterId }
import ./routes { Table }
import ./scenario { SpfTimers }

// A table follows from its map, and most are replaced during start-up before anyone looks at them.
// So a calculation only keeps what's new on the map, which also lets thousands be under way at
// once.
type Calculation {
  install_at: Duration,
  changes: List<Frozen<Description>>,  // since the calculation before
  map: ProofOnly<LinkMap>,
}

pub type Forwarder {
  timers: SpfTimers,
  revision: Int? = none,  // of the router's map, when it was last followed
  scheduled: Duration? = none,
  last_calculation: Duration? = none,
  gap: Duration = 0s,                        // to keep after the latest one that was scheduled
  calculated: LinkMap,                       // the map's links at the last calculation
  installing: Deque<Calculation> = Deque(),  // oldest first
  pub readonly installed: LinkMap,           // its links at the last one that has been installed
}

// For a router that has just started.
pub fn Forwarder.new(timers: SpfTimers) -> Forwarder {
  Forwarder { timers, calculated: LinkMap.new(), installed: LinkMap.new() }
}

pub fn Forwarder.is_busy(self) -> Bool { @scheduled is not none or not @installing.is_empty() }

// When to call `follow` next, if the map doesn't change sooner.
pub fn Forwarder.next_deadline(self) -> Duration? {
  install_at = @installing.first()?.install_at else return @scheduled
  min(install_at, @scheduled else install_at)
}

// Takes the router's map as this moment leaves it, and returns whether routes were installed.
pub fn Forwarder.follow(edit self, map: LinkMap, now: Duration) -> Bool {
  has_news = replace(edit @revision, map.revision) != map.revision
  if @is_calculation_due(now) or (@scheduled is none and has_news) {
    // With nothing scheduled, the map had the last calculation's links until this moment.
    changes = map.changes_since(@calculated)
    if @scheduled is none and not changes.is_empty() { @schedule(now) }
    if @is_calculation_due(now) { @calculate(changes, proof_only(map), now) }
  }

  @install(now)
}

fn Forwarder.schedule(edit self, now: Duration) {
  if @last_calculation is some(last) and now - last < @timers.max_hold * 2 {
    @scheduled = max(now + @timers.wait, last + @gap)
    @gap = min(@gap * 2, @timers.max_hold)
  } else {
    @scheduled = now + @timers.wait
    @gap = @timers.hold
  }
}

fn Forwarder.is_calculation_due(self, now: Duration) -> Bool {
  @scheduled is some(time) and time <= now
}

fn Forwarder.calculate(
  edit self,
  take changes: List<Frozen<Description>>,
  map: ProofOnly<LinkMap>,
  now: Duration,
) {
  @calculated.patch(changes)
  @installing.push_back(Calculation { install_at: now + @timers.install, changes, map })

  @scheduled = none
  @last_calculation = now
}

// Calculations are made at different moments, so at most one is due.
fn Forwarder.install(edit self, now: Duration) -> Bool {
  if @installing.first() is not some(oldest) or now < oldest.install_at { return false }
  @installed.patch(oldest.changes)
  @installing.pop_front()
  true
}

// What packets follow, while the router has this map.
pub fn Forwarder.table(self, map: LinkMap, id: RouterId) -> Table {
  routes.forwarding_for(@installed, map, id)
}
