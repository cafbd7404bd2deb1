// When one router calculates and installs its routes, and what it forwards by in the meantime. A
// forwarder only reads its router's map, so it can't affect what the router sends or learns.
import ./link_map { Description, LinkMap, RouterId }
import ./routes { Table }
import ./scenario { SpfTimers }
import ./snapshot { Snapshot }
import ./topology { Topology, have_same_links, is_patch }

// A table follows from its map, and most are replaced during start-up before anyone looks at them.
// So a calculation only keeps what's new on the map, and thousands can be under way at once.
type Calculation {
  install_at: Duration,
  changes: List<Frozen<Description>>,  // since the calculation before
  topology: ProofOnly<Topology>,
}

pub type Forwarder {
  timers: SpfTimers,
  scheduled: Duration? = none,
  last_calculation: Duration? = none,
  gap: Duration,                             // to keep after the latest one that was scheduled
  pub readonly calculated: Snapshot,         // the map's links at the last calculation
  installing: Deque<Calculation> = Deque(),  // oldest first
  pub readonly installed: Topology,          // its links at the last one that has been installed
}
  claim @timers.hold <= @gap <= @timers.max_hold
  claim every at in 0..@installing.size {
    is_patch(@installing[at].changes, @topology_before(at), @installing[at].topology)
  }
  claim have_same_links(@calculated.topology, @topology_before(@installing.size))

// The topology of the calculation before this one among those under way.
spec fn Forwarder.topology_before(self, at: Int) -> Topology {
  if 0 < at <= @installing.size { @installing[at - 1].topology } else { @installed }
}

// No change to this map is left without a calculation.
pub spec fn Forwarder.has_followed(self, map: LinkMap) -> Bool {
  @can_follow(map) and (@scheduled is not none or @calculated.revision == map.revision)
}

// This is the map that it has been following, perhaps at a later revision.
pub spec fn Forwarder.can_follow(self, map: LinkMap) -> Bool { @calculated.precedes(map) }

// A busy router forwards by its last installed calculation. Any other forwards exactly by its
// table, as does one that has no forwarder because it takes no time.
pub spec fn forwards_by(forwarder: Forwarder?, id: RouterId, map: LinkMap, table: Table) -> Bool {
  if forwarder is some(slow) and slow.is_busy() {
    routes.is_forwarding_for(slow.installed, map, id, table)
  } else {
    routes.is_table_for(Topology.of(map), id, table)
  }
}

// For a router that has just started.
pub fn Forwarder.new(timers: SpfTimers) -> Forwarder {
  claim not result.is_busy() and result.installed.descriptions.is_empty()
  claim every map: LinkMap { result.can_follow(map) }

  Forwarder { timers, gap: timers.hold, calculated: Snapshot.empty(), installed: Topology.empty() }
}

pub fn Forwarder.is_busy(self) -> Bool { @scheduled is not none or not @installing.is_empty() }

// When to call `follow` next, if the map doesn't change sooner.
pub fn Forwarder.next_deadline(self) -> Duration? {
  install_at = @installing.first()?.install_at else return @scheduled
  min(install_at, @scheduled else install_at)
}

// Takes the router's map as this moment leaves it, and returns whether routes were installed.
pub fn Forwarder.follow(edit self, map: LinkMap, now: Duration) -> Bool {
  proved require @can_follow(map)

  claim @has_followed(map) and @timers == old @timers

  // A change gets a calculation, and nothing else does. One that's scheduled is never put off.
  claim if old @scheduled is some(time) {
    @latest_calculation() == max(time, now)
  } else if have_same_links(Topology.of(map), (old @calculated).topology) {
    @scheduled is none and @last_calculation == old @last_calculation
  } else {
    @latest_calculation() is some(time) and (old self).is_in_time(time, now)
  }

  // A calculation takes this moment's map, and is due to be installed `install` later.
  claim if @last_calculation != old @last_calculation {
    @last_calculation == now
      and have_same_links(@calculated.topology, Topology.of(map))
      and (@installing.last() is not some(newest) or newest.install_at == now + @timers.install)
  }

  // What's installed is the oldest calculation under way, once its time has come.
  claim if (old @installing).first() is some(oldest) {
    result == (oldest.install_at <= now)
      and (not result or have_same_links(@installed, oldest.topology))
  } else {
    not result or (now + @timers.install <= now and have_same_links(@installed, Topology.of(map)))
  }

  claim result or identical(@installed, old @installed)
  claim result or not (old self).has_followed(map) or @is_busy() == (old self).is_busy()

  if @scheduled is none and @calculated.revision != map.revision {
    // A new revision may have the same links. Catching up then saves looking at it again.
    changes = @calculated.changes_on(map)
    if changes.is_empty() { @calculated.catch_up(changes, map) } else { @schedule(now) }
  }

  if @scheduled is some(time) and time <= now { @calculate(map, now) }
  @install(now)
}

spec fn Forwarder.latest_calculation(self) -> Duration? { @scheduled else @last_calculation }

// A calculation for a change keeps its wait and its hold, and isn't held back beyond max-hold.
spec fn Forwarder.is_in_time(self, time: Duration, changed_at: Duration) -> Bool {
  ready = changed_at + @timers.wait
  last = @last_calculation else return time == ready
  max(ready, last + @timers.hold) <= time <= max(ready, last + @timers.max_hold)
}

fn Forwarder.schedule(edit self, now: Duration) {
  claim @scheduled is some(time) and (old self).is_in_time(time, now)
  claim identical(self, Forwarder { ..old self, scheduled: @scheduled, gap: @gap })

  if @last_calculation is some(last) and now - last < @timers.max_hold * 2 {
    @scheduled = max(now + @timers.wait, last + @gap)
    @gap = min(@gap * 2, @timers.max_hold)
  } else {
    @scheduled = now + @timers.wait
    @gap = @timers.hold
  }
}

fn Forwarder.calculate(edit self, map: LinkMap, now: Duration) {
  proved require @can_follow(map)

  claim have_same_links(@calculated.topology, Topology.of(map)) and @has_followed(map)
  claim @installing.size == old @installing.size + 1
  claim @installing.last() is some(newest)
    and newest.install_at == now + @timers.install
    and identical(newest.topology, Topology.of(map))
  claim every at in 0..old @installing.size { identical(@installing[at], (old @installing)[at]) }

  changes = @calculated.changes_on(map)
  @calculated.catch_up(changes, map)
  @installing.push_back(Calculation {
    install_at: now + @timers.install,
    changes,
    topology: proof_only(Topology.of(map)),
  })

  @scheduled = none
  @last_calculation = now
}

// Calculations are made at different moments, so at most one is due.
fn Forwarder.install(edit self, now: Duration) -> Bool {
  claim result == ((old @installing).first() is some(oldest) and oldest.install_at <= now)
  claim if result {
    have_same_links(@installed, (old @installing)[0].topology)
  } else {
    identical(self, old self)
  }

  if @installing.first() is not some(oldest) or now < oldest.install_at { return false }
  @installed.patch(oldest.changes)
  @installing.pop_front()
  true
}

// What packets follow, while the router has this map.
pub fn Forwarder.table(self, map: LinkMap, id: RouterId) -> Table {
  claim routes.is_forwarding_for(@installed, map, id, result)
  claim if @has_followed(map) and not @is_busy() {
    routes.is_table_for(Topology.of(map), id, result)
  }

  routes.forwarding_for(@installed, map, id)
}
