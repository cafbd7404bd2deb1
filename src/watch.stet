// Follows the routers' forwarding through a run, and notes when each trouble begins and ends.
part proofs/watch

import ./flow { Change, Flow }
import ./scheduler { Scheduler }
import ./link_map { RouterId }
import ./network { Network, Step, is_step }
import ./outage { Outage }
import ./period { Period, Sources, are_open, carries_on, has_ended, note_periods, periods_carry_on }
import ./protocol { Interval }
import ./reality { Reality }
import ./routes { Table }
import ./scenario { Pair, SpfTimers }
import ./snapshot { Snapshot }
import ./start_up { StartUp }
import ./ties
import ./trouble { Cause, Traffic }

pub type Watch {
  pub readonly now: Duration = 0s,
  pub readonly start_up: StartUp,
  reality: Reality,
  pub readonly scheduler: Scheduler,
  pub readonly tables: List<Table>,  // what each router forwards by
  revisions: List<Int?>,             // of the map that each table is for, or none after an install
  bases: List<Snapshot?>,            // that map's links, if the router takes no time
  open: List<Map<Cause, Period>>,    // by destination
  closed: List<Period> = [],
  shared_sources: Set<Sources> = Set(),
  flows: List<Flow>,                     // by destination
  outages: List<Map<RouterId, Outage>>,  // of the tracked pairs, by destination and then source
}
  claim @open.size == @tables.size and @revisions.size == @tables.size
  claim @outages.size == @tables.size and @bases.size == @tables.size
  claim every id, basis in @bases {
    basis is not some(snapshot) or routes.is_table_for(snapshot.topology, id, @tables[id])
  }
  claim every destination, by_cause in @open { are_open(by_cause, destination) }
  // The open periods are the troubles of each flow's last update.
  claim @flows.size == @tables.size and every to, flow in @flows {
    flow.size() == @tables.size and carries_on(@open[to], @open[to], flow.traffic, 0s)
  }

spec fn Watch.traffic_to(self, destination: RouterId) -> Traffic {
  Traffic { destination, tables: @tables, reality: @reality }
}

// The closed periods are those that were, and those that are no longer open, which end now.
spec fn closes_the_rest(after: Watch, before: Watch, now: Duration) -> Bool {
  every period: Period {
    after.closed.has(period)
      == (before.closed.has(period)
        or (period.end == now
          and before.open_like(period) == Period { ..period, end: none }
          and after.open_like(period) is none))
  }
}

spec fn Watch.open_like(self, period: Period) -> Period? {
  (try @open.get(period.destination)).get(period.cause)
}

// Once start-up is over, each running router's table is the right one for it to forward by now, and
// the open periods are those tables' troubles in the network as it is now. Until then, the
// network is short of start-up's limit.
pub spec fn Watch.is_up_to_date(self, network: Network) -> Bool {
  @tables.size == network.routers.size
    and network.is_as_in(@reality)
    and @scheduler.has_followed(network)
    and @has_bases(network)
    and if not @start_up.is_over() {
      network.now < @start_up.limit
        and @closed.is_empty()
        and every id in 0..@tables.size { @open[id].is_empty() and @has_past_table(network, id) }
        and every by_source in @outages {
          every _, each in by_source { each == Outage.new() }
        }
    } else {
      every id in 0..@tables.size { @has_table(network, id) and @is_reviewed(id) }
    }
}

pub spec fn Watch.has_table(self, network: Network, id: RouterId) -> Bool {
  if network.routers.get(id) is some(some(router)) {
    id < @tables.size
      and @revisions[id] == router.map.revision
      and @scheduler.forwards_by(id, router.map, @tables[id])
  } else {
    true
  }
}

// Another review would change nothing.
spec fn Watch.is_reviewed(self, destination: RouterId) -> Bool {
  destination < @open.size
    and @has_flow(destination)
    and carries_on(@open[destination], @open[destination], @traffic_to(destination), 0s)
    and outage.counts_on(@outages[destination], @outages[destination], @traffic_to(destination), 0s)
}

// The periods and the outages have been taken on to this moment, for every destination.
spec fn has_moved_on(after: Watch, before: Watch, now: Duration) -> Bool {
  after.open.size == before.open.size
    and closes_the_rest(after, before, now)
    and every to in 0..after.open.size {
      carries_on(after.open[to], before.open[to], after.traffic_to(to), now)
        and outage.counts_on(after.outages[to], before.outages[to], after.traffic_to(to), now)
    }
}

pub fn Watch.new(
  network: Network,
  start_up_limit: Interval,
  spf: Map<RouterId, SpfTimers>,
  tracked: Set<Pair>,
) -> Watch {
  proved require network.now == 0s

  claim result.is_up_to_date(network) and result.start_up.limit == start_up_limit

  count = network.routers.size
  reality = network.reality()
  var outages = List.filled_by(count, _ => Map<RouterId, Outage>())
  for pair in tracked { outages[pair.destination][pair.source] = Outage.new() }
  Watch {
    start_up: StartUp.new(start_up_limit),
    reality,
    scheduler: Scheduler.new(spf, network),
    tables: List.filled_by(count, _ => Map()),
    revisions: List.filled_by(count, _ => none),
    bases: List.filled_by(count, _ => none),
    open: List.filled_by(count, _ => Map()),
    flows: List.filled_by(count, to => Flow.new(to, count, reality)),
    outages,
  }
}

// Goes on to the next moment, and returns false if there's none by `limit`. That's the network's
// next step, unless the watch has a deadline first, which the network takes no part in.
pub fn Watch.advance(edit self, edit network: Network, limit: Duration) -> Bool {
  proved require @is_up_to_date(network)

  claim @is_up_to_date(network)
  claim result == ((old self).has_deadline_by(limit) or (old network).has_step_by(limit))
  claim not (old @start_up).is_over() or identical(@start_up, old @start_up)
  claim @start_up.limit == (old @start_up).limit
  claim network.now <= max((old network).now, limit)
  claim if result { @now <= limit }

  // No calculation or install is passed over.
  claim if result and (old @scheduler).next_deadline is some(due) { @now <= due }

  // The network only moves at its own steps.
  claim if (old network).has_step_by(@now) and result {
    network.now == @now
  } else {
    identical(network, old network)
  }

  claim if not result {
    identical(self, old self) and identical(network, old network)
  }

  // Matching maps don't end start-up while a router is busy.
  claim if not (old @start_up).is_over() and @start_up.outcome is :settled(_) {
    every id: RouterId { not @scheduler.is_busy(id) }
  }

  // Start-up ends at the moment that it says, which is never after its limit.
  claim if not (old @start_up).is_over() {
    match @start_up.outcome {
      :unfinished => result or limit < @start_up.limit
      :settled(time) | :interrupted(time) => time == @now and time <= @start_up.limit
      :timed_out(time) => time == @start_up.limit and time == @now
    }
  }

  claim if result and @start_up.is_over() { has_moved_on(self, old self, @now) }

  spec before = network
  var step = @move_on(edit network, limit) else return false
  if step.had_fault { @note_faults(network, step) }
  installed = @scheduler.follow(network, proof_only(before), step, @now)
  @forget_tables(installed)
  proof kept_tables_are_right(self, old self, network, before, step, installed)
  step.involved.append(installed)

  if not @start_up.is_over() {
    @start_up.check(network, @reality, step, @scheduler.is_any_busy(), @now)
    if @start_up.is_over() { @review_all(network, @now) }
  } else if step.had_fault {
    @review_all(network, @now)
  } else {
    @review_changes(network, step.involved)
  }

  true
}

// Sets the time to the next moment's, and returns what the network did then.
fn Watch.move_on(edit self, edit network: Network, limit: Duration) -> Step? {
  deadline = @next_deadline()
  if network.step(min(limit, deadline else limit)) is some(step) {
    @now = network.now
    return step
  }

  time = try deadline
  if time > limit { return none }
  @now = time
  Step { involved: [], had_fault: false, restarted: [] }
}

// The next calculation or install, or start-up's limit if that's sooner.
fn Watch.next_deadline(self) -> Duration? {
  if @start_up.is_over() { return @scheduler.next_deadline }
  min(@start_up.limit, @scheduler.next_deadline else @start_up.limit)
}

spec fn Watch.has_deadline_by(self, limit: Duration) -> Bool {
  (not @start_up.is_over() and @start_up.limit <= limit)
    or (@scheduler.next_deadline is some(time) and time <= limit)
}

// A restarted router's revisions begin again, so its old one says nothing about its new map.
fn Watch.note_faults(edit self, network: Network, step: Step) {
  claim network.is_as_in(@reality) and has_forgotten(step.restarted, self, old self)
  claim identical(self, Watch { ..old self, reality: @reality, revisions: @revisions })

  @reality = network.reality()
  @forget_tables(step.restarted)
}

fn Watch.forget_tables(edit self, ids: [RouterId]) {
  claim has_forgotten(ids, self, old self)
  claim identical(self, Watch { ..old self, revisions: @revisions })

  for id in ids { @revisions[id] = none }
}

// Call this before `table_of`. During start-up, a table is only worked out when it's wanted.
pub fn Watch.prepare_table(edit self, network: Network, id: RouterId) {
  proved require @is_up_to_date(network)

  claim @is_up_to_date(network) and @has_table(network, id)
  claim identical(self, Watch { ..old self, tables: @tables, revisions: @revisions, bases: @bases })
  claim every other: RouterId {
    if other != id or (old self).has_table(network, id) {
      identical(@tables.get(other), (old @tables).get(other))
        and @has_table(network, other) == (old self).has_table(network, other)
    }
  }

  if not @start_up.is_over() { _ = @update_table(network, id) }
}

// What a router forwards by, or none if it's down. Unless it's busy, that's its own table.
pub fn Watch.table_of(self, network: Network, id: RouterId) -> read Table? {
  proved require @has_table(network, id)

  if network.routers[id] is none { none } else { @tables[id] }
}

// For how long a tracked pair's packets could loop or vanish, if the run ends at `end`.
pub fn Watch.total_outage(self, pair: Pair, end: Duration) -> Duration {
  claim result.micros() == @outages[pair.destination][pair.source].micros_at(end)

  @outages[pair.destination][pair.source].total_at(end)
}

// All the periods so far, in no particular order.
pub fn Watch.into_periods(take self) -> List<Period> {
  claim every period: Period {
    result.has(period) == ((old @closed).has(period) or (old self).open_like(period) == period)
  }

  var periods = take @closed
  for to, by_cause in @open {
    var open = by_cause.values()
    ties.order_open(edit open, @flows[to].hops())
    periods.append(open)
  }

  periods
}

fn Watch.review_all(edit self, network: Network, now: Duration) {
  proved require @can_trust_revisions(network)

  claim has_moved_on(self, old self, now)
  claim @tables.size == old @tables.size
    and every id in 0..@tables.size { @has_table(network, id) and @has_flow(id) }
  claim identical(@reality, old @reality)
    and identical(@start_up, old @start_up)
    and @has_bases(network)

  ids = List.filled_by(@tables.size, id => RouterId(id))
  _ = @update_tables(network, ids)
  @review_each(Map.of(ids, to => (to, Change { is_everywhere: true })), now)
}

// Only the involved routers' tables can have changed, and only some of their routes.
fn Watch.review_changes(edit self, network: Network, involved: [RouterId]) {
  proved require @can_trust_revisions(network)
  proved require every id in 0..@tables.size {
    @is_reviewed(id) and (involved.has(id) or @has_table(network, id))
  }

  claim has_moved_on(self, old self, @now)
  claim @tables.size == old @tables.size
    and every id in 0..@tables.size { @has_table(network, id) and @has_flow(id) }
  claim identical(@reality, old @reality)
    and identical(@start_up, old @start_up)
    and @has_bases(network)

  rerouted = @update_tables(network, involved)
  prove every to in 0..@tables.size {
    if not rerouted.has(to) { @is_reviewed(to) }
  } by {
    trouble.same_hops_same_troubles((old self).traffic_to(to), @traffic_to(to))
  }

  @review_each(rerouted, @now)
}

// Returns, for each destination, those of these routers whose next hops may have changed.
fn Watch.update_tables(edit self, network: Network, ids: [RouterId]) -> Map<RouterId, Change> {
  proved require @can_trust_revisions(network)

  claim identical(self, Watch { ..old self, tables: @tables, revisions: @revisions, bases: @bases })
  claim every id in 0..@tables.size {
    if ids.has(id) or (old self).has_table(network, id) { @has_table(network, id) }
  }

  claim are_rerouted(result, @tables, old @tables) and @has_bases(network)

  var rerouted = Map<RouterId, Change>()
  for at, id in ids {
    invariant every other in 0..@tables.size {
      if ids[..at].has(other) or (old self).has_table(network, other) { @has_table(network, other) }
    }

    note_rerouted(edit rerouted, id, @update_table(network, id))
  }

  rerouted
}

fn note_rerouted(edit changes: Map<RouterId, Change>, id: RouterId, destinations: [RouterId]) {
  claim every to: RouterId {
    every other: RouterId {
      is_rerouted(changes, other, to)
        == (is_rerouted(old changes, other, to) or (other == id and destinations.has(to)))
    }
  }

  for to in destinations { changes.get_or_insert(to, Change {}).routers.push(id) }
}

fn Watch.update_table(edit self, network: Network, id: RouterId) -> List<RouterId> {
  proved require @can_trust_revisions(network)

  claim identical(self, Watch { ..old self, tables: @tables, revisions: @revisions, bases: @bases })
  claim @has_table(network, id) and @has_bases(network)
  claim if (old self).has_table(network, id) { identical(self, old self) }
  claim every other in 0..@tables.size {
    other == id
      or (identical(@tables[other], (old @tables)[other])
        and @revisions[other] == (old @revisions)[other])
  }

  claim routes.differ_only_toward(result, @tables[id], (old @tables)[id])

  router = network.routers[id] else return []
  last_revision = replace(edit @revisions[id], router.map.revision)
  if last_revision == router.map.revision { return [] }

  if not @scheduler.takes_no_time(id) {
    @bases[id] = none
    return routes.replace_table(edit @tables[id], @scheduler.table(network, id))
  }

  if last_revision is not none and edit @bases[id] is some(basis) {
    return routes.update(edit @tables[id], edit basis, router.map, id)
  }

  snapshot = Snapshot.of(router.map)
  table = routes.table_for(snapshot.topology, id)
  @bases[id] = snapshot
  routes.replace_table(edit @tables[id], table)
}

fn Watch.review_each(edit self, changes: Map<RouterId, Change>, now: Duration) {
  proved require every to in 0..@open.size {
    if changes.has(to) {
      changes[to].covers(@flows[to].traffic, @traffic_to(to))
    } else {
      @is_reviewed(to)
    }
  }

  claim has_moved_on(self, old self, now) and every to in 0..@open.size { @has_flow(to) }
  claim has_only_reviewed(self, old self)

  for destination, change in changes {
    invariant has_only_reviewed(self, old self)
    invariant closes_the_rest(self, old self, now)
    invariant every to in 0..@open.size {
      if changes.has(to) and not _rest.has(to) {
        carries_on(@open[to], (old @open)[to], @traffic_to(to), now)
          and outage.counts_on(@outages[to], (old @outages)[to], @traffic_to(to), now)
          and @has_flow(to)
      } else {
        is_left_alone(to, self, old self)
      }
    }

    @review(destination, change, now)
  }
}

fn Watch.review(edit self, destination: RouterId, change: Change, now: Duration) {
  proved require destination >= @flows.size
    or change.covers(@flows[destination].traffic, @traffic_to(destination))

  claim carries_on(@open[destination], (old @open)[destination], @traffic_to(destination), now)
  claim outage.counts_on(
    @outages[destination],
    (old @outages)[destination],
    @traffic_to(destination),
    now,
  )
  claim closes_the_rest(self, old self, now) and @has_flow(destination)
  claim has_only_reviewed(self, old self)
  claim every other in 0..@open.size {
    other == destination or is_left_alone(other, self, old self)
  }

  spec traffic = @traffic_to(destination)
  edit flow = @flows[destination]
  spec before = flow.traffic
  update = flow.update(change, @outages[destination].keys(), destination, @tables, @reality)
  outage.note_troubles(edit @outages[destination], update.troubles, proof_only(traffic), now)

  edit open = @open[destination]
  spec were_open = open
  var ended = note_periods(edit open, update.troubles, destination, now)
  proof periods_carry_on(open, were_open, update.troubles, traffic, before, now)
  ties.order_ended(edit ended, open, flow.hops(), update.former, now)
  prove every period: Period { ended.has(period) == has_ended(period, open, were_open) }
  close(edit @closed, edit @shared_sources, ended, now)
}

fn close(edit closed: List<Period>, edit shared: Set<Sources>, ended: [Period], now: Duration) {
  proved require every period in ended { period.end is none }

  claim every period: Period {
    closed.has(period)
      == ((old closed).has(period)
        or (period.end == now and ended.has(Period { ..period, end: none })))
  }

  for period in ended {
    closed.push(Period { ..period, end: now, sources: share(edit shared, period.sources) })
  }
}

// Returns an equal list that's already in use, if there is one.
fn share(edit shared: Set<Sources>, sources: Sources) -> Sources {
  claim result == sources

  if shared.position(sources) is some(at) { return shared.key_at(at) }
  shared.add(sources)
  sources
}
