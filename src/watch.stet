// Follows the routers' forwarding through a run, and notes when each trouble begins and ends.
part proofs/watch

import ./flow { Change }
import ./ledger { Ledger }
import ./link_map { RouterId }
import ./network { Network, Step, is_step }
import ./period { Period }
import ./protocol { Interval }
import ./reality { Reality }
import ./routes { Table }
import ./scenario { Pair, SpfTimers }
import ./scheduler { Scheduler }
import ./snapshot { Snapshot }
import ./start_up { StartUp }

pub type Watch {
  pub readonly now: Duration = 0s,
  pub readonly start_up: StartUp,
  reality: Reality,
  pub readonly scheduler: Scheduler,
  pub readonly tables: List<Table>,  // what each router forwards by
  revisions: List<Int?>,             // of the map that each table is for, or none after an install
  bases: List<Snapshot?>,            // that map's links, if the router takes no time
  pub readonly ledger: Ledger,
}
  claim @revisions.size == @tables.size and @bases.size == @tables.size
  claim @ledger.destinations.size == @tables.size
  claim every id, basis in @bases {
    basis is not some(snapshot) or routes.is_table_for(snapshot.topology, id, @tables[id])
  }

// Once start-up is over, each running router's table is the right one for it to forward by now, and
// the open periods are those tables' troubles in the network as it is now. Until then, the
// network is short of start-up's limit.
pub spec fn Watch.is_up_to_date(self, network: Network) -> Bool {
  @tables.size == network.routers.size
    and network.is_as_in(@reality)
    and @scheduler.has_followed(network)
    and @has_bases(network)
    and if not @start_up.is_over() {
      network.now < @start_up.limit
        and @ledger.is_blank()
        and every id in 0..@tables.size { @has_past_table(network, id) }
    } else {
      @ledger.is_reviewed(@tables, @reality)
        and every id in 0..@tables.size { @has_table(network, id) }
    }
}

pub spec fn Watch.has_table(self, network: Network, id: RouterId) -> Bool {
  if network.routers.get(id) is some(some(router)) {
    id < @tables.size
      and @revisions[id] == router.map.revision
      and @scheduler.forwards_by(id, router.map, @tables[id])
  } else {
    true
  }
}

pub fn Watch.new(
  network: Network,
  start_up_limit: Interval,
  spf: Map<RouterId, SpfTimers>,
  tracked: Set<Pair>,
) -> Watch {
  proved require network.now == 0s

  claim result.is_up_to_date(network) and result.start_up.limit == start_up_limit

  count = network.routers.size
  reality = network.reality()
  Watch {
    start_up: StartUp.new(start_up_limit),
    reality,
    scheduler: Scheduler.new(spf, network),
    tables: List.filled_by(count, _ => Map()),
    revisions: List.filled_by(count, _ => none),
    bases: List.filled_by(count, _ => none),
    ledger: Ledger.new(count, reality, tracked),
  }
}

// Goes on to the next moment, and returns false if there's none by `limit`. That's the network's
// next step, unless the watch has a deadline first, which the network takes no part in.
pub fn Watch.advance(edit self, edit network: Network, limit: Duration) -> Bool {
  proved require @is_up_to_date(network)

  claim @is_up_to_date(network)
  claim result == ((old self).has_deadline_by(limit) or (old network).has_step_by(limit))
  claim not (old @start_up).is_over() or identical(@start_up, old @start_up)
  claim @start_up.limit == (old @start_up).limit
  claim network.now <= max((old network).now, limit)
  claim if result { @now <= limit }

  // No calculation or install is passed over.
  claim if result and (old @scheduler).next_deadline is some(due) { @now <= due }

  // The network only moves at its own steps.
  claim if (old network).has_step_by(@now) and result {
    network.now == @now
  } else {
    identical(network, old network)
  }

  claim if not result {
    identical(self, old self) and identical(network, old network)
  }

  // Matching maps don't end start-up while a router is busy.
  claim if not (old @start_up).is_over() and @start_up.outcome is :settled(_) {
    every id: RouterId { not @scheduler.is_busy(id) }
  }

  // Start-up ends at the moment that it says, which is never after its limit.
  claim if not (old @start_up).is_over() {
    match @start_up.outcome {
      :unfinished => result or limit < @start_up.limit
      :settled(time) | :interrupted(time) => time == @now and time <= @start_up.limit
      :timed_out(time) => time == @start_up.limit and time == @now
    }
  }

  claim if result and @start_up.is_over() {
    @ledger.has_moved_on(old @ledger, @tables, @reality, @now)
  }

  spec before = network
  var step = @move_on(edit network, limit) else return false
  if step.had_fault { @note_faults(network, step) }
  installed = @scheduler.follow(network, proof_only(before), step, @now)
  @forget_tables(installed)
  proof kept_tables_are_right(self, old self, network, before, step, installed)
  step.involved.append(installed)

  if not @start_up.is_over() {
    @start_up.check(network, @reality, step, @scheduler.is_any_busy(), @now)
    if @start_up.is_over() { @review_all(network, @now) }
  } else if step.had_fault {
    @review_all(network, @now)
  } else {
    @review_changes(network, step.involved)
  }

  true
}

// Sets the time to the next moment's, and returns what the network did then.
fn Watch.move_on(edit self, edit network: Network, limit: Duration) -> Step? {
  deadline = @next_deadline()
  if network.step(min(limit, deadline else limit)) is some(step) {
    @now = network.now
    return step
  }

  time = try deadline
  if time > limit { return none }
  @now = time
  Step { involved: [], had_fault: false, restarted: [] }
}

// The next calculation or install, or start-up's limit if that's sooner.
fn Watch.next_deadline(self) -> Duration? {
  if @start_up.is_over() { return @scheduler.next_deadline }
  min(@start_up.limit, @scheduler.next_deadline else @start_up.limit)
}

spec fn Watch.has_deadline_by(self, limit: Duration) -> Bool {
  (not @start_up.is_over() and @start_up.limit <= limit)
    or (@scheduler.next_deadline is some(time) and time <= limit)
}

// A restarted router's revisions begin again, so its old one says nothing about its new map.
fn Watch.note_faults(edit self, network: Network, step: Step) {
  claim network.is_as_in(@reality) and has_forgotten(step.restarted, self, old self)
  claim identical(self, Watch { ..old self, reality: @reality, revisions: @revisions })

  @reality = network.reality()
  @forget_tables(step.restarted)
}

fn Watch.forget_tables(edit self, ids: [RouterId]) {
  claim has_forgotten(ids, self, old self)
  claim identical(self, Watch { ..old self, revisions: @revisions })

  for id in ids { @revisions[id] = none }
}

// Call this before `table_of`. During start-up, a table is only worked out when it's wanted.
pub fn Watch.prepare_table(edit self, network: Network, id: RouterId) {
  proved require @is_up_to_date(network)

  claim @is_up_to_date(network) and @has_table(network, id)
  claim identical(self, Watch { ..old self, tables: @tables, revisions: @revisions, bases: @bases })
  claim every other: RouterId {
    if other != id or (old self).has_table(network, id) {
      identical(@tables.get(other), (old @tables).get(other))
        and @has_table(network, other) == (old self).has_table(network, other)
    }
  }

  if not @start_up.is_over() { _ = @update_table(network, id) }
}

// What a router forwards by, or none if it's down. Unless it's busy, that's its own table.
pub fn Watch.table_of(self, network: Network, id: RouterId) -> read Table? {
  proved require @has_table(network, id)

  if network.routers[id] is none { none } else { @tables[id] }
}

// All the periods so far.
pub fn Watch.into_periods(take self) -> List<Period> { (take @ledger).into_periods() }

fn Watch.review_all(edit self, network: Network, now: Duration) {
  proved require @can_trust_revisions(network)

  _ = @update_tables(network, List.filled_by(@tables.size, id => RouterId(id)))
  @ledger.review_all(@tables, @reality, now)
}

// Only the involved routers' tables can have changed, and only some of their routes.
fn Watch.review_changes(edit self, network: Network, involved: [RouterId]) {
  proved require @can_trust_revisions(network)

  rerouted = @update_tables(network, involved)
  @ledger.review(rerouted, @tables, @reality, @now)
}

// Returns, for each destination, those of these routers whose next hops may have changed.
fn Watch.update_tables(edit self, network: Network, ids: [RouterId]) -> Map<RouterId, Change> {
  proved require @can_trust_revisions(network)

  claim identical(self, Watch { ..old self, tables: @tables, revisions: @revisions, bases: @bases })
  claim every id in 0..@tables.size {
    if ids.has(id) or (old self).has_table(network, id) { @has_table(network, id) }
  }

  claim are_rerouted(result, @tables, old @tables) and @has_bases(network)

  var rerouted = Map<RouterId, Change>()
  for at, id in ids {
    invariant every other in 0..@tables.size {
      if ids[..at].has(other) or (old self).has_table(network, other) { @has_table(network, other) }
    }

    note_rerouted(edit rerouted, id, @update_table(network, id))
  }

  rerouted
}

fn note_rerouted(edit changes: Map<RouterId, Change>, id: RouterId, destinations: [RouterId]) {
  claim every to: RouterId {
    every other: RouterId {
      is_rerouted(changes, other, to)
        == (is_rerouted(old changes, other, to) or (other == id and destinations.has(to)))
    }
  }

  for to in destinations { changes.get_or_insert(to, Change {}).routers.push(id) }
}

fn Watch.update_table(edit self, network: Network, id: RouterId) -> List<RouterId> {
  proved require @can_trust_revisions(network)

  claim identical(self, Watch { ..old self, tables: @tables, revisions: @revisions, bases: @bases })
  claim @has_table(network, id) and @has_bases(network)
  claim if (old self).has_table(network, id) { identical(self, old self) }
  claim every other in 0..@tables.size {
    other == id
      or (identical(@tables[other], (old @tables)[other])
        and @revisions[other] == (old @revisions)[other])
  }

  claim routes.differ_only_toward(result, @tables[id], (old @tables)[id])

  router = network.routers[id] else return []
  last_revision = replace(edit @revisions[id], router.map.revision)
  if last_revision == router.map.revision { return [] }

  if not @scheduler.takes_no_time(id) {
    @bases[id] = none
    return routes.replace_table(edit @tables[id], @scheduler.table(network, id))
  }

  if last_revision is not none and edit @bases[id] is some(basis) {
    return routes.update(edit @tables[id], edit basis, router.map, id)
  }

  snapshot = Snapshot.of(router.map)
  table = routes.table_for(snapshot.topology, id)
  @bases[id] = snapshot
  routes.replace_table(edit @tables[id], table)
}
