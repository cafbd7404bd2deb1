// Takes the network through a run, one moment at a time. At each, it brings the routers' tables up
// to date, asks whether start-up is over, and from then on has the ledger note what goes wrong.
import ./ledger { Ledger }
import ./link_map { RouterId }
import ./network { Network, Step }
import ./period { Period }
import ./protocol { Interval }
import ./reality { Reality }
import ./routes { Table }
import ./scenario { Pair, SpfTimers }
import ./start_up { StartUp }
import ./tables { Tables }

pub type Watch {
  pub readonly now: Duration = 0s,
  reality: Reality,
  pub readonly start_up: StartUp,
  pub readonly tables: Tables,
  pub readonly ledger: Ledger,
}

// Once start-up is over, each running router's table is the right one for it to forward by now, and
// the ledger has those tables' troubles in the network as it is now. Until then, the network is
// short of start-up's limit.
pub spec fn Watch.is_up_to_date(self, network: Network) -> Bool {
  network.is_as_in(@reality)
    and @tables.have_followed(network)
    and @ledger.destinations.size == network.routers.size
    and if @start_up.is_over() {
      @ledger.is_reviewed(@tables.kept, @reality)
        and every id in 0..network.routers.size { @tables.is_current(network, id) }
    } else {
      network.now < @start_up.limit and @ledger.is_blank()
    }
}

pub fn Watch.new(
  network: Network,
  start_up_limit: Interval,
  spf: Map<RouterId, SpfTimers>,
  tracked: Set<Pair>,
) -> Watch {
  proved require network.now == 0s

  claim result.is_up_to_date(network) and result.start_up.limit == start_up_limit

  reality = network.reality()
  Watch {
    reality,
    start_up: StartUp.new(start_up_limit),
    tables: Tables.new(spf, network),
    ledger: Ledger.new(network.routers.size, reality, tracked),
  }
}

// Goes on to the next moment, and returns false if there's none by `limit`. That's the network's
// next step, unless the watch has a deadline first, which the network takes no part in.
pub fn Watch.advance(edit self, edit network: Network, limit: Duration) -> Bool {
  proved require @is_up_to_date(network)

  claim @is_up_to_date(network)
  claim result == ((old self).has_deadline_by(limit) or (old network).has_step_by(limit))
  claim not (old @start_up).is_over() or identical(@start_up, old @start_up)
  claim @start_up.limit == (old @start_up).limit
  claim network.now <= max((old network).now, limit)
  claim if result { @now <= limit }

  // No calculation or install is passed over.
  claim if result and (old @tables).scheduler.next_deadline is some(due) { @now <= due }

  // The network only moves at its own steps.
  claim if (old network).has_step_by(@now) and result {
    network.now == @now
  } else {
    identical(network, old network)
  }

  claim if not result {
    identical(self, old self) and identical(network, old network)
  }

  // Matching maps don't end start-up while a router is busy.
  claim if not (old @start_up).is_over() and @start_up.outcome is :settled(_) {
    every id: RouterId { not @is_busy(id) }
  }

  // Start-up ends at the moment that it says, which is never after its limit.
  claim if not (old @start_up).is_over() {
    match @start_up.outcome {
      :unfinished => result or limit < @start_up.limit
      :settled(time) | :interrupted(time) => time == @now and time <= @start_up.limit
      :timed_out(time) => time == @start_up.limit and time == @now
    }
  }

  claim if result and @start_up.is_over() {
    @ledger.has_moved_on(old @ledger, @tables.kept, @reality, @now)
  }

  spec before = network
  var step = @move_on(edit network, limit) else return false
  if step.had_fault { @reality = network.reality() }
  installed = @tables.follow(network, proof_only(before), step, @now)
  step.involved.append(installed)

  // Most of start-up's tables would be replaced before anyone looked at them, so none is updated.
  was_starting = not @start_up.is_over()
  if was_starting {
    @start_up.check(network, @reality, step, @tables.scheduler.is_any_busy(), @now)
    if not @start_up.is_over() { return true }
  }

  if was_starting or step.had_fault {
    _ = @tables.update_each(network, List.filled_by(network.routers.size, id => RouterId(id)))
    @ledger.review_all(@tables.kept, @reality, @now)
  } else {
    // Only the involved routers' tables can have changed, and only some of their routes.
    rerouted = @tables.update_each(network, step.involved)
    @ledger.review(rerouted, @tables.kept, @reality, @now)
  }

  true
}

// Sets the time to the next moment's, and returns what the network did then.
fn Watch.move_on(edit self, edit network: Network, limit: Duration) -> Step? {
  deadline = @next_deadline()
  if network.step(min(limit, deadline else limit)) is some(step) {
    @now = network.now
    return step
  }

  time = try deadline
  if time > limit { return none }
  @now = time
  Step { involved: [], had_fault: false, restarted: [] }
}

// The next calculation or install, or start-up's limit if that's sooner.
fn Watch.next_deadline(self) -> Duration? {
  if @start_up.is_over() { return @tables.scheduler.next_deadline }
  min(@start_up.limit, @tables.scheduler.next_deadline else @start_up.limit)
}

spec fn Watch.has_deadline_by(self, limit: Duration) -> Bool {
  (not @start_up.is_over() and @start_up.limit <= limit)
    or (@tables.scheduler.next_deadline is some(time) and time <= limit)
}

pub fn Watch.is_busy(self, id: RouterId) -> Bool { @tables.scheduler.is_busy(id) }

// Call this before `table_of`. During start-up, a table is only worked out when it's wanted.
pub fn Watch.prepare_table(edit self, network: Network, id: RouterId) {
  proved require @is_up_to_date(network)

  claim @is_up_to_date(network) and @tables.is_current(network, id)
  claim identical(self, Watch { ..old self, tables: @tables })
  claim identical(@tables.scheduler, (old @tables).scheduler)
  claim every other: RouterId {
    if other != id or (old @tables).is_current(network, id) {
      identical(@tables.kept.get(other), (old @tables).kept.get(other))
    }
  }

  if not @start_up.is_over() { _ = @tables.update(network, id) }
}

// What a router forwards by, or none if it's down. Unless it's busy, that's its own table.
pub fn Watch.table_of(self, network: Network, id: RouterId) -> read Table? {
  proved require @tables.is_current(network, id)

  if network.routers[id] is none { none } else { @tables.kept[id].table }
}

// All the periods so far.
pub fn Watch.into_periods(take self) -> List<Period> { (take @ledger).into_periods() }
