// Follows the routing tables through a run, and notes when each trouble begins and ends.
import ./link_map { Boot, RouterId }
import ./network { Network, Step }
import ./reality { Reality }
import ./routes { Table }
import ./trouble { Cause, Traffic }

// A time in which one cause held up packets for one destination, without a break.
pub data Period {
  start: Duration,
  end: Duration? = none,  // none if it outlasted the run
  destination: RouterId,
  cause: Cause,
  sources: List<RouterId> = [],  // those that it affected for any of that time, in ascending order
}

// No troubles are noted until start-up is over. Faults at time zero count as part of it.
pub type StartUp =
  | unfinished
  | settled(Duration)      // Every map matched the network.
  | interrupted(Duration)  // A fault came first.

pub type Watch {
  pub readonly start_up: StartUp = :unfinished,
  laggard: RouterId = 0,  // during start-up, a router whose map was wrong when last checked
  reality: Reality,
  tables: List<Table>,
  table_stamps: List<(Boot, Int)?>,  // the boot and the map's revision that each table is from
  open: List<Map<Cause, Period>>,    // by destination
  closed: List<Period> = [],
}
  claim @open.size == @tables.size and @table_stamps.size == @tables.size
  claim every destination, by_cause in @open {
    every cause, period in by_cause {
      period.destination == destination and period.cause == cause and period.end is none
    }
  }

spec fn Watch.traffic_to(self, destination: RouterId) -> Traffic {
  Traffic { destination, tables: @tables, reality: @reality }
}

// A period is open for just the causes that packets run into now. One that was open keeps its start
// and its sources, and gains those of this moment. Any other starts now.
spec fn carries_on(
  after: Map<Cause, Period>,
  before: Map<Cause, Period>,
  traffic: Traffic,
  now: Duration,
) -> Bool {
  every cause: Cause {
    after.has(cause) == (any source: RouterId { traffic.runs_into(source, cause) })
      and if after.get(cause) is some(period) {
        period.start == (before.get(cause)?.start else now) and every source: RouterId {
          period.sources.has(source)
            == (traffic.runs_into(source, cause)
              or (before.has(cause) and before[cause].sources.has(source)))
        }
      } else {
        true
      }
  }
}

// The closed periods are those that were, and those that are no longer open, which end now.
spec fn closes_the_rest(after: Watch, before: Watch, now: Duration) -> Bool {
  every period: Period {
    after.closed.has(period)
      == (before.closed.has(period)
        or (period.end == now
          and before.open_like(period) == Period { ..period, end: none }
          and after.open_like(period) is none))
  }
}

spec fn Watch.open_like(self, period: Period) -> Period? {
  (try @open.get(period.destination)).get(period.cause)
}

pub fn Watch.new(network: Network) -> Watch {
  count = network.routers.size
  Watch {
    reality: network.reality(),
    tables: List.filled_by(count, _ => Map()),
    table_stamps: List.filled_by(count, _ => none),
    open: List.filled_by(count, _ => Map()),
  }
}

// Call this after each step that the network takes.
pub fn Watch.observe(edit self, network: Network, step: Step) {
  if step.had_fault { @reality = network.reality() }

  if @start_up is :unfinished {
    @start_up = @check_start_up(network, step)
    if @start_up is not :unfinished { @review_all(network) }
  } else if step.had_fault {
    @review_all(network)
  } else {
    var rerouted = Set<RouterId>()
    for id in step.involved { rerouted.extend(@update_table(network, id)) }
    for destination in rerouted { @review(destination, network.now) }
  }
}

// All the periods so far, in no particular order.
pub fn Watch.into_periods(take self) -> List<Period> {
  claim every period: Period {
    result.has(period) == ((old @closed).has(period) or (old self).open_like(period) == period)
  }

  var periods = take @closed
  for by_cause in @open { periods.append(by_cause.values()) }
  periods
}

fn Watch.check_start_up(edit self, network: Network, step: Step) -> StartUp {
  if step.had_fault and network.now > 0s { return :interrupted(network.now) }

  // Checking every map at every step would take longer than the simulation.
  if network.now > 0s and not step.involved.has(@laggard) { return :unfinished }
  if not @has_true_map(network, @laggard) { return :unfinished }
  for id in 0..network.routers.size {
    if @has_true_map(network, id) { continue }
    @laggard = id
    return :unfinished
  }

  :settled(network.now)
}

fn Watch.has_true_map(self, network: Network, id: RouterId) -> Bool {
  router = network.routers[id] else return true
  for origin in 0..network.routers.size {
    if not @reality.has_path(id, origin) { continue }
    entry = router.map.held.get(origin) else return false
    if entry.description.links != @reality.working_links(origin) { return false }
  }

  true
}

fn Watch.review_all(edit self, network: Network) {
  for id in 0..@tables.size { _ = @update_table(network, id) }
  for destination in 0..@tables.size { @review(destination, network.now) }
}

// Returns the destinations for which this router's next hops have changed.
fn Watch.update_table(edit self, network: Network, id: RouterId) -> List<RouterId> {
  router = network.routers[id] else return []
  stamp = (router.boot, router.map.revision)
  if replace(edit @table_stamps[id], stamp) == stamp { return [] }

  before = replace(edit @tables[id], router.table())
  var rerouted = List<RouterId>()
  for to in 0..@tables.size {
    if before.get(to)?.next_hops != @tables[id].get(to)?.next_hops { rerouted.push(to) }
  }

  rerouted
}

fn Watch.review(edit self, destination: RouterId, now: Duration) {
  claim carries_on(@open[destination], (old @open)[destination], @traffic_to(destination), now)
  claim closes_the_rest(self, old self, now)
  claim identical(self, Watch { ..old self, open: @open, closed: @closed })
  claim every other in 0..@open.size {
    other == destination or identical(@open[other], (old @open)[other])
  }

  troubles = trouble.troubles_toward(destination, @tables, @reality)
  var ending = replace(edit @open[destination], Map()), open = Map<Cause, Period>()
  spec before = ending
  for cause, sources in troubles {
    invariant every each: Cause {
      open.has(each) == (troubles.has(each) and not _rest.has(each))
        and ending.get(each) == if open.has(each) { none } else { before.get(each) }
    }

    invariant every each, period in open {
      period.destination == destination
        and period.cause == each
        and period.end is none
        and period.start == (before.get(each)?.start else now)
        and every source: RouterId {
          period.sources.has(source)
            == (troubles[each].has(source)
              or (before.has(each) and before[each].sources.has(source)))
        }
    }

    var period = ending.swap_remove(cause) else Period { start: now, destination, cause }
    if period.sources != sources { period.sources = merged(period.sources, sources) }
    open[cause] = period
  }

  prove every cause, sources in troubles { @traffic_to(destination).runs_into(sources[0], cause) }
  @open[destination] = open
  @closed.append(ending.map((_, period) => Period { ..period, end: now }))
}

fn merged(a: [RouterId], b: [RouterId]) -> List<RouterId> {
  claim every id: RouterId { result.has(id) == (a.has(id) or b.has(id)) }

  var both = (a + b).sorted()
  both.dedup()
  both
}
