// Keeps every period of loops and losses, and every tracked pair's total, from the end of start-up.
import ./destination { Destination, needs_no_review }
import ./flow { Change }
import ./kept_table { KeptTable }
import ./link_map { RouterId }
import ./period { Period, Sources }
import ./reality { Reality }
import ./scenario { Pair }
import ./trouble { Traffic }

pub type Ledger {
  pub readonly destinations: List<Destination>,
  closed: List<Period> = [],
  shared_sources: Set<Sources> = Set(),
}
  claim every to, each in @destinations { each.id == to and each.flow.size() == @destinations.size }

pub spec fn Ledger.is_blank(self) -> Bool {
  @closed.is_empty() and every each in @destinations { each.is_blank() }
}

// Each destination was last reviewed with these next hops, in this network.
pub spec fn Ledger.is_reviewed(self, tables: [KeptTable], reality: Reality) -> Bool {
  every to, each in @destinations {
    trouble.differ_only_at([], each.flow.traffic, Traffic { destination: to, tables, reality })
  }
}

// The periods and the totals have been taken on to this moment, for every destination.
pub spec fn Ledger.has_moved_on(
  self,
  before: Ledger,
  tables: [KeptTable],
  reality: Reality,
  now: Duration,
) -> Bool {
  @destinations.size == before.destinations.size
    and closes_the_rest(self, before, now)
    and every to, each in @destinations {
      each.has_moved_on(before.destinations[to], Traffic { destination: to, tables, reality }, now)
    }
}

// The closed periods are those that were, and those that are no longer open, which end now.
spec fn closes_the_rest(after: Ledger, before: Ledger, now: Duration) -> Bool {
  every period: Period {
    after.closed.has(period)
      == (before.closed.has(period)
        or (period.end == now
          and before.open_like(period) == Period { ..period, end: none }
          and after.open_like(period) is none))
  }
}

spec fn Ledger.open_like(self, period: Period) -> Period? {
  (try @destinations.get(period.destination)).open.get(period.cause)
}

// `count` is the number of routers.
pub fn Ledger.new(count: Size, reality: Reality, tracked: Set<Pair>) -> Ledger {
  claim result.is_blank() and result.destinations.size == count

  var destinations = List.filled_by(count, to => Destination.new(to, count, reality))
  for pair in tracked {
    invariant destinations.size == count and every to, each in destinations {
      each.id == to and each.flow.size() == count and each.is_blank()
    }

    destinations[pair.destination].track(pair.source)
  }

  Ledger { destinations }
}

// For the end of start-up and for a fault, when anything may have changed.
pub fn Ledger.review_all(edit self, tables: [KeptTable], reality: Reality, now: Duration) {
  proved require @destinations.size == tables.size

  claim @has_moved_on(old self, tables, reality, now) and @is_reviewed(tables, reality)

  ids = List.filled_by(tables.size, id => RouterId(id))
  @review(Map.of(ids, to => (to, Change { is_everywhere: true })), tables, reality, now)
}

// Looks only at the destinations that have changes.
pub fn Ledger.review(
  edit self,
  changes: Map<RouterId, Change>,
  tables: [KeptTable],
  reality: Reality,
  now: Duration,
) {
  proved require @destinations.size == tables.size and every to, each in @destinations {
    traffic = Traffic { destination: to, tables, reality }
    if changes.has(to) {
      changes[to].covers(each.flow.traffic, traffic)
    } else {
      trouble.differ_only_at([], each.flow.traffic, traffic)
    }
  }

  claim @has_moved_on(old self, tables, reality, now) and @is_reviewed(tables, reality)

  prove every to, each in @destinations {
    changes.has(to) or each.has_moved_on(each, Traffic { destination: to, tables, reality }, now)
  } by {
    if not changes.has(to) {
      needs_no_review(each, Traffic { destination: to, tables, reality }, now)
    }
  }

  for destination, change in changes {
    invariant @destinations.size == tables.size and closes_the_rest(self, old self, now)
    invariant every to, each in @destinations {
      traffic = Traffic { destination: to, tables, reality }
      if changes.has(to) and not _rest.has(to) {
        each.has_moved_on((old @destinations)[to], traffic, now)
          and identical(each.flow.traffic, traffic)
      } else {
        identical(each, (old @destinations)[to])
      }
    }

    ended = @destinations[destination].review(change, tables, reality, now)
    close(edit @closed, edit @shared_sources, ended, now)
  }
}

fn close(edit closed: List<Period>, edit shared: Set<Sources>, ended: [Period], now: Duration) {
  proved require every period in ended { period.end is none }

  claim every period: Period {
    closed.has(period)
      == ((old closed).has(period)
        or (period.end == now and ended.has(Period { ..period, end: none })))
  }

  for period in ended {
    closed.push(Period { ..period, end: now, sources: share(edit shared, period.sources) })
  }
}

// Returns an equal list that's already in use, if there is one.
fn share(edit shared: Set<Sources>, sources: Sources) -> Sources {
  claim result == sources

  if shared.position(sources) is some(at) { return shared.key_at(at) }
  shared.add(sources)
  sources
}

// For how long a tracked pair's packets could loop or vanish, if the run ends at `end`.
pub fn Ledger.total_outage(self, pair: Pair, end: Duration) -> Duration {
  claim result.micros() == @destinations[pair.destination].outages[pair.source].micros_at(end)

  @destinations[pair.destination].outages[pair.source].total_at(end)
}

// All the periods so far. Those with the same times and destination are in the report's order.
pub fn Ledger.into_periods(take self) -> List<Period> {
  claim every period: Period {
    result.has(period) == ((old @closed).has(period) or (old self).open_like(period) == period)
  }

  var periods = take @closed
  for each in @destinations { periods.append(each.open_periods()) }
  periods
}
