// The times in which a loop or a loss went on, and how those that are still open take in a moment.
part proofs/period

import ./link_map { RouterId }
import ./trouble { Cause, Traffic, Troubles }

// Routers in ascending order. A split ends in hundreds of thousands of periods with hundreds of
// sources each, but there are few different lists, so the closed periods share them.
pub type Sources = Frozen<List<RouterId>>

// A time in which one cause held up packets for one destination, without a break.
pub data Period {
  start: Duration,
  end: Duration? = none,  // none if it outlasted the run
  destination: RouterId,
  cause: Cause,
  sources: Sources,  // those that it affected for any of that time
}

pub spec fn are_open(periods: Map<Cause, Period>, destination: RouterId) -> Bool {
  every cause, period in periods {
    period.destination == destination and period.cause == cause and period.end is none
  }
}

// A period is open for just the causes that packets run into now. One that was open keeps its start
// and its sources, and gains those of this moment. Any other starts now.
pub spec fn carries_on(
  after: Map<Cause, Period>,
  before: Map<Cause, Period>,
  traffic: Traffic,
  now: Duration,
) -> Bool {
  every cause: Cause {
    after.has(cause) == (any source: RouterId { traffic.runs_into(source, cause) })
      and if after.get(cause) is some(period) {
        period.start == (before.get(cause)?.start else now) and every source: RouterId {
          period.sources.has(source)
            == (traffic.runs_into(source, cause)
              or (before.has(cause) and before[cause].sources.has(source)))
        }
      } else {
        true
      }
  }
}

pub spec fn has_ended(
  period: Period,
  after: Map<Cause, Period>,
  before: Map<Cause, Period>,
) -> Bool {
  before.get(period.cause) == period and not after.has(period.cause)
}

// Begins a period for each of these troubles, or adds to its sources. Returns those that are over.
pub fn note_periods(
  edit open: Map<Cause, Period>,
  troubles: Troubles,
  destination: RouterId,
  now: Duration,
) -> List<Period> {
  proved require are_open(open, destination)

  claim are_open(open, destination)
  claim every cause: Cause { has_noted(cause, troubles.get(cause), open, old open, now) }
  claim every period: Period { result.has(period) == has_ended(period, open, old open) }

  var ended = List<Period>()
  for cause, sources in troubles {
    invariant are_open(open, destination)
    invariant every each: Cause {
      has_noted(each, if _rest.has(each) { none } else { troubles.get(each) }, open, old open, now)
    }

    invariant every period: Period { ended.has(period) == has_ended(period, open, old open) }

    if sources.is_empty() {
      if open.swap_remove(cause) is some(period) { ended.push(period) }
    } else if edit open.get(cause) is some(period) {
      had = period.sources.value
      if not has_all(had, sources) { period.sources = Frozen.of(merged(had, sources)) }
    } else {
      open[cause] = Period { start: now, destination, cause, sources: Frozen.of(sources) }
    }
  }

  ended
}

// Both lists are in ascending order.
fn has_all(ids: [RouterId], others: [RouterId]) -> Bool {
  claim if result {
    every id in others { ids.has(id) }
  }

  var at = 0
  for id in others {
    while at < ids.size and ids[at] < id { at += 1 }
    if ids.get(at) != id { return false }
  }

  true
}

fn merged(a: [RouterId], b: [RouterId]) -> List<RouterId> {
  claim every id: RouterId { result.has(id) == (a.has(id) or b.has(id)) }

  var both = (a + b).sorted()
  both.dedup()
  both
}
