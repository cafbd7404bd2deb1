// Adds up the time in which one router's packets for another could loop or vanish. The periods
// can't tell that, since one may affect a source for only part of its time.
import ./link_map { RouterId }
import ./trouble { Cause, Traffic, Troubles }

pub type Outage {
  ended: Duration = 0s,     // the length of the trouble that came before `since`, or else of all
  since: Duration? = none,  // a moment from which the trouble has gone on, or none if it's over
} where 0s <= ended <= (since else ended)

// The total in microseconds at a later time, if nothing changes until then.
pub spec fn Outage.micros_at(self, time: Duration) -> Int {
  @ended.micros() + if @since is some(start) { time.micros() - start.micros() } else { 0 }
}

// The same sources are tracked, and their totals up to now are kept. From now on, a total grows
// with the clock if its source's packets run into any trouble, and otherwise stands still.
pub spec fn counts_on(
  after: Map<RouterId, Outage>,
  before: Map<RouterId, Outage>,
  traffic: Traffic,
  now: Duration,
) -> Bool {
  every source: RouterId {
    after.has(source) == before.has(source)
      and if after.has(source) {
        after[source].micros_at(now) == before[source].micros_at(now)
          and (after[source].since is not none)
            == any cause: Cause { traffic.runs_into(source, cause) }
      } else {
        true
      }
  }
}

pub fn Outage.new() -> Outage {
  claim every time: Duration { result.micros_at(time) == 0 }

  Outage {}
}

pub fn Outage.total_at(self, time: Duration) -> Duration {
  require time >= (@since else @ended)

  claim result.micros() == @micros_at(time)

  // However troubles overlap, they can't have lasted longer than the run.
  claim 0s <= result <= time

  @ended + (time - (@since else time))
}

fn Outage.note(edit self, is_in_trouble: Bool, now: Duration) {
  self = Outage { ended: @total_at(now), since: if is_in_trouble { now } else { none } }
}

// `by_source` and `troubles` are for the same destination.
pub fn note_troubles(
  edit by_source: Map<RouterId, Outage>,
  troubles: Troubles,
  traffic: ProofOnly<Traffic>,
  now: Duration,
) {
  proved require every source, _ in by_source { traffic.has_all_of(source, troubles) }

  claim counts_on(by_source, old by_source, traffic, now)

  if by_source.is_empty() { return }

  var affected = Set<RouterId>()
  for _, sources in troubles { affected.extend(sources) }
  prove every source: RouterId {
    affected.has(source) == any _, sources in troubles { sources.has(source) }
  }

  prove every source, _ in by_source {
    affected.has(source) == any cause: Cause { traffic.runs_into(source, cause) }
  } by {
    trouble.is_listed_if_in_trouble(traffic, troubles, source)
  }

  for source, edit outage in by_source {
    invariant every id: RouterId {
      by_source.has(id) == (old by_source).has(id)
        and if by_source.has(id) {
          by_source[id].micros_at(now) == (old by_source)[id].micros_at(now)
            and (_rest.has(id) or (by_source[id].since is not none) == affected.has(id))
        } else {
          true
        }
    }

    outage.note(affected.has(source), now)
  }
}
