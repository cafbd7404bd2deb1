// Adds up the time in which one router's packets for another could loop or vanish. The periods
// can't tell that, since one may affect a source for only part of its time.
import ./link_map { RouterId }
import ./trouble { Troubles }

pub type Outage {
  ended: Duration = 0s,     // the length of the spells of trouble that are over
  since: Duration? = none,  // when the present one began
}

pub fn Outage.new() -> Outage { Outage {} }

// The total up to `time`, which is no sooner than the last moment that was noted.
pub fn Outage.total_at(self, time: Duration) -> Duration { @ended + (time - (@since else time)) }

fn Outage.note(edit self, is_in_trouble: Bool, now: Duration) {
  self = Outage { ended: @total_at(now), since: if is_in_trouble { now } else { none } }
}

// `by_source` and `troubles` are for the same destination.
pub fn note_troubles(edit by_source: Map<RouterId, Outage>, troubles: Troubles, now: Duration) {
  if by_source.is_empty() { return }

  var affected = Set<RouterId>()
  for _, sources in troubles { affected.extend(sources) }
  for source, edit outage in by_source { outage.note(affected.has(source), now) }
}
