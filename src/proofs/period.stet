// Why noting only the troubles that differ carries all the open periods on.
part of period

// A cause's period is as it was if there's no word of it, and otherwise has taken in these sources.
pub spec fn has_noted(
  cause: Cause,
  found: List<RouterId>?,
  after: Map<Cause, Period>,
  before: Map<Cause, Period>,
  now: Duration,
) -> Bool {
  sources = found else return after.get(cause) == before.get(cause)
  period = after.get(cause) else return sources.is_empty()
  not sources.is_empty()
    and period.start == (before.get(cause)?.start else now)
    and every source: RouterId {
      period.sources.has(source)
        == (sources.has(source) or (before.has(cause) and before[cause].sources.has(source)))
    }
}

pub proof fn periods_carry_on(
  after: Map<Cause, Period>,
  before: Map<Cause, Period>,
  troubles: Troubles,
  traffic: Traffic,
  earlier: Traffic,
  now: Duration,
) {
  require carries_on(before, before, earlier, 0s) and traffic.differs_by(earlier, troubles)
  require every cause: Cause { has_noted(cause, troubles.get(cause), after, before, now) }

  claim carries_on(after, before, traffic, now) and carries_on(after, after, traffic, 0s)

  prove every cause, sources in troubles {
    sources.is_empty() or traffic.runs_into(sources[0], cause)
  }
}
