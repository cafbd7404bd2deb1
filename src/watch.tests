import random
import ./flow_model
import ./link_map { Cost }
import ./parser
import ./replay { Replay }
import ./runs { Run, triangle_with, watched }
import ./scenario { Ends, Scenario }
import ./start_up { Outcome }
import ./storms
import ./trouble { Cause }
import ./truth { Truth }

fn Watch.periods_toward(take self, destination: RouterId) -> List<Period> {
  @into_periods().filter(period => period.destination == destination)
}

test "a loop lasts from when one router reroutes until the other hears why" {
  expect triangle_with("at 15s cut B C").periods_toward(2) == [
    Period {
      start: 15s,
      end: 15s + 5ms,
      destination: 2,
      cause: :circle([0, 1]),
      sources: Frozen.of([0, 1]),
    },
  ]
}

test "packets vanish into a silent link until it's noticed, or the run ends" {
  lost = Period {
    start: 15s,
    destination: 2,
    cause: :broken_link(Ends { from: 1, to: 2 }),
    sources: Frozen.of([0, 1]),
  }

  expect triangle_with("at 15s silence B C").periods_toward(2)[0]
    == Period { ..lost, end: 50s + 1ms }
  expect triangle_with("at 15s silence B C\nend 20s").periods_toward(2) == [lost]
}

test "a pair counts only the part of a period that affected its source" {
  // A goes through B until its own cable to C becomes the cheaper way.
  watch = triangle_with("track A C\ntrack B C\nat 15s silence B C\nat 17s cost A C 1\nend 20s")
  expect watch.ledger.total_outage(Pair { source: 0, destination: 2 }, 20s) == 2s
  expect watch.ledger.total_outage(Pair { source: 1, destination: 2 }, 20s) == 5s
  expect watch.periods_toward(2).map(period => (period.start, period.end, period.sources.value))
    == [(15s, none, [0, 1])]
}

// A has equally cheap routes to D, by B and by C.
fn outage_across_square(timeline: Str) -> Duration {
  square = "routers A B C D\nlink A B 1\nlink A C 1\nlink B D 1\nlink C D 1\nlink A D 9"
  watched(parser.parse("{square}\ntrack A D\n{timeline}\nend 20s")).ledger
    .total_outage(Pair { source: 0, destination: 3 }, 20s)
}

test outage_across_square {
  "at 11s silence B D"                                        => 9s
  "at 20s silence B D"                                        => 0s
  "at 11s silence D B one-way"                                => 0s
  "at 11s silence B D\nat 12s silence C D\nat 13s repair B D" => 9s  // The two losses overlap.
  "at 11s silence B D\nat 12s repair B D\nat 17s silence C D" => 4s
  "at 11s silence B D\nat 12s crash A"                        => 1s
  "at 11s silence B D\nat 12s crash D"                        => 1s  // No working path is left.
}

fn outage_on_one_cable(options: Str, timeline: Str, seed: Int) -> Duration {
  scenario = parser.parse("routers A B\nlink A B 1 {options}\ntrack A B\n{timeline}")
  watched(scenario, seed).ledger
    .total_outage(Pair { source: 0, destination: 1 }, scenario.earliest_end)
}

test "jitter adds no timer's wait to the outage after a restart or a repair" {
  seed = each(1..=200)
  expect outage_on_one_cable("jitter 100us", "at 1m restart A", seed) < 20ms
  expect outage_on_one_cable("jitter 20ms", "at 55s cut A B\nat 61s repair A B", seed) < 500ms
}

test "a network with no faults has no troubles, through many refreshes" {
  watch = triangle_with("end 3h")
  expect watch.start_up.outcome is :settled(_)
  expect watch.into_periods() == []
}

test "one bad cable doesn't hide the loops elsewhere" {
  scenario = parser.parse("""
    routers A B C D E
    link A B 1
    link B C 1
    link C D 1 loss 50%
    link D A 3
    link D E 1 loss 99%
    end 30m
    """)
  expect watched(scenario).start_up.outcome == :timed_out(2m)
  expect checked_periods(scenario, 1, 2m).any(period => period.cause is :circle(_))
}

test "a live description that ages out is reported as a loss, until the next one arrives" {
  line = "routers A B C\nlink A B 1 delay 600ms\nlink B C 1 delay 600ms\nend 3m"
  periods = watched(parser.parse("{line}\ntimers refresh 60s max-age 61s")).periods_toward(2)
  expect periods == [64s, 124s].map(start => Period {
    start,
    end: start + 200ms,
    destination: 2,
    cause: :no_route(0),
    sources: Frozen.of([0]),
  })
}

fn reality_of(truth: Truth) -> Reality {
  var wires = truth.is_running.map(_ => Map<RouterId, Cost>())
  for (from, to), cost in truth.costs {
    if not truth.broken.has((from, to)) { wires[from][to] = cost }
  }

  Reality.new(truth.is_running, wires)
}

fn maps_are_true(network: Network, truth: Truth) -> Bool {
  truth.distances().all(((id, origin), _) => {
    entry = network.routers[id]?.map.held.get(origin) else return false
    truth.costs.all(((from, to), _) => {
      from != origin
        or entry.description.links.get(to).map(cost => Int(cost)) == truth.link(from, to)
    })
  })
}

// Checks the periods, and every pair's total outage, against working everything out again at every
// step. Returns the periods.
fn checked_periods(scenario: Scenario, seed: Int, start_up_limit: Duration) -> List<Period> {
  var model = Replay.new(scenario, seed)
  var start_up = Outcome.unfinished, have_maps_matched = false, expected = List<Period>()
  var in_trouble = Set<Pair>(), totals = Map<Pair, Duration>()
  while model.now < scenario.earliest_end {
    before = model.now

    // The limit is a moment to look at, whether or not anything happens then.
    model.advance(
      if model.now < start_up_limit {
        min(start_up_limit, scenario.earliest_end)
      } else {
        scenario.earliest_end
      }
    )
    now = model.now
    for pair in replace(edit in_trouble, Set()) { totals.get_or_insert(pair, 0s) += now - before }

    truth = Truth.at(scenario, now)
    if start_up is :unfinished {
      do_maps_match = maps_are_true(model.network, truth)
      have_maps_matched = have_maps_matched or do_maps_match
      if now > 0s and scenario.timeline.any(event => event.time == now) {
        start_up = :interrupted(now)
      } else if do_maps_match and not model.is_any_busy() {
        start_up = :settled(now)
      } else if now == start_up_limit {
        start_up = :timed_out(now)
      } else {
        continue
      }
    }

    // End every period now, and then take that back for those that go on.
    for edit period in expected { period.end = period.end else now }
    tables = List.filled_by(scenario.names.size, id => model.forwarding(id))
    reality = reality_of(truth)
    for destination in 0..tables.size {
      for cause, sources in flow_model.troubles_toward(destination, tables, reality) {
        at = expected.find_where(
          p => p.end == now and p.destination == destination and p.cause == cause
        ) else expected.size
        if at == expected.size {
          expected.push(Period { start: now, destination, cause, sources: Frozen.of([]) })
        }

        expected[at].end = none
        expected[at].sources =
          Frozen.of(Set.of(expected[at].sources.value + sources).keys().sorted())
        for source in sources { in_trouble.add(Pair { source, destination }) }
      }
    }
  }

  tracked = Set.of(storms.all_pairs(scenario))
  watch = watched(Scenario { ..scenario, tracked }, seed, start_up_limit)
  for pair in tracked {
    expect watch.ledger.total_outage(pair, scenario.earliest_end) == (totals.get(pair) else 0s)
  }

  expect watch.start_up.outcome == start_up
  if start_up is :unfinished { expect watch.start_up.have_maps_matched == have_maps_matched }
  periods = watch.into_periods()
  expect periods.size == expected.size and expected.all(period => periods.has(period))
  periods
}

test "the periods agree with working everything out again at every step" (seed: u32) {
  periods = checked_periods(storms.storm(seed), seed, 1m)

  // Nothing is still going wrong once the routers have had time to settle.
  expect periods.all(period => period.end is some(end) and end <= storms.calm_at + 7s)
}

test "the periods agree with that too when the timers are too tight" (seed: u32) {
  _ = checked_periods(storms.storm_past_the_edge(seed, 6), seed, 1m)
}

test "the periods agree with that too when the limit comes early in start-up" (seed: u32) {
  var scenario = storms.storm_past_the_edge(seed, 6), rng = random.new(seed)
  limit = rng.between(1, scenario.cables[0].delay.micros() * 8) * 1us

  // The faults come later, or they would nearly always end start-up first.
  for edit event in scenario.timeline { event.time += limit }
  scenario.earliest_end = limit + (storms.settled_at(scenario) - limit) / rng.between(1, 20)
  _ = checked_periods(scenario, seed, limit)
}

test "the periods agree with that too when routers take time" (seed: u32) {
  periods = checked_periods(storms.with_spf(storms.storm_past_the_edge(seed, 6), seed), seed, 1m)
  expect periods.all(period => period.end is not some(end) or period.start < end)
}

test "start-up agrees with that too when routers take time, and no fault ends it" (seed: u32) {
  var scenario = storms.with_spf(storms.storm_past_the_edge(seed, 4), seed), rng = random.new(seed)
  scenario.timeline.retain(event => event.time == 0s)
  for edit cable in scenario.cables { cable.loss /= 4 }
  span = scenario.timers.hello * 20
  scenario.earliest_end = span / rng.between(1, 10)
  _ = checked_periods(scenario, seed, span / rng.between(1, 10))
}

// At each moment, the periods that go on are taken out of a destination's last list of troubles,
// and the rest end in the order that this leaves them in.
fn periods_in_order_by_model(
  scenario: Scenario,
  seed: Int,
) -> List<(RouterId, Duration, Duration?, Cause)> {
  var run = Run.new(scenario, seed)
  var starts = scenario.names.map(_ => Map<Cause, Duration>())
  var periods = List<(RouterId, Duration, Duration?, Cause)>()
  while run.advance(scenario.earliest_end) {
    watch = run.watch
    if not watch.start_up.is_over() { continue }
    for to in 0..starts.size {
      var ending = replace(edit starts[to], Map())
      for cause, _ in flow_model.troubles_toward(
        to,
        watch.tables.kept.map(each => each.table),
        watch.reality,
      ) {
        starts[to][cause] = ending.swap_remove(cause) else watch.now
      }

      for cause, start in ending { periods.push((to, start, watch.now, cause)) }
    }
  }

  for to, open in starts {
    for cause, start in open { periods.push((to, start, none, cause)) }
  }

  periods
}

test "periods with the same times and destination keep their order" (seed: u32) {
  scenario = storms.shaken_grid(seed)
  found = watched(scenario, seed)
    .into_periods()
    .map(period => (period.destination, period.start, period.end, period.cause))
  expect found.group_by(((to, start, end, _)) => (to, start, end))
    == periods_in_order_by_model(scenario, seed).group_by(((to, start, end, _)) => (to, start, end))
}

test "the periods agree with working everything out again in a grid, too" (seed: u32) {
  _ = checked_periods(storms.shaken_grid(seed), seed, 1m)
}

test "a restart forgets the gap, and what was waiting to be installed" {
  watch =
    triangle_with("spf hold 1s max-hold 1h install 2s on A\nat 20s cost A B 2\nat 21s restart A")

  // A's new map first changes at 21.03s, before B advertises the link. So the route to B is in its
  // second calculation, one hold later.
  expect watch.periods_toward(1).filter(period => period.cause == :no_route(0)) == [
    Period {
      start: 21s,
      end: 24030ms,
      destination: 1,
      cause: :no_route(0),
      sources: Frozen.of([0]),
    },
  ]
}
