import ./link_map { Cost }
import ./parser
import ./scenario { Ends, Scenario }
import ./storms { Truth }

fn watched(scenario: Scenario, seed: Int = 1) -> Watch {
  var network = Network.new(scenario, seed)
  var watch = Watch.new(network)
  while watch.advance(edit network, scenario.end) {}
  watch
}

// A goes to C through B, until it hears that B's link is gone.
fn triangle_with(timeline: Str) -> Watch {
  watched(
    parser.parse(
      "routers A B C\nlink A B 1 delay 5ms\nlink B C 1\nlink A C 9 delay 8ms\n{timeline}"
    )
  )
}

fn Watch.periods_toward(take self, destination: RouterId) -> List<Period> {
  @into_periods().filter(period => period.destination == destination)
}

test "a loop lasts from when one router reroutes until the other hears why" {
  expect triangle_with("at 15s cut B C").periods_toward(2) == [
    Period { start: 15s, end: 15s + 5ms, destination: 2, cause: :circle([0, 1]), sources: [0, 1] },
  ]
}

test "packets vanish into a silent link until it's noticed, or the run ends" {
  lost = Period {
    start: 15s,
    destination: 2,
    cause: :broken_link(Ends { from: 1, to: 2 }),
    sources: [0, 1],
  }

  expect triangle_with("at 15s silence B C").periods_toward(2)[0]
    == Period { ..lost, end: 50s + 1ms }
  expect triangle_with("at 15s silence B C\nend 20s").periods_toward(2) == [lost]
}

test "a network with no faults has no troubles, through many refreshes" {
  watch = triangle_with("end 3h")
  expect watch.start_up is :settled(_)
  expect watch.into_periods() == []
}

test "start-up ends at the first fault, unless that's at time zero" {
  expect triangle_with("at 1ms cut A C").start_up == :interrupted(1ms)
  expect triangle_with("at 0s cut A C").start_up is :settled(_)
  expect triangle_with("end 1ms").start_up == :unfinished
  expect watched(parser.parse("routers A")).start_up == :settled(0s)
}

test "start-up doesn't wait for a router that's down from time zero" {
  expect watched(
    parser.parse("routers A B C\nlink A B 1\nlink B C 1\nat 0s crash {each("A", "C")}")
  ).start_up == watched(parser.parse("routers A B\nlink A B 1")).start_up
}

test "start-up never finishes if descriptions age out before they can cross the network" {
  line = "routers A B C\nlink A B 1 delay 2s\nlink B C 1 delay 2s"
  expect watched(parser.parse("{line}\ntimers refresh 500ms max-age 3s")).start_up == :unfinished
}

test "a live description that ages out is reported as a loss, until the next one arrives" {
  line = "routers A B C\nlink A B 1 delay 600ms\nlink B C 1 delay 600ms\nend 3m"
  periods = watched(parser.parse("{line}\ntimers refresh 60s max-age 61s")).periods_toward(2)
  expect periods == [64s, 124s].map(start => Period {
    start,
    end: start + 200ms,
    destination: 2,
    cause: :no_route(0),
    sources: [0],
  })
}

fn reality_of(truth: Truth) -> Reality {
  var wires = truth.is_running.map(_ => Map<RouterId, Cost>())
  for (from, to), cost in truth.costs {
    if not truth.broken.has((from, to)) { wires[from][to] = cost }
  }

  Reality.new(truth.is_running, wires)
}

fn maps_are_true(network: Network, truth: Truth) -> Bool {
  truth.distances().all(((id, origin), _) => {
    entry = network.routers[id]?.map.held.get(origin) else return false
    truth.costs.all(((from, to), _) => {
      from != origin
        or entry.description.links.get(to).map(cost => Int(cost)) == truth.link(from, to)
    })
  })
}

// Checks the periods against working everything out again at every step, and returns them.
fn checked_periods(scenario: Scenario, seed: Int) -> List<Period> {
  var network = Network.new(scenario, seed)
  var start_up = StartUp.unfinished, expected = List<Period>()
  while network.step(scenario.end) is not none {
    now = network.now
    truth = storms.truth_at(scenario, now)
    if start_up is :unfinished {
      if now > 0s and scenario.timeline.any(event => event.time == now) {
        start_up = :interrupted(now)
      } else if maps_are_true(network, truth) {
        start_up = :settled(now)
      } else {
        continue
      }
    }

    // End every period now, and then take that back for those that go on.
    for edit period in expected { period.end = period.end else now }
    tables = network.routers.map(router => router?.table() else Map())
    reality = reality_of(truth)
    for destination in 0..tables.size {
      for cause, sources in trouble.troubles_toward(destination, tables, reality) {
        at = expected.find_where(
          p => p.end == now and p.destination == destination and p.cause == cause
        ) else expected.size
        if at == expected.size { expected.push(Period { start: now, destination, cause }) }

        expected[at].end = none
        expected[at].sources = Set.of(expected[at].sources + sources).keys().sorted()
      }
    }
  }

  watch = watched(scenario, seed)
  expect watch.start_up == start_up
  periods = watch.into_periods()
  expect periods.size == expected.size and expected.all(period => periods.has(period))
  periods
}

test "the periods agree with working everything out again at every step" (seed: u32) {
  periods = checked_periods(storms.storm(seed), seed)

  // Nothing is still going wrong once the routers have had time to settle.
  expect periods.all(period => period.end is some(end) and end <= storms.calm_at + 7s)
}

test "the periods agree with that too when the timers are too tight" (seed: u32) {
  _ = checked_periods(storms.storm_past_the_edge(seed, 6), seed)
}
