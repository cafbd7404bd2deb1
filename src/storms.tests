// Random scenarios.
import random
import ./link_map { RouterId }
import ./protocol { Timers }
import ./scenario { Cable, Costs, Ends, Event, Fault, Pair, Scenario, SpfTimers }

// The faults are over by then, and no cable loses packets any more.
pub const calm_at = 100s

// Short enough for descriptions to age out among the faults.
const timers = Timers { hello: 1s, dead: 4s, retransmit: 500ms, refresh: 30s, max_age: 40s }

// A few routers, on cables that lose and reorder packets, with faults that often come in bursts.
pub fn storm(seed: Int) -> Scenario {
  var rng = random.new(seed)
  count = rng.between(2, 6)
  var cables = List<Cable>()
  for from in 0..count {
    for to in from + 1..count {
      if not cables.is_empty() and rng.chance(0.4) { continue }
      cables.push(Cable {
        ends: Ends { from, to },
        costs: random_costs(edit rng),
        delay: rng.between(1, 50) * 1ms,
        jitter: rng.below(2) * 100ms,
        loss: rng.below(3) * 20,
      })
    }
  }

  var timeline = List<Event>(), time = 0s
  loop {
    time += rng.below(if rng.chance(0.7) { 30 } else { 3000 }) * 10ms
    if time >= calm_at { break }
    timeline.push(Event { time, fault: random_fault(edit rng, cables) })
  }

  // The last faults are often followed by none, so that nothing else can tidy up after them.
  last = timeline.last()?.time else 0s
  for edit event in timeline { event.time += calm_at - last }
  for cable in cables {
    timeline.push(Event { time: calm_at, fault: :loss(cable.ends, 0) })
  }

  Scenario {
    names: List.filled_by(count, id => "r{id}"),
    cables,
    timers,
    timeline,
    earliest_end: calm_at + 45s,
  }
}

// A storm on a larger, sparser network, with random timers that only just meet the conditions in
// NOTES.md. Its last event ends all loss. Times are often a few microseconds, so that events
// coincide and jitter reaches both of its ends.
pub fn storm_at_the_edge(seed: Int, max_routers: Int) -> Scenario {
  var rng = random.new(seed)
  unit = if rng.chance(0.7) { 1us } else { 100ms }
  count = rng.between(2, max_routers)
  max_jitter = rng.below(3) * 3
  cables = random_layout(count, edit rng).map(ends => Cable {
    ends,
    costs: random_costs(edit rng),
    delay: rng.between(1, 6) * unit,
    jitter: rng.between(0, max_jitter) * unit,
    loss: rng.below(3) * 20,
  })

  hello = rng.between(2, 30) * unit
  refresh = rng.between(10, 150) * unit
  edge = Timers {
    hello,
    dead: hello + max(1us, cables.map(cable => cable.jitter).max() else 0s),
    retransmit: rng.between(2, 50) * unit,
    refresh,
    max_age: refresh + crossing_time(cables),
  }

  var timeline = List<Event>(), time = 0s
  for _ in 0..rng.below(30) {
    time += rng.below(if rng.chance(0.7) { 8 } else { 100 }) * unit
    timeline.push(Event { time, fault: random_fault(edit rng, cables) })
  }

  for cable in cables { timeline.push(Event { time, fault: :loss(cable.ends, 0) }) }
  var scenario = Scenario {
    names: List.filled_by(count, id => "r{id}"),
    cables,
    timers: edge,
    timeline,
  }

  scenario.earliest_end = settled_at(scenario) + edge.max_age * 3
  scenario
}

// The same, with timers that the parser accepts but that are often too tight for the network.
pub fn storm_past_the_edge(seed: Int, max_routers: Int) -> Scenario {
  var scenario = storm_at_the_edge(seed, max_routers), rng = random.new(seed + 1)
  edit tight = scenario.timers
  tight.dead = tight.hello + rng.between(1, (tight.dead - tight.hello).micros()) * 1us
  tight.max_age = tight.refresh + rng.between(1, (tight.max_age - tight.refresh).micros()) * 1us
  scenario
}

// A storm that may stop soon after its last fault, if it has settled. Its cables may still be
// losing packets. With few faults or none, it's often still in start-up.
pub fn storm_with_no_end(seed: Int) -> Scenario {
  var scenario = storm_past_the_edge(seed, 5), rng = random.new(seed + 2)
  scenario.timeline.truncate(rng.below(12))
  last_fault = scenario.timeline.last()?.time else 0s
  scenario.earliest_end = last_fault + scenario.timers.dead / rng.between(1, 8)
  scenario.latest_end = scenario.earliest_end + scenario.timers.dead * rng.between(1, 10)
  scenario
}

// Gives most routers their own `spf` timers, of about the time between packets or between faults.
// Each is often zero.
pub fn with_spf(take scenario: Scenario, seed: Int) -> Scenario {
  var rng = random.new(seed + 3)
  for id in 0..scenario.names.size {
    if rng.chance(0.2) { continue }
    unit = if rng.chance(0.7) { scenario.cables[0].delay } else { scenario.timers.hello }
    [wait, hold, growth, install] = List.filled_by(4, _ => max(rng.between(-2, 5), 0) * unit) else {
      panic("there are four")
    }

    scenario.spf[id] = SpfTimers { wait, hold, max_hold: hold + growth * 3, install }
  }

  scenario
}

pub fn all_pairs(scenario: Scenario) -> List<Pair> {
  ids = List.filled_by(scenario.names.size, id => RouterId(id))
  ids
    .flat_map(source => ids.map(destination => Pair { source, destination }))
    .filter(pair => pair.source != pair.destination)
}

// That's time enough for the routers to settle.
pub const burst_interval = 5s

const burst_count = 60

// A small network with jitter on every cable, and a burst of faults at each interval after the
// first. `burst` gives the events of the one that begins at a time.
fn in_bursts(
  seed: Int,
  router_counts: (Int, Int),
  jitter: Duration,
  burst_timers: Timers,
  burst: fn(edit random.Rng, [Cable], Duration) -> List<Event>,
) -> Scenario {
  var rng = random.new(seed)
  (fewest, most) = router_counts
  count = rng.between(fewest, most)
  cables = random_layout(count, edit rng)
    .map(ends => Cable { ends, costs: random_costs(edit rng), jitter })

  var timeline = List<Event>()
  for number in 1..=burst_count {
    timeline.append(burst(edit rng, cables, number * burst_interval))
  }

  Scenario {
    names: List.filled_by(count, id => "r{id}"),
    cables,
    timers: burst_timers,
    timeline,
    earliest_end: (burst_count + 1) * burst_interval,
  }
}

// Bursts of faults that take much less than a cable's jitter, and that end in a restart.
// No description is refreshed or ages out, so whatever a router misses stays missing.
pub fn bursts(seed: Int) -> Scenario {
  quick = Timers { hello: 1s, dead: 1100ms, retransmit: 500ms, refresh: 24h, max_age: 48h }
  in_bursts(seed, (3, 5), 100ms, quick, burst_with_restart)
}

fn burst_with_restart(edit rng: random.Rng, cables: [Cable], start: Duration) -> List<Event> {
  var events = repairs(cables, start), time = start + 1s
  for _ in 0..rng.between(1, 5) {
    events.push(Event { time, fault: random_fault(edit rng, cables) })
    time += rng.below(3) * 1ms
  }

  // A router restarts, and for a while can't ask one of its neighbors for what it forgot.
  lost = cables[rng.below(cables.size)].ends
  events.push(Event { time, fault: :restart(if rng.chance(0.5) { lost.from } else { lost.to }) })
  events.push(Event { time, fault: :cut(lost) })
  events + cables.map(cable => Event { time: time + 100ms, fault: :loss(cable.ends, 0) })
}

// Bursts of faults that the routers all learn of at once, on cables that reorder packets but lose
// none unless they're cut. No timer comes due before the end, so none can make up for a packet.
pub fn bursts_with_no_timers(seed: Int) -> Scenario {
  distant = Timers { hello: 2h, dead: 3h, retransmit: 1h, refresh: 24h, max_age: 48h }
  in_bursts(seed, (2, 4), 20ms, distant, burst_noticed_at_once)
}

fn burst_noticed_at_once(edit rng: random.Rng, cables: [Cable], start: Duration) -> List<Event> {
  var events = List<Event>(), time = start
  for _ in 0..rng.between(1, 6) {
    ends = cables[rng.below(cables.size)].ends
    fault: Fault = match rng.below(7) {
      0 => :cut(ends)
      1 => :repair(ends)
      2 => :cost(ends, random_costs(edit rng))
      3..=4 => :restart(ends.from)
      else => :restart(ends.to)
    }

    events.push(Event { time, fault })
    time += rng.below(if rng.chance(0.6) { 4 } else { 30 }) * 1ms
  }

  events + repairs(cables, time)
}

fn repairs(cables: [Cable], time: Duration) -> List<Event> {
  cables.map(cable => Event { time, fault: :repair(cable.ends) })
}

// A grid whose delays are often equal, so that many loops begin and end together. Its faults come
// all at once, and it may stop before they've been dealt with.
pub fn shaken_grid(seed: Int) -> Scenario {
  var rng = random.new(seed), cables = List<Cable>()
  width = rng.between(3, 5)
  count = width * rng.between(3, 5)
  max_delay = rng.between(1, 3)
  for from in 0..count {
    for to in [from + 1, from + width] {
      if to >= count or (to == from + 1 and to % width == 0) { continue }
      costs = Costs { forward: 1, back: 1 }
      cables.push(Cable { ends: Ends { from, to }, costs, delay: rng.between(1, max_delay) * 1ms })
    }
  }

  timeline = List.filled_by(rng.between(2, 10), _ => Event {
    time: 500ms,
    fault: if rng.chance(0.7) {
      :cut(cables[rng.below(cables.size)].ends)
    } else {
      random_fault(edit rng, cables)
    },
  })

  Scenario {
    names: List.filled_by(count, id => "r{id}"),
    cables,
    timers,
    timeline,
    earliest_end: 500ms + rng.below(12) * 1ms,
  }
}

// A tree with long branches, and up to four more cables.
fn random_layout(count: Int, edit rng: random.Rng) -> List<Ends> {
  var layout = List<Ends>()
  for to in 1..count {
    layout.push(Ends { from: if rng.chance(0.7) { to - 1 } else { rng.below(to) }, to })
  }

  for _ in 0..rng.below(5) {
    to = rng.between(1, count - 1)
    layout.push_unique(Ends { from: rng.below(to), to })
  }

  layout
}

// The most that delays and twice the jitters add up to, on a path that visits no router twice.
pub fn crossing_time(cables: [Cable]) -> Duration {
  ends = cables.flat_map(cable => [cable.ends.from, cable.ends.to])
  ends.map(start => slowest_beyond([start], cables)).max() else 0s
}

fn slowest_beyond(path: [RouterId], cables: [Cable]) -> Duration {
  var slowest = 0s
  for cable in cables {
    for ends in [cable.ends, cable.ends.reversed()] {
      if ends.from != path.last() or path.has(ends.to) { continue }
      beyond = slowest_beyond(path + [ends.to], cables)
      slowest = max(slowest, cable.delay + cable.jitter * 2 + beyond)
    }
  }

  slowest
}

// When the routers have had time, after the last fault, to notice it, meet again, repeat what was
// lost, catch up and spread the news. An old description may have to cross to its origin first.
pub fn settled_at(scenario: Scenario) -> Duration {
  Timers { hello, dead, retransmit, .. } = scenario.timers
  slowest_cable = scenario.cables.map(cable => cable.delay + cable.jitter).max() else 0s
  meeting = dead + hello + retransmit + slowest_cable * 8
  (scenario.timeline.last()?.time else 0s) + meeting + crossing_time(scenario.cables) * 2
}

fn random_costs(edit rng: random.Rng) -> Costs {
  Costs { forward: rng.between(1, 3), back: rng.between(1, 3) }
}

fn random_fault(edit rng: random.Rng, cables: [Cable]) -> Fault {
  cable = cables[rng.below(cables.size)]
  ends = if rng.chance(0.5) { cable.ends } else { cable.ends.reversed() }
  match rng.below(12) {
    0 => :cut(ends)
    1 => :silence(ends)
    2 => :silence_one_way(ends)
    3 => :cost(ends, random_costs(edit rng))
    4 => :loss(ends, rng.below(4) * 20)
    5 => :crash(ends.from)
    6..=8 => :restart(ends.from)
    else => :repair(ends)
  }
}
