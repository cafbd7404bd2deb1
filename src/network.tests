import ./link_map { Description, Version }
import ./parser
import ./routes { Route, Table }
import ./snapshot { Snapshot }
import ./storms { calm_at }
import ./truth { Truth }

const square = """
  routers A B C D
  link A B 1
  link B C 1
  link C D 1
  link D A 1

  """

const a = 0
const b = 1
const c = 2
const d = 3

fn square_with(timeline: Str) -> Network { Network.new(parser.parse(square + timeline), 1) }

fn Network.run_until(edit self, time: Duration) {
  while @step(time) is not none {}
}

fn Network.router(self, id: RouterId) -> read Router { @routers[id] else panic("it's running") }

fn Network.hops(self, from: RouterId, to: RouterId) -> List<RouterId> {
  @router(from).table().get(to)?.next_hops else []
}

test "the ends of a cut cable know at once, and the others when the news arrives" {
  var network = square_with("at 5s cut B C\nat 6s repair B C")
  network.run_until(5s)
  expect network.hops(b, c) == [a] and network.hops(a, c) == [b, d]
  network.run_until(5s + 1ms)
  expect network.hops(a, c) == [d]
  network.run_until(6s + 10ms)
  expect network.hops(b, c) == [c] and network.hops(a, c) == [b, d]
}

test "a silent failure is noticed a dead interval after the last greeting" {
  var network = square_with("at 15s {each("silence B C", "silence C B one-way", "crash C")}")
  network.run_until(50s)
  expect network.hops(b, c) == [c]
  network.run_until(50s + 1ms)
  expect not network.hops(b, c).has(c)
}

test "a link that works one way is used in neither" {
  var network = square_with("at 15s silence B C one-way")
  network.run_until(2m)
  expect network.hops(b, c) == [a] and network.hops(c, b) == [d]
}

test "each direction of a link has its own cost" {
  var network = square_with("at 5s cost A B 9 2")
  network.run_until(6s)
  expect network.router(a).table()[b] == Route { cost: 3, next_hops: [d] }
  expect network.router(b).table()[a] == Route { cost: 2, next_hops: [a] }
}

test "a restarted router's new description replaces the old one everywhere" {
  var network = square_with("at 1s cost A B 2\nat 2s cost A B 3\nat 5s restart A")
  network.run_until(4s)
  before = network.router(a).number()
  network.run_until(6s)
  expect network.router(a).number() > before
  expect network.router(c).map.version_of(a) == network.router(a).map.version_of(a)
  expect network.hops(c, a) == [d]
}

test "a crashed router's description lasts for max-age, and the others' are refreshed" {
  var network = square_with("at 5s cost A B 2\nat 6s crash A")
  network.run_until(1h + 5s - 1us)
  expect network.router(c).map.held.has(a) and network.hops(c, a) == []
  network.run_until(1h + 5s)
  expect [b, c, d].all(id => network.router(id).map.held.keys().sorted() == [b, c, d])
  network.run_until(5h)
  expect network.hops(b, d) == [c]
}

test "a packet that's on a cable when it breaks is lost" {
  text = "routers A B\nlink A B 1 delay 1s\nat 100ms silence A B\nat 200ms repair A B"
  var network = Network.new(parser.parse(text), 1)
  network.run_until(10s)
  expect network.router(a).number() == 1
  network.run_until(20s)
  expect network.hops(a, b) == [b]
}

fn Network.expect_tables_match(self, truth: Truth) {
  for id, router in @routers {
    expect (router is not none) == truth.is_running[id]
    if router is some(running) { expect running.table() == truth.table(id) }
  }
}

test "after any faults, the tables soon match the network, and stay so as the abandoned age out" (
  seed: u32,
) {
  scenario = storms.storm(seed)
  truth = Truth.at(scenario, calm_at)
  var network = Network.new(scenario, seed)

  // That's a dead interval and a few round trips. It's too soon to count on a refresh.
  for seconds in 7..=45 {
    network.run_until(calm_at + seconds * 1s)
    network.expect_tables_match(truth)
  }

  for router in network.routers {
    running = router else continue
    expect Set.of(running.map.held.keys()) == Set.of(truth.table(running.id).keys())
  }
}

test "an old description that ages out on its way to a restarted router hides nothing" {
  // Only D still has A's high-numbered description, which lasts until 63s.
  scenario = parser.parse("""
    routers A B C D
    link A B 1 delay 100ms
    link B C 1 delay 100ms
    link C D 1 delay 100ms
    timers refresh 50s max-age 60s
    at 1s cost A B 2
    at 2s cost A B 3
    at 3s cost A B 4
    at 5s cut C D
    at 40s restart A
    at 40s restart B
    at 40s restart C
    at {62_000 + each(0..20) * 50}ms repair C D
    """)
  var network = Network.new(scenario, 1)
  network.run_until(66s)
  network.expect_tables_match(Truth.at(scenario, 66s))
}

test "a restarted router gets the news that it was passing on when it restarted" {
  // B hears of D first, and tells A. With some seeds, that arrives after the two have met again.
  scenario = parser.parse("""
    routers A B C D
    link A B 1 jitter 100ms
    link B C 1
    link A C 1 delay 150ms
    link C D 1
    at 0s cut C D
    at 1m repair C D
    at 60.01s cut B C
    at 60.01s restart B
    """)
  var network = Network.new(scenario, each(1..=200))
  network.run_until(scenario.earliest_end)
  network.expect_tables_match(Truth.at(scenario, scenario.earliest_end))
}

// Each running router has the true description of each router that it has a working path to.
fn Network.expect_true_maps(self, ids: [RouterId], truth: Truth, tables: [Table]) {
  for id in ids {
    router = @routers[id] else continue
    for origin, _ in tables[id] {
      links = router.map.held.get(origin)?.description.links
      expect links == truth.links_of(origin)
    }
  }
}

// Runs the scenario, and checks every map at every moment from `start` to its end.
fn expect_true_maps_from(start: Duration, scenario: Scenario, seed: Int) -> Network {
  truth = Truth.at(scenario, start)
  ids = List.filled_by(scenario.names.size, id => RouterId(id))
  tables = ids.map(id => truth.table(id))

  var network = Network.new(scenario, seed)
  network.run_until(start)
  network.expect_true_maps(ids, truth, tables)
  while network.step(scenario.earliest_end) is some(step) {
    network.expect_true_maps(step.involved, truth, tables)
  }

  network.expect_tables_match(truth)
  network
}

test "with the shortest dead interval, routers learn the network with no help from a refresh" (
  seed: u32,
) {
  var scenario = storms.storm_at_the_edge(seed, 16)
  scenario.timers = Timers { ..scenario.timers, refresh: 24h, max_age: 48h }
  _ = expect_true_maps_from(storms.settled_at(scenario), scenario, seed)
}

// Gives most packets no jitter at all, so that the rest, which are mostly sent just before a fault,
// are overtaken by whole conversations. The cables allow such a run, but would hardly ever draw
// one.
fn Network.run_with_stragglers(edit self, time: Duration, jitter: Duration) {
  while @next_time() is some(next) and next <= time {
    is_fault_near = @faults.first() is some(event) and event.time <= next + 10ms
    chance = if is_fault_near { 0.6 } else { 0.1 }
    for edit wires in @wires {
      for _, edit wire in wires {
        wire.jitter = if @rng.chance(chance) { jitter } else { 0s }
      }
    }

    _ = @step(time)
  }
}

// Neighbors agree even about routers that they can't reach, since those may come back.
fn Network.expect_neighbors_agree(self, truth: Truth) {
  for (from, to), _ in truth.costs {
    if truth.link(from, to) is none { continue }
    expect Set.of(@router(from).map.inventory()) == Set.of(@router(to).map.inventory())
  }
}

// Checks the maps at the last moment before each burst, and before the end. `check` may add to
// that.
fn expect_calm_between_bursts(
  scenario: Scenario,
  seed: Int,
  has_stragglers: Bool,
  check: fn(Network),
) {
  ids = List.filled_by(scenario.names.size, id => RouterId(id))
  var network = Network.new(scenario, seed), time = storms.burst_interval - 1us
  while time < scenario.earliest_end {
    if has_stragglers {
      network.run_with_stragglers(time, scenario.cables[0].jitter)
    } else {
      network.run_until(time)
    }

    truth = Truth.at(scenario, time)
    network.expect_neighbors_agree(truth)
    network.expect_true_maps(ids, truth, ids.map(id => truth.table(id)))
    check(network)
    time += storms.burst_interval
  }
}

test "however late a packet is, neighbors end up with the same map, and it's right" (seed: u32) {
  expect_calm_between_bursts(storms.bursts(seed), seed, has_stragglers: true, check: _ => {})
}

test "in whatever order packets arrive, no link waits for a timer" (seed: u32) {
  scenario = storms.bursts_with_no_timers(seed)
  expect_calm_between_bursts(scenario, seed, each(false, true), network => {
    // No router has anything to send again, and none is still talking.
    for id in 0..network.routers.size {
      expect network.router(id).next_deadline() >= scenario.timers.hello
    }

    expect network.agenda.unordered().all(scheduled => scheduled.arrival is :alarm)
  })
}

test "with the shortest max-age, live descriptions stay and abandoned ones go" (seed: u32) {
  scenario = storms.storm_at_the_edge(seed, 12)

  // By then, the descriptions that the faults delayed or shortened have been replaced.
  steady_at = storms.settled_at(scenario) + scenario.timers.max_age
  network = expect_true_maps_from(steady_at, scenario, seed)

  truth = Truth.at(scenario, scenario.earliest_end)
  for router in network.routers {
    running = router else continue
    expect Set.of(running.map.held.keys()) == Set.of(truth.table(running.id).keys())
  }
}

test "whatever the timers, no copy of a description lasts for max-age from when it was issued" (
  seed: u32,
) {
  scenario = storms.storm_past_the_edge(seed, 8)
  var network = Network.new(scenario, seed), issued_at = Map<Version, Duration>()
  while network.step(scenario.earliest_end) is some(step) {
    for id in step.involved {
      var version = network.routers[id]?.map.version_of(id) else continue
      while version.number > 0 and not issued_at.has(version) {
        issued_at[version] = network.now
        version.number -= 1
      }
    }

    // A router that isn't woken in time is caught here too, since all of them are checked.
    for router in network.routers {
      running = router else continue
      for _, entry in running.map.held {
        last_moment = issued_at[entry.description.version] + scenario.timers.max_age
        expect network.now < entry.expires_at <= last_moment
      }
    }
  }
}

test "whatever the timers, all the copies of a version have the same links" (seed: u32) {
  scenario = storms.storm_past_the_edge(seed, 8)
  var network = Network.new(scenario, seed), first_seen = Map<Version, Frozen<Description>>()
  while network.step(scenario.earliest_end) is some(step) {
    for id in step.involved {
      router = network.routers[id] else continue
      for _, entry in router.map.held {
        description = entry.description
        expect first_seen.get_or_insert(description.version, description).links == description.links
      }
    }
  }
}

// Tries each description on a copy of its receiver's map. The timeline says which have been lost.
fn Network.news_by_model(self, scenario: Scenario) -> List<Delivery> {
  var news = List<Delivery>()
  for scheduled in @agenda.unordered() {
    :packet(from, packet) = scheduled.arrival else continue
    receiver = @routers[scheduled.router] else continue
    ends = Ends { from: from.id, to: receiver.id }
    is_lost = scenario.timeline.any(event => {
      from.sent_at < event.time <= @now and match event.fault {
        :cut(broken) | :silence(broken) => broken == ends or broken == ends.reversed()
        :silence_one_way(broken) => broken == ends
        else => false
      }
    })

    for advert in packet.adverts() {
      origin = advert.description.version.origin
      if is_lost or advert.lifetime <= 0s or origin == receiver.id { continue }
      var map = copy receiver.map
      _ = map.learn(advert.description, 0s)
      if not Snapshot.of(receiver.map).changes_on(map).is_empty() {
        news.push(Delivery { time: scheduled.time, receiver: receiver.id, advert })
      }
    }
  }

  news
}

test "news is found on a cable whenever a model finds some" (seed: u32) {
  scenario = storms.storm_with_no_end(seed)
  var network = Network.new(scenario, seed)
  while network.step(scenario.earliest_end) is not none {
    expected = network.news_by_model(scenario)
    expect if network.find_news() is some(news) { expected.has(news) } else { expected.is_empty() }
  }
}

// For how long, after `start`, A has no route to B.
fn time_without_route(text: Str, start: Duration) -> Duration {
  scenario = parser.parse(text)
  var network = Network.new(scenario, 1), total = 0s, since = start
  network.run_until(start)
  loop {
    has_route = not network.hops(a, b).is_empty()
    until = if network.step(scenario.earliest_end) is none { none } else { some(network.now) }
    if not has_route { total += (until else scenario.earliest_end) - since }
    since = until else return total
  }
}

fn gaps_on_a_slow_line(max_age: Str) -> Duration {
  line = "routers A B C\nlink A C 1 delay 600ms\nlink C B 1 delay 600ms\nend 3m"
  time_without_route("{line}\ntimers refresh 60s max-age {max_age}", 10s)
}

// A's copy is due to be replaced twice before the end.
test gaps_on_a_slow_line {
  "61s"        => 400ms
  "61.199999s" => 2us
  "61.2s"      => 0s
}

fn has_gaps_with_jitter(timers: Str) -> Bool {
  pair = "routers A B\nlink A B 1 delay 5us jitter 3us\nend 20ms"
  time_without_route("{pair}\ntimers {timers}", 1ms) > 0s
}

// Each condition in NOTES.md is needed in full: one microsecond less, and routes are lost.
test has_gaps_with_jitter {
  "hello 20us dead 23us retransmit 20us"                           => false
  "hello 20us dead 22us retransmit 20us"                           => true
  "hello 20us dead 23us retransmit 20us refresh 50us max-age 61us" => false
  "hello 20us dead 23us retransmit 20us refresh 50us max-age 60us" => true
}
