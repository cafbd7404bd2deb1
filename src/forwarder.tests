import ./link_map { Cost }
import ./samples { described, map_of }

// A forwarder for router 0, whose link to 1 gets a new cost at each of these times. Returns when
// routes were installed, and what the link cost in them.
fn installs(timers: SpfTimers, changes: [(Duration, Cost)]) -> List<(Duration, Int)> {
  var forwarder = Forwarder.new(timers), map = map_of([[], [(0, 1)]])
  var found = List<(Duration, Int)>(), done = 0
  loop {
    next_change = changes.get(done)?.0
    now = [next_change, forwarder.next_deadline()].filter_map(time => time).min() else return found
    if next_change == now {
      _ = map.learn(described(0, done + 2, [(1, changes[done].1)]), 1h)
      done += 1
    }

    if forwarder.follow(map, now) { found.push((now, forwarder.table(map, 0)[1].cost)) }
  }
}

test "changes share the calculation that's scheduled, even one for their own moment" {
  expect installs(SpfTimers { wait: 5s }, [(1s, 1), (3s, 2), (6s, 3), (7s, 4)])
    == [(6s, 3), (12s, 4)]
}

test "a refresh schedules nothing, but a change that's undone later is still calculated" {
  expect installs(SpfTimers { wait: 5s }, [(1s, 1), (10s, 1), (20s, 2), (21s, 1)])
    == [(6s, 1), (25s, 1)]
}

test "each calculation is installed in its turn, although newer ones are under way" {
  expect installs(SpfTimers { install: 10s }, [(1s, 1), (2s, 2), (3s, 1), (11s, 4)])
    == [(11s, 1), (12s, 2), (13s, 1), (21s, 4)]
}

test "the gap doubles up to max-hold" {
  changes = List.filled_by(20, at => (at * 1s, Cost(at + 1)))
  expect installs(SpfTimers { hold: 1s, max_hold: 5s }, changes).map(install => install.0)
    == [0s, 1s, 3s, 7s, 12s, 17s, 22s]
}

test "a change that comes twice max-hold after the last calculation starts the gaps again" {
  timers = SpfTimers { wait: 1s, hold: 2s, max_hold: 5s }
  expect installs(timers, [(0s, 1), (11s, 2), (13s, 3)]) == [(1s, 1), (12s, 2), (14s, 3)]
  expect installs(timers, [(0s, 1), (11s - 1us, 2), (13s, 3)])
    == [(1s, 1), (12s - 1us, 2), (16s - 1us, 3)]
}

test "a hold of zero never grows" {
  expect installs(SpfTimers { max_hold: 1h }, [(0s, 1), (1us, 2), (2us, 3)])
    == [(0s, 1), (1us, 2), (2us, 3)]
}

test "packets skip an installed next hop while either end doesn't advertise its link" {
  var map = map_of([[(1, 1), (2, 2)], [(0, 1), (2, 1)], [(0, 2), (1, 1)]])
  var forwarder = Forwarder.new(SpfTimers { wait: 1s })
  expect not forwarder.follow(map, 0s) and forwarder.table(map, 0).keys() == [0]
  expect forwarder.follow(map, 1s)
    and forwarder.table(map, 0) == routes.table_for(Topology.of(map), 0)
  expect not forwarder.is_busy()

  _ = map.learn(each(described(0, 2, [(2, 2)]), described(1, 2, [(2, 1)])), 1h)
  expect not forwarder.follow(map, 2s) and forwarder.is_busy()
  expect forwarder.table(map, 0)[1].next_hops == [] and forwarder.table(map, 0)[2].next_hops == [2]

  _ = map.learn(described(0, 3, [(1, 1), (2, 2)]), 1h)
  _ = map.learn(described(1, 3, [(0, 1)]), 1h)
  expect forwarder.table(map, 0)[2].next_hops == [1, 2]
}
