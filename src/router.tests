// These tests play the part of router 0's neighbors, 1 and 2.
import ./protocol { Ticket }
import ./samples { described }

const own_boot = 7
const neighbors_boot = 99
const first_ticket = Ticket { boot: own_boot, count: 1 }

fn started() -> Router {
  interfaces = [Interface { neighbor: 1, cost: 10 }, Interface { neighbor: 2, cost: 20 }]
  var router = Router.new(0, own_boot, interfaces, Timers {}, 0s)
  _ = router.poll(0s)
  router
}

// Hands the router one packet, and returns what it then sends.
fn Router.answer(edit self, from: RouterId, packet: Packet, now: Duration = 0s) -> List<Outgoing> {
  @receive(Sender { id: from, boot: neighbors_boot, sent_at: now }, packet, now)
  @poll(now)
}

fn Router.links(self) -> List<(RouterId, Cost)> { @own().links.map((id, cost) => (id, cost)) }

fn to(neighbor: RouterId, take packet: Packet) -> Outgoing { Outgoing { to: neighbor, packet } }

fn update(description: Frozen<Description>, lifetime: Duration = 1h) -> Packet {
  :update([Advert { description, lifetime }])
}

fn acknowledgment(description: Description) -> Packet { :acknowledgment([description.version]) }

// A router that advertises both of its links, and is waiting for nothing.
fn connected() -> Router {
  var router = started()
  for neighbor in 1..=2 {
    _ = router.answer(neighbor, :hello(true))
    _ = router.answer(neighbor, :inventory_reply(first_ticket, []))
  }

  for neighbor in 1..=2 { _ = router.answer(neighbor, acknowledgment(router.own())) }
  router
}

test "a router greets every neighbor on time, and says whom it hears" {
  var router = started()
  expect router.answer(1, :hello(false), 1s) == [to(1, :hello(true))]
  expect router.next_deadline() == 10s
  expect router.poll(10s) == [to(1, :hello(true)), to(2, :hello(false))]
}

test "a link isn't advertised while only one end hears the other" {
  var router = started()
  _ = router.answer(1, :hello(false))
  expect router.links() == []
}

test "a neighbor that stops hearing the router is withdrawn" {
  var router = connected()
  expect router.links() == [(1, 10), (2, 20)]
  _ = router.answer(1, :hello(false))
  expect router.links() == [(2, 20)]
}

test "a silent neighbor is withdrawn after exactly the dead interval" {
  var router = connected()
  _ = router.answer(2, :hello(true), 40s - 1us)
  expect router.links() == [(1, 10), (2, 20)] and router.next_deadline() == 40s
  _ = router.poll(40s)
  expect router.links() == [(2, 20)]
}

test "a lost carrier and a new cost are described at once, under the next number" {
  var router = connected()
  number = router.number()
  router.lose_carrier(1)
  router.set_cost(2, 5)
  _ = router.poll(1s)
  expect router.links() == [(2, 5)] and router.number() == number + 1

  router.regain_carrier(1)
  expect router.poll(2s) == [to(1, :hello(false))]
}

test "a new description is acknowledged, and flooded to the others until they acknowledge it" {
  var router = connected()
  fresh = described(9, 4, [(1, 1)])
  expect router.answer(1, update(fresh), 1s)
    == [to(1, acknowledgment(fresh.value)), to(2, update(fresh))]
  expect router.next_deadline() == 6s
  expect router.poll(6s) == [to(2, update(fresh, 1h - 5s))]
  expect router.answer(2, acknowledgment(fresh.value), 7s) == []
  expect router.poll(11s) == [to(1, :hello(true)), to(2, :hello(true))]
}

test "a repeat is acknowledged and goes no further, and it shows that the sender has it" {
  var router = connected()
  fresh = described(9, 4, [])
  _ = router.answer(1, update(fresh))
  expect router.answer(2, update(fresh)) == [to(2, acknowledgment(fresh.value))]
  expect router.poll(5s) == []
}

test "a neighbor that sends an older description gets the newer one" {
  var router = connected()
  newer = described(9, 4, [])
  older = described(9, 3, [(1, 1)])
  _ = router.answer(1, update(newer))
  expect router.answer(1, update(older))
    == [to(1, acknowledgment(older.value)), to(1, update(newer))]
}

test "a late acknowledgment doesn't stop the flooding of a later description" {
  var router = connected()
  older = described(9, 3, [])
  newer = described(9, 4, [])
  _ = router.answer(1, update(older))
  _ = router.answer(1, update(newer), 4s)
  _ = router.answer(2, acknowledgment(older.value), 4s)
  expect router.poll(5s) == [to(2, update(newer, 1h - 1s))]
}

test "nothing is taken from a router that isn't yet a neighbor, or sent to one that's gone" {
  var router = connected()
  _ = router.answer(1, update(described(9, 1, [])))
  router.lose_carrier(2)
  expect router.answer(2, update(described(8, 1, [])), 5s).all(sent => sent.to == 1)
  expect not router.map.held.has(8)
}

test "a new neighbor's link is advertised only once the router has caught up" {
  var router = started()
  inventory = Packet.inventory(first_ticket, [router.own().version])
  expect router.answer(1, :hello(true)) == [to(1, :hello(true)), to(1, inventory)]
  expect router.poll(5s) == [to(1, inventory)]

  lacked = described(9, 4, [])
  request = Packet.request([lacked.version])
  expect router.answer(1, :inventory_reply(first_ticket, [lacked.version]), 6s) == [to(1, request)]
  expect router.poll(10s).has(to(1, request))
  expect router.links() == []

  advert = Advert { description: lacked, lifetime: 1h }
  _ = router.answer(1, :answer([lacked.version], [advert]), 11s)
  expect router.links() == [(1, 10)] and router.map.version_of(9) == lacked.version
}

test "an inventory gets one in reply, and a request for just what the map lacks" {
  var router = connected()
  for origin in 6..=8 { _ = router.answer(2, update(described(origin, 2, []))) }
  ticket = Ticket { boot: 99, count: 3 }
  theirs = [(6, 1), (7, 2), (8, 3), (9, 1)].map(
    ((origin, number)) => described(origin, number, []).version
  )
  expect router.answer(2, :inventory(ticket, theirs))
    == [to(2, :inventory_reply(ticket, router.map.inventory())), to(2, :request(theirs[2..]))]
}

test "a request is answered with the latest that's held, even if that's nothing" {
  var router = connected()
  latest = described(9, 5, [])
  _ = router.answer(2, update(latest))
  requested: List<Version> = [described(8, 1, []).version, described(9, 4, []).version]
  expect router.answer(2, :request(requested), 1s)
    == [to(2, :answer(requested, [Advert { description: latest, lifetime: 1h - 1s }]))]
}

test "a late reply to an earlier exchange doesn't finish this one" {
  var router = connected()
  router.lose_carrier(1)
  _ = router.answer(1, :hello(true))
  _ = router.answer(1, :inventory_reply(each(first_ticket, Ticket { boot: 6, count: 2 }), []))
  expect router.links() == [(2, 20)]
}

test "a packet from another boot of a neighbor starts a new exchange, and so does the next one" {
  var router = connected()
  fresh = described(9, 4, [])
  router.receive(Sender { id: 1, boot: neighbors_boot + 1, sent_at: 0s }, update(fresh), 0s)
  sent = router.poll(0s)
  second = Ticket { boot: own_boot, count: 2 }
  expect router.map.held.has(9) and sent.has(to(1, :inventory(second, router.map.inventory())))
  expect router.links() == [(2, 20)]

  third = Ticket { boot: own_boot, count: 3 }
  expect router.answer(1, :inventory_reply(second, []))
    == [to(1, :inventory(third, router.map.inventory()))]
  _ = router.answer(1, :inventory_reply(third, []))
  expect router.links() == [(1, 10), (2, 20)]
}

test "a packet that overtakes a greeting shows that the neighbor hears the router" {
  var router = started()
  _ = router.answer(1, :hello(false))
  ticket = Ticket { boot: neighbors_boot, count: 1 }
  expect router.answer(1, :inventory(ticket, [])) == [
    to(1, :inventory_reply(ticket, router.map.inventory())),
    to(1, :inventory(first_ticket, router.map.inventory())),
  ]
}

test "a greeting that has been overtaken only keeps the neighbor alive" {
  var router = connected()
  _ = router.answer(1, :acknowledgment([]), 2s)
  boot = Boot(each(neighbors_boot, neighbors_boot + 1))
  router.receive(Sender { id: 1, boot, sent_at: 1s }, :hello(false), 3s)
  expect router.poll(3s) == []
  _ = router.poll(43s - 1us)
  expect router.links() == [(1, 10)]
}

test "an update that has been overtaken is taken, unless its sender has since restarted" {
  var router = connected()
  _ = router.answer(1, :hello(true), 2s)
  boot = Boot(each(neighbors_boot, neighbors_boot + 1))
  router.receive(Sender { id: 1, boot, sent_at: 1s }, update(described(9, 4, [])), 3s)
  _ = router.poll(3s)
  expect router.map.held.has(9) == (boot == neighbors_boot) and router.links().size == 2
}

test "a restarted router replaces its old description with a higher-numbered one" {
  var router = connected()
  number = router.number() + each(0, 1, 50)
  version = Version { origin: 0, number, boot: each(own_boot - 1, own_boot + 1) }
  stale = Frozen.of(Description { version, links: Map.of_pairs([(5, 1)]) })
  sent = router.answer(
    1,
    each(
      update(stale),
      :answer([], [Advert { description: stale, lifetime: 1h }]),
      :inventory(first_ticket, [version]),
      :inventory_reply(first_ticket, [version]),
    ),
  )

  expect router.number() == number + 1 and router.links() == [(1, 10), (2, 20)]
  replacement = update(router.map.held[0].description)
  expect sent.has(to(1, replacement)) and sent.has(to(2, replacement))
}

test "an old description with a lower number is answered with the current one" {
  var router = connected()
  current = copy router.map.held[0].description
  expect router.answer(1, update(described(0, 1, []))).has(to(1, update(current)))
  expect router.own().version == current.version
}

test "a router that hears its current description back issues no other" {
  var router = connected()
  current = copy router.map.held[0].description
  expect router.answer(1, update(current)) == [to(1, acknowledgment(current.value))]
}

test "an unchanged description is issued again after the refresh interval" {
  var router = started()
  _ = router.poll(30m - 1us)
  expect router.number() == 1 and router.next_deadline() == 30m
  _ = router.poll(30m)
  expect router.number() == 2
}

test "a description that ages out is no longer flooded, and a lower number can take its place" {
  var router = connected()
  abandoned = described(9, 50, [])
  _ = router.answer(1, update(abandoned, 3s))
  expect router.next_deadline() == 3s

  request = Packet.request([abandoned.version])
  expect router.poll(3s) == [to(1, request), to(2, request)]
  expect not router.map.held.has(9) and router.links().size == 2

  live = described(9, 2, [])
  _ = router.answer(
    1,
    :answer([abandoned.version], [Advert { description: live, lifetime: 1h }]),
    4s,
  )
  expect router.map.version_of(9) == live.version
}

test "a description with no time left is acknowledged, and replaces nothing" {
  var router = connected()
  live = described(9, 2, [])
  spent = described(9, 50, [])
  _ = router.answer(1, update(live))
  expect router.answer(1, update(spent, 0s)) == [to(1, acknowledgment(spent.value))]
  expect router.map.version_of(9) == live.version
}

test "the time that it takes to cross a link counts against a description's life" {
  var router =
    Router.new(0, own_boot, [Interface { neighbor: 1, cost: 1, transit: 2s }], Timers {}, 0s)
  _ = router.answer(1, :hello(true))
  sent = router.answer(1, :inventory_reply(first_ticket, []))
  expect sent == [to(1, update(router.map.held[0].description, 1h - 2s))]
}
