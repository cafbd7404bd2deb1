// These tests play the part of router 0's neighbors, 1 and 2.

const own_boot = 7

fn started() -> Router {
  interfaces = [Interface { neighbor: 1, cost: 10 }, Interface { neighbor: 2, cost: 20 }]
  var router = Router.new(0, own_boot, interfaces, Timers {}, 0s)
  _ = router.poll(0s)
  router
}

// Hands the router one packet, and returns what it then sends.
fn Router.answer(edit self, from: RouterId, packet: Packet, now: Duration = 0s) -> List<Outgoing> {
  @receive(from, packet, now)
  @poll(now)
}

fn Router.links(self) -> List<(RouterId, Cost)> { @own().links.map((id, cost) => (id, cost)) }

fn to(neighbor: RouterId, take packet: Packet) -> Outgoing { Outgoing { to: neighbor, packet } }

// A router that advertises both of its links.
fn connected() -> Router {
  var router = started()
  for neighbor in 1..=2 { _ = router.answer(neighbor, :hello(true)) }
  router
}

test "a router greets every neighbor on time, and says whom it hears" {
  var router = started()
  expect router.answer(1, :hello(false), 1s) == [to(1, :hello(true))]
  expect router.next_deadline() == 10s
  expect router.poll(10s) == [to(1, :hello(true)), to(2, :hello(false))]
}

test "a link isn't advertised while only one end hears the other" {
  var router = started()
  _ = router.answer(1, :hello(false))
  expect router.links() == []
}

test "a neighbor that stops hearing the router is withdrawn" {
  var router = connected()
  expect router.links() == [(1, 10), (2, 20)]
  _ = router.answer(1, :hello(false))
  expect router.links() == [(2, 20)]
}

test "a silent neighbor is withdrawn after exactly the dead interval" {
  var router = connected()
  _ = router.answer(2, :hello(true), 40s - 1us)
  expect router.links() == [(1, 10), (2, 20)] and router.next_deadline() == 40s
  _ = router.poll(40s)
  expect router.links() == [(2, 20)]
}

test "a lost carrier and a new cost are described at once, under the next number" {
  var router = connected()
  number = router.own().version.number
  router.lose_carrier(1)
  router.set_cost(2, 5)
  _ = router.poll(1s)
  expect router.links() == [(2, 5)] and router.own().version.number == number + 1

  router.regain_carrier(1)
  expect router.poll(2s) == [to(1, :hello(false))]
}
