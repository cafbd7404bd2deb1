import ./parser
import ./routes { Route }

const square = """
  routers A B C D
  link A B 1
  link B C 1
  link C D 1
  link D A 1

  """

const a = 0
const b = 1
const c = 2
const d = 3

fn square_with(timeline: Str) -> Network { Network.new(parser.parse(square + timeline), 1) }

fn Network.run_until(edit self, time: Duration) {
  while @step(time) is not none {}
}

fn Network.router(self, id: RouterId) -> read Router { @routers[id] else panic("it's running") }

fn Network.hops(self, from: RouterId, to: RouterId) -> List<RouterId> {
  @router(from).table().get(to)?.next_hops else []
}

test "the ends of a cut cable know at once, and the others when the news arrives" {
  var network = square_with("at 5s cut B C\nat 6s repair B C")
  network.run_until(5s)
  expect network.hops(b, c) == [a] and network.hops(a, c) == [b, d]
  network.run_until(5s + 1ms)
  expect network.hops(a, c) == [d]
  network.run_until(6s + 10ms)
  expect network.hops(b, c) == [c] and network.hops(a, c) == [b, d]
}

test "a silent failure is noticed a dead interval after the last greeting" {
  var network = square_with("at 15s {each("silence B C", "silence C B one-way", "crash C")}")
  network.run_until(50s)
  expect network.hops(b, c) == [c]
  network.run_until(50s + 1ms)
  expect not network.hops(b, c).has(c)
}

test "a link that works one way is used in neither" {
  var network = square_with("at 15s silence B C one-way")
  network.run_until(2m)
  expect network.hops(b, c) == [a] and network.hops(c, b) == [d]
}

test "each direction of a link has its own cost" {
  var network = square_with("at 5s cost A B 9 2")
  network.run_until(6s)
  expect network.router(a).table()[b] == Route { cost: 3, next_hops: [d] }
  expect network.router(b).table()[a] == Route { cost: 2, next_hops: [a] }
}

test "a restarted router's new description replaces the old one everywhere" {
  var network = square_with("at 1s cost A B 2\nat 2s cost A B 3\nat 5s restart A")
  network.run_until(4s)
  before = network.router(a).number()
  network.run_until(6s)
  expect network.router(a).number() > before
  expect network.router(c).map.version_of(a) == network.router(a).map.version_of(a)
  expect network.hops(c, a) == [d]
}

test "a crashed router's description lasts for max-age, and the others' are refreshed" {
  var network = square_with("at 5s cost A B 2\nat 6s crash A")
  network.run_until(1h + 5s - 1us)
  expect network.router(c).map.held.has(a) and network.hops(c, a) == []
  network.run_until(1h + 5s)
  expect [b, c, d].all(id => network.router(id).map.held.keys().sorted() == [b, c, d])
  network.run_until(5h)
  expect network.hops(b, d) == [c]
}

test "a packet that's on a cable when it breaks is lost" {
  text = "routers A B\nlink A B 1 delay 1s\nat 100ms silence A B\nat 200ms repair A B"
  var network = Network.new(parser.parse(text), 1)
  network.run_until(10s)
  expect network.router(a).number() == 1
  network.run_until(20s)
  expect network.hops(a, b) == [b]
}
