import random
import ./link_map { Cost }
import ./routes { Route }
import ./scenario { Ends }

data Trouble { cause: Cause, sources: List<RouterId> }

// Packets are bound for router 0, and every two routers have a cable.
data Layout {
  next_hops: List<List<RouterId>>,
  down: List<RouterId> = [],
  broken: List<(RouterId, RouterId)> = [],
}

fn Layout.ids(self) -> List<RouterId> { List.filled_by(@next_hops.size, id => RouterId(id)) }

fn Layout.troubles(self) -> List<Trouble> {
  tables = @next_hops.map(next_hops => {
    var table = Map<RouterId, Route>()
    if not next_hops.is_empty() { table[0] = Route { cost: 1, next_hops } }
    KeptTable { table }
  })

  wires = @ids().map(from => {
    Map.of(@ids().filter(to => to != from and not @broken.has((from, to))), to => (to, Cost(1)))
  })

  reality = Reality.new(@ids().map(id => not @down.has(id)), wires)
  var flow = Flow.new(0, tables.size, reality)
  flow.update(Change { is_everywhere: true }, [], 0, tables, reality).troubles
    .map((cause, sources) => Trouble { cause, sources })
    .filter(trouble => not trouble.sources.is_empty())
    .sorted_by(trouble => trouble.sources)
}

test "paths that split and meet again are no trouble" {
  expect Layout { next_hops: [[], [0], [1], [1], [2, 3]] }.troubles() == []
}

test "one bad choice among the next hops is enough for a loop" {
  expect Layout { next_hops: [[], [0, 2], [1], [2], [0]] }.troubles()
    == [Trouble { cause: :circle([1, 2]), sources: [1, 2, 3] }]
}

test "a loss names the place, and everyone who sends through it" {
  layout = Layout { next_hops: [[], [], [1, 3], [0], [5], [0]], down: [5], broken: [(3, 0)] }
  expect layout.troubles() == [
    Trouble { cause: :no_route(1), sources: [1, 2] },
    Trouble { cause: :broken_link(Ends { from: 3, to: 0 }), sources: [2, 3] },
    Trouble { cause: :router_down(Ends { from: 4, to: 5 }), sources: [4] },
  ]
}

test "packets for a router that's down are only reported if they loop" {
  expect Layout { next_hops: [[], [0], [3], [2], []], down: [0] }.troubles()
    == [Trouble { cause: :circle([2, 3]), sources: [2, 3] }]
}

fn Layout.passes(self, from: RouterId, to: RouterId) -> Bool {
  from != 0 and @next_hops[from].has(to) and @can_cross(from, to)
}

fn Layout.can_cross(self, from: RouterId, to: RouterId) -> Bool {
  not @down.has(from) and not @down.has(to) and not @broken.has((from, to))
}

// Whether some walk of up to `steps` steps leads from one router to another.
fn Layout.leads(self, from: RouterId, to: RouterId, steps: Int, by_tables: Bool) -> Bool {
  from == to
    or (steps > 0 and @ids().any(next => {
      may_step = if by_tables {
        @passes(from, next)
      } else {
        @can_cross(from, next) and @can_cross(next, from)
      }

      may_step and @leads(next, to, steps - 1, by_tables)
    }))
}

// What can happen to a packet from one source, found by following it.
fn Layout.fates(self, source: RouterId) -> Set<Cause> {
  var fates = Set<Cause>()
  could_arrive = @leads(source, 0, 4, false)
  for at in @ids().filter(at => at != 0 and not @down.has(at) and @leads(source, at, 4, true)) {
    circle = @ids().filter(other => @leads(at, other, 4, true) and @leads(other, at, 4, true))
    if circle.size > 1 { fates.add(Cause.circle(circle)) }
    if not could_arrive { continue }

    if @next_hops[at].is_empty() { fates.add(Cause.no_route(at)) }
    for to in @next_hops[at].filter(to => not @can_cross(at, to)) {
      hop = Ends { from: at, to }
      fates.add(if @broken.has((at, to)) { Cause.broken_link(hop) } else { Cause.router_down(hop) })
    }
  }

  fates
}

test "the troubles agree with following each packet" (seed: u32) {
  var rng = random.new(seed)
  ids: List<RouterId> = [0, 1, 2, 3, 4]
  layout = Layout {
    next_hops: ids.map(from => ids.filter(to => to != from and rng.chance(0.35))),
    down: ids.filter(_ => rng.chance(0.15)),
    broken: ids.flat_map(from => ids.filter(_ => rng.chance(0.25)).map(to => (from, to))),
  }

  troubles = layout.troubles()
  for source in ids {
    found = troubles.filter(trouble => trouble.sources.has(source)).map(trouble => trouble.cause)
    expect Set.of(found) == layout.fates(source) and Set.of(found).size == found.size
  }
}
