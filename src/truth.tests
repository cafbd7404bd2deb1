// A slow, plain model of the state that a scenario's faults leave the network in, and of its
// cheapest routes. It shares no code with the simulator or the routers.
import ./link_map { Cost, RouterId }
import ./routes { Route, Table }
import ./scenario { Costs, Ends, Scenario }

pub data Truth {
  is_running: List<Bool>,
  costs: Map<(RouterId, RouterId), Int> = Map(),
  broken: Set<(RouterId, RouterId)> = Set(),
}

pub fn Truth.at(scenario: Scenario, time: Duration) -> Truth {
  var truth = Truth { is_running: List.filled(scenario.names.size, true) }
  for cable in scenario.cables { truth.set_costs(cable.ends, cable.costs) }
  for event in scenario.timeline.filter(event => event.time <= time) {
    match event.fault {
      :cut(e) | :silence(e) => truth.broken.extend([(e.from, e.to), (e.to, e.from)])
      :silence_one_way(e) => truth.broken.add((e.from, e.to))
      :repair(e) => truth.broken.remove_all(Set.of([(e.from, e.to), (e.to, e.from)]))
      :cost(ends, costs) => truth.set_costs(ends, costs)
      :loss(_, _) => {}
      :crash(id) => truth.is_running[id] = false
      :restart(id) => truth.is_running[id] = true
    }
  }

  truth
}

fn Truth.set_costs(edit self, ends: Ends, costs: Costs) {
  @costs[(ends.from, ends.to)] = costs.forward
  @costs[(ends.to, ends.from)] = costs.back
}

// The cost of a link that works both ways, between routers that are running.
pub fn Truth.link(self, from: RouterId, to: RouterId) -> Int? {
  if not @is_running[from] or not @is_running[to] { return none }
  if @broken.has((from, to)) or @broken.has((to, from)) { return none }
  @costs.get((from, to))
}

// What a router's description should say.
pub fn Truth.links_of(self, from: RouterId) -> Map<RouterId, Cost> {
  var links = Map<RouterId, Cost>()
  for to in 0..@is_running.size {
    if @link(from, to) is some(cost) { links[to] = cost }
  }

  links
}

// The cheapest cost for each pair that has a path, by Floyd and Warshall's algorithm.
pub fn Truth.distances(self) -> Map<(RouterId, RouterId), Int> {
  count = @is_running.size
  var best = Map<(RouterId, RouterId), Int>()
  for from in 0..count {
    if @is_running[from] { best[(from, from)] = 0 }
    for to in 0..count {
      if @link(from, to) is some(cost) { best[(from, to)] = cost }
    }
  }

  for via in 0..count {
    for from in 0..count {
      for to in 0..count {
        cost = (best.get((from, via)) else continue) + (best.get((via, to)) else continue)
        best[(from, to)] = min(cost, best.get((from, to)) else cost)
      }
    }
  }

  best
}

pub fn Truth.table(self, source: RouterId) -> Table {
  distances = @distances()
  ids = List.filled_by(@is_running.size, id => RouterId(id))
  Map.of_pairs(ids.filter_map(to => {
    cost = try distances.get((source, to))
    next_hops = ids.filter(hop => {
      @link(source, hop) is some(first) and distances.get((hop, to)) == cost - first
    })

    (to, Route { cost, next_hops })
  }))
}
