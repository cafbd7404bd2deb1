// The network as it really is, whatever the routers believe.
import ./link_map { Cost, Description, RouterId, Version }
import ./scenario { Ends }
import ./topology { Topology }
import ./walks

pub type Reality {
  pub readonly is_running: List<Bool>,
  // The directions of cables that aren't broken, by sender.
  pub readonly wires: List<Map<RouterId, Cost>>,
  working: List<List<RouterId>>,  // the neighbors that each router has a working link to
  regions: List<RouterId?>,       // equal for routers that have a working path between them
}
  claim @wires.size == @is_running.size
    and @working.size == @wires.size
    and @regions.size == @wires.size
  claim every from: RouterId {
    every to: RouterId {
      walks.points(@working, from, to) == works(@is_running, @wires, from, to)
    }
  }
  claim every a in 0..@regions.size {
    every b in 0..@regions.size { (@regions[a] == @regions[b]) == walks.leads(@working, a, b) }
  }

// Whether two routers are up, and their cable works both ways.
spec fn works(is_running: [Bool], wires: [Map<RouterId, Cost>], a: RouterId, b: RouterId) -> Bool {
  a < min(is_running.size, wires.size)
    and b < min(is_running.size, wires.size)
    and is_running[a]
    and is_running[b]
    and wires[a].has(b)
    and wires[b].has(a)
}

pub spec fn Reality.link_cost(self, from: RouterId, to: RouterId) -> Cost? {
  if works(@is_running, @wires, from, to) { @wires[from][to] } else { none }
}

pub spec fn Reality.has_working_path(self, from: RouterId, to: RouterId) -> Bool {
  walks.leads(@working, from, to)
}

pub fn Reality.new(is_running: [Bool], take wires: List<Map<RouterId, Cost>>) -> Reality {
  require wires.size == is_running.size

  claim result.is_running == is_running and identical(result.wires, old wires)

  working = List.filled_by(wires.size, from => working_neighbors(is_running, wires, from))
  Reality { is_running: copy is_running, wires, regions: walks.regions(working), working }
}

fn working_neighbors(
  is_running: [Bool],
  wires: [Map<RouterId, Cost>],
  from: RouterId,
) -> List<RouterId> {
  claim every to: RouterId { result.has(to) == works(is_running, wires, from, to) }

  wires[from].keys().filter(to => is_running[from] and is_running[to] and wires[to].has(from))
}

pub fn Reality.is_up(self, id: RouterId) -> Bool { @is_running[id] }

pub fn Reality.carries(self, ends: Ends) -> Bool { @wires[ends.from].has(ends.to) }

// What a router's description should say: the links that work both ways, to routers that are up.
fn Reality.working_links(self, from: RouterId) -> Map<RouterId, Cost> {
  claim every to: RouterId { result.get(to) == @link_cost(from, to) }

  @wires[from].filter(
    (to, _) => @is_up(from) and @is_up(to) and @carries(Ends { from: to, to: from })
  )
}

// Compares in place, since start-up asks this of every description on every map.
pub fn Reality.are_working_links(self, from: RouterId, links: Map<RouterId, Cost>) -> Bool {
  links.size == @working[from].size and @working[from].all(to => links.get(to) == @wires[from][to])
}

// The links that a router's map would have if it knew everything.
pub fn Reality.topology(self) -> Topology {
  claim every from: RouterId {
    every to: RouterId { result.link_cost(from, to) == @link_cost(from, to) }
  }

  var topology = Topology.empty()
  for origin in 0..@wires.size {
    invariant every from: RouterId {
      topology.descriptions.has(from) == (from < origin) and every to: RouterId {
        from >= origin or topology.advertised_cost(from, to) == @link_cost(from, to)
      }
    }

    version = Version { origin, number: 1, boot: 0 }
    topology.put(Frozen.of(Description { version, links: @working_links(origin) }))
  }

  topology
}

pub fn Reality.has_path(self, from: RouterId, to: RouterId) -> Bool {
  claim result == @has_working_path(from, to)

  @regions[from] == @regions[to]
}
