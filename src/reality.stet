// The network as it really is, whatever the routers believe.
import graph { Graph }
import ./link_map { Cost, RouterId }
import ./scenario { Ends }

pub type Reality {
  is_running: List<Bool>,
  wires: List<Map<RouterId, Cost>>,  // the directions of cables that aren't broken, by sender
  regions: List<u32> = [],           // equal for routers that have a working path between them
}

pub fn Reality.new(is_running: [Bool], take wires: List<Map<RouterId, Cost>>) -> Reality {
  var reality = Reality { is_running: copy is_running, wires }
  neighbors =
    List.filled_by(is_running.size, id => reality.working_links(id).map((to, _) => Int(to)))
  reality.regions = Graph.of_lists(neighbors).connected_components().labels
  reality
}

pub fn Reality.is_up(self, id: RouterId) -> Bool { @is_running[id] }

pub fn Reality.carries(self, ends: Ends) -> Bool { @wires[ends.from].has(ends.to) }

// What a router's description should say: the links that work both ways, to routers that are up.
pub fn Reality.working_links(self, from: RouterId) -> Map<RouterId, Cost> {
  @wires[from].filter(
    (to, _) => @is_up(from) and @is_up(to) and @carries(Ends { from: to, to: from })
  )
}

pub fn Reality.has_path(self, from: RouterId, to: RouterId) -> Bool {
  @regions[from] == @regions[to]
}
