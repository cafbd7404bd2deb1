// Builds descriptions, maps and topologies for the tests.
import ./link_map { Cost, Description, LinkMap, RouterId, Version }
import ./topology { Topology }

pub fn described(origin: RouterId, number: Int, links: [(RouterId, Cost)]) -> Frozen<Description> {
  Frozen.of(Description {
    version: Version { origin, number, boot: 0 },
    links: Map.of_pairs(copy links),
  })
}

// A map in which router i advertises `links[i]`.
pub fn map_of(links: [List<(RouterId, Cost)>]) -> LinkMap {
  var map = LinkMap.new()
  for origin, own_links in links { _ = map.learn(described(origin, 1, own_links), 1h) }
  map
}

pub fn topology_of(links: [List<(RouterId, Cost)>]) -> Topology { Topology.of(map_of(links)) }
