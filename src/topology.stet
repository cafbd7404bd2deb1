// Which links each router advertises, and at what costs. Routes depend on nothing else, so they're
// worked out from this, and not from a router's map, which also keeps times and revisions.
import ./link_map { Cost, Description, LinkMap, RouterId }

// It shares the maps' descriptions to save memory, but their numbers mean nothing here.
pub type Topology { pub readonly descriptions: Map<RouterId, Frozen<Description>> = Map() }
  claim every origin, description in @descriptions { description.version.origin == origin }

pub spec fn Topology.advertised_cost(self, from: RouterId, to: RouterId) -> Cost? {
  (try @descriptions.get(from)).links.get(to)
}

pub spec fn Topology.advertises(self, from: RouterId, to: RouterId) -> Bool {
  @descriptions.has(from) and @descriptions[from].links.has(to)
}

pub spec fn have_same_links(a: Topology, b: Topology) -> Bool {
  every from: RouterId { agree_about(a, b, from) }
}

pub spec fn agree_about(a: Topology, b: Topology, from: RouterId) -> Bool {
  every to: RouterId { a.advertised_cost(from, to) == b.advertised_cost(from, to) }
}

// Each of these descriptions lists its router's links in the later topology, and the other routers
// have the same links in both.
pub spec fn is_patch(changes: [Frozen<Description>], earlier: Topology, later: Topology) -> Bool {
  (every change in changes { is_as_in(later, change) }) and every from: RouterId {
    describes(changes, from) or agree_about(earlier, later, from)
  }
}

pub spec fn is_as_in(topology: Topology, description: Description) -> Bool {
  every to: RouterId {
    description.links.get(to) == topology.advertised_cost(description.version.origin, to)
  }
}

pub spec fn describes(changes: [Frozen<Description>], origin: RouterId) -> Bool {
  any change in changes { change.version.origin == origin }
}

pub fn Topology.empty() -> Topology { Topology {} }

pub fn Topology.of(map: LinkMap) -> Topology {
  claim never panics
  claim every from: RouterId {
    every to: RouterId {
      result.advertised_cost(from, to) == link_map.advertised_cost(map, from, to)
    }
  }

  var descriptions = Map<RouterId, Frozen<Description>>()
  descriptions.reserve(map.held.size)
  for at in 0..map.held.size {
    invariant every origin: RouterId {
      if map.held.position(origin) is some(position) and position < at {
        descriptions.has(origin) and identical(descriptions[origin], map.held[origin].description)
      } else {
        not descriptions.has(origin)
      }
    }

    descriptions[map.held.key_at(at)] = map.held.value_at(at).description
  }

  Topology { descriptions }
}

// Gives the description's router these links, in place of any that it had.
pub fn Topology.put(edit self, description: Frozen<Description>) {
  @descriptions[description.version.origin] = description
}

pub fn Topology.patch(edit self, changes: [Frozen<Description>]) {
  claim every later: Topology {
    if is_patch(changes, old self, later) { have_same_links(self, later) }
  }

  for at, description in changes {
    invariant every from: RouterId {
      if describes(changes[..at], from) {
        @descriptions.has(from) and any change in changes { identical(change, @descriptions[from]) }
      } else {
        identical(@descriptions.get(from), (old @descriptions).get(from))
      }
    }

    @put(description)
  }
}

// Whether the description's router has just these links and costs here.
pub fn Topology.agrees_with(self, description: Description) -> Bool {
  claim result == is_as_in(self, description)

  known = @descriptions.get(description.version.origin) else return description.links.is_empty()
  known.links == description.links
}

// The cost of sending straight from one router to another, or none if that link can't be used.
pub fn Topology.link_cost(self, from: RouterId, to: RouterId) -> Cost? {
  claim (result is not none) == (@advertises(from, to) and @advertises(to, from))
  claim if result is some(cost) { cost == @descriptions[from].links[to] }

  if not @is_advertised(to, from) { return none }
  (try @descriptions.get(from)).links.get(to)
}

pub fn Topology.is_advertised(self, from: RouterId, to: RouterId) -> Bool {
  @descriptions.get(from) is some(description) and description.links.has(to)
}
