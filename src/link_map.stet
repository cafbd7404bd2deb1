// A router's map: the latest description that it holds of each router's links.

// A router's position in the scenario's list of routers.
pub type RouterId = Size

// A cost of zero would let routers that agree on the map send a packet in a circle.
pub type Cost = Int where 1 <= it <= 4_294_967_295

// A number that a router draws at random each time it starts.
pub type Boot = u64

// Identifies one description. A router forgets its numbers when it restarts, so it may use one
// again, and then `boot` tells the two descriptions apart.
pub data Version { origin: RouterId, number: Int, boot: Boot }

// What a router says about itself: its neighbors, and what it costs to send to each.
pub data Description { version: Version, links: Map<RouterId, Cost> }

// Descriptions never change, so all the maps in a simulation share them.
pub data Held {
  description: Frozen<Description>,
  expires_at: Duration,
  changed_at: Int,  // the map's revision when this router's links last changed
}

pub type LinkMap {
  pub readonly held: Map<RouterId, Held> = Map(),
  // Nothing ages out before this. It may be early, once a description has been replaced.
  pub readonly next_expiry: Duration? = none,
  // Goes up whenever the links change, which they don't when a description is only refreshed.
  pub readonly revision: Int = 0,
  pub readonly dropped_at: Int = 0,  // the revision when a description last aged out
}
  claim every origin, entry in @held { entry.description.version.origin == origin }
  claim every _, entry in @held { @next_expiry is some(time) and time <= entry.expires_at }
  claim 0 <= @dropped_at <= @revision
    and every _, entry in @held { 0 < entry.changed_at <= @revision }
  claim every method { is_revision_of(self, old self) }

// The later map has a higher revision, or else the same revision and the same links. It has marked
// each router whose links differ, and has taken no mark back.
pub spec fn is_revision_of(later: LinkMap, earlier: LinkMap) -> Bool {
  later.revision >= earlier.revision
    and (later.revision > earlier.revision or has_same_links(later, earlier))
    and every origin: RouterId {
      later.changed_at(origin) >= earlier.changed_at(origin)
        and (later.changed_at(origin) > earlier.revision or agree_about(earlier, later, origin))
    }
}

spec fn agree_about(a: LinkMap, b: LinkMap, from: RouterId) -> Bool {
  every to: RouterId { advertised_cost(a, from, to) == advertised_cost(b, from, to) }
}

// A router's links haven't changed since this revision.
pub spec fn LinkMap.changed_at(self, origin: RouterId) -> Int {
  @held.get(origin)?.changed_at else @dropped_at
}

pub spec fn has_same_links(a: LinkMap, b: LinkMap) -> Bool {
  every from: RouterId {
    every to: RouterId { advertised_cost(a, from, to) == advertised_cost(b, from, to) }
  }
}

pub spec fn advertised_cost(map: LinkMap, from: RouterId, to: RouterId) -> Cost? {
  (try map.held.get(from)).description.links.get(to)
}

// Each description is still there as it was, or has given way to a newer one from its router.
pub spec fn has_only_learned(later: LinkMap, earlier: LinkMap) -> Bool {
  every origin, before in earlier.held {
    later.held.get(origin) is some(after)
      and after.description.version.number >= before.description.version.number
      and (identical(after, before)
        or after.description.version.is_newer_than(before.description.version))
  }
}

// The other routers' descriptions are gone if their time is up, and otherwise are as they were.
pub spec fn has_only_aged(
  later: LinkMap,
  earlier: LinkMap,
  now: Duration,
  owner: RouterId,
) -> Bool {
  every origin: RouterId {
    if origin == owner {
      true
    } else if earlier.held.get(origin) is some(entry) and now < entry.expires_at {
      identical(later.held.get(origin), some(entry))
    } else {
      not later.held.has(origin)
    }
  }
}

// Breaking ties by `boot` is arbitrary, but makes all routers choose the same description.
pub fn Version.is_newer_than(self, other: Version) -> Bool {
  claim if @number != other.number { result == (@number > other.number) }
  claim if self == other { not result }

  @number > other.number or (@number == other.number and @boot > other.boot)
}

pub fn LinkMap.new() -> LinkMap { LinkMap {} }

pub fn LinkMap.version_of(self, origin: RouterId) -> Version? {
  (try @held.get(origin)).description.version
}

pub fn LinkMap.inventory(self) -> List<Version> {
  @held.map((_, entry) => entry.description.version)
}

// Whether the map has neither this description nor a newer one from the same router.
pub fn LinkMap.lacks(self, version: Version) -> Bool {
  known = @version_of(version.origin) else return true
  version.is_newer_than(known)
}

// Keeps the description if the map lacks it, even with the same links. Returns whether it did.
pub fn LinkMap.learn(edit self, description: Frozen<Description>, expires_at: Duration) -> Bool {
  spec version = description.version
  claim result == (old self).lacks(version)
  claim if result {
    @held.get(version.origin) is some(entry)
      and identical(entry.description, description)
      and entry.expires_at == expires_at
  }

  claim if not result { identical(self, old self) }
  claim every other: RouterId {
    other == version.origin or identical(@held.get(other), (old @held).get(other))
  }

  // A late packet never takes a map back to a lower number.
  claim if (old self).version_of(version.origin) is some(before) {
    @version_of(version.origin) is some(after) and after.number >= before.number
  }

  if not @lacks(description.version) { return false }
  origin = description.version.origin
  changed_at = if @held.get(origin) is some(entry)
      and entry.description.links == description.links {
    entry.changed_at
  } else {
    @revision += 1
    @revision
  }

  @held[origin] = Held { description, expires_at, changed_at }
  @next_expiry = min(@next_expiry else expires_at, expires_at)
  true
}

// Drops the descriptions whose time is up, and returns them. The map's owner keeps its own.
pub fn LinkMap.age_out(edit self, now: Duration, owner: RouterId) -> List<Version> {
  claim every origin: RouterId {
    if (old @held).get(origin) is some(entry) and (now < entry.expires_at or origin == owner) {
      identical(@held.get(origin), some(entry))
    } else {
      not @held.has(origin)
    }
  }

  if @next_expiry is not some(time) or now < time { return [] }
  expired = @held.filter_map((origin, entry) => {
    if entry.expires_at <= now and origin != owner { some(entry.description.version) } else { none }
  })

  if not expired.is_empty() {
    @revision += 1
    @dropped_at = @revision
  }

  @held.retain((origin, entry) => now < entry.expires_at or origin == owner)
  @next_expiry = @held.map((_, entry) => entry.expires_at).min()
  expired
}

// Whether the map has just these links and costs for the description's router.
pub fn LinkMap.agrees_with(self, description: Description) -> Bool {
  claim result == every to: RouterId {
    description.links.get(to) == advertised_cost(self, description.version.origin, to)
  }

  entry = @held.get(description.version.origin) else return description.links.is_empty()
  entry.description.links == description.links
}

// The neighbors in `links` that `others` lacks, or has at another cost.
pub fn links_not_in(others: Map<RouterId, Cost>, links: Map<RouterId, Cost>) -> List<RouterId> {
  claim every to: RouterId {
    result.has(to) == (links.has(to) and others.get(to) != links.get(to))
  }

  // One router's descriptions list its neighbors in the same order, so the position after the last
  // match usually saves a search.
  var missing = List<RouterId>(), next = 0
  for to, cost in links {
    found = if 0 <= next < others.size and others.key_at(next) == to {
      some(next)
    } else {
      others.position(to)
    }

    if found is some(at) { next = at + 1 }
    if found is not some(at) or others.value_at(at) != cost { missing.push(to) }
  }

  missing
}

// The cost of sending straight from one router to another, or none if that link can't be used.
pub fn LinkMap.link_cost(self, from: RouterId, to: RouterId) -> Cost? {
  claim (result is not none) == (advertises(self, from, to) and advertises(self, to, from))
  claim if result is some(cost) { cost == @held[from].description.links[to] }

  if not @is_advertised(to, from) { return none }
  (try @held.get(from)).description.links.get(to)
}

fn LinkMap.is_advertised(self, from: RouterId, to: RouterId) -> Bool {
  @held.get(from) is some(entry) and entry.description.links.has(to)
}

spec fn advertises(map: LinkMap, from: RouterId, to: RouterId) -> Bool {
  map.held.has(from) and map.held[from].description.links.has(to)
}
