// Tells what has changed on a router's map since its routes were last worked out.
import ./link_map { Description, LinkMap, RouterId }
import ./topology { Topology, agree_about, describes, have_same_links, is_as_in, is_patch }

// The links that one map had at one of its revisions.
pub type Snapshot { pub readonly topology: Topology, pub readonly revision: Int }

// The map has the snapshot's links, except where it has marked a later change.
pub spec fn Snapshot.precedes(self, map: LinkMap) -> Bool {
  @revision <= map.revision and every origin: RouterId {
    map.changed_at(origin) > @revision or agree_about(@topology, Topology.of(map), origin)
  }
}

// Every map began with no links.
pub fn Snapshot.empty() -> Snapshot {
  claim every map: LinkMap { result.precedes(map) }

  Snapshot { topology: Topology.empty(), revision: 0 }
}

pub fn Snapshot.of(map: LinkMap) -> Snapshot {
  Snapshot { topology: Topology.of(map), revision: map.revision }
}

// A description of each router whose links or costs differ on the map. A router that a map has no
// description of advertises nothing there, just like one whose description lists no links.
pub fn Snapshot.changes_on(self, map: LinkMap) -> List<Frozen<Description>> {
  proved require @precedes(map)

  claim is_patch(result, @topology, Topology.of(map))
  claim result.is_empty() == have_same_links(@topology, Topology.of(map))

  // The marks save comparing every description, which would be slow for one with many links.
  var changes = List<Frozen<Description>>()
  spec later = Topology.of(map)
  for _, entry in map.held {
    invariant every change in changes {
      is_as_in(later, change) and not is_as_in(@topology, change)
    }

    invariant every from, _ in map.held {
      _rest.has(from) or describes(changes, from) or agree_about(@topology, later, from)
    }

    if entry.changed_at > @revision and not @topology.agrees_with(entry.description) {
      changes.push(entry.description)
    }
  }

  if map.dropped_at > @revision {
    for origin, description in @topology.descriptions {
      invariant every change in changes {
        is_as_in(later, change) and not is_as_in(@topology, change)
      }

      invariant every from: RouterId {
        (_rest.has(from) and not map.held.has(from))
          or describes(changes, from)
          or agree_about(@topology, later, from)
      }

      if map.held.has(origin) or description.links.is_empty() { continue }
      changes.push(Frozen.of(Description { version: description.version, links: Map() }))
    }
  }

  prove changes.is_empty() or not agree_about(@topology, later, changes[0].version.origin)
  changes
}

// Takes in what `changes_on` found, and so becomes a snapshot of the map as it is now.
pub fn Snapshot.catch_up(edit self, changes: [Frozen<Description>], map: LinkMap) {
  proved require is_patch(changes, @topology, Topology.of(map))

  claim have_same_links(@topology, Topology.of(map)) and @revision == map.revision

  @topology.patch(changes)
  @revision = map.revision
}

// A snapshot stays good for its map, however that changes.
pub proof fn precedes_each_revision(snapshot: Snapshot, earlier: LinkMap, later: LinkMap) {
  require snapshot.precedes(earlier) and link_map.is_revision_of(later, earlier)

  claim snapshot.precedes(later)
}
