// Tells what has changed on a router's map since its routes were last worked out.
import ./link_map {
  Description, LinkMap, RouterId, agree_about, describes, has_same_links, is_as_on, is_patch,
}

// The links that one map had at one of its revisions.
pub type Snapshot { pub readonly links: LinkMap, pub readonly revision: Int }

// The map has the snapshot's links, except where it has marked a later change.
pub spec fn Snapshot.precedes(self, map: LinkMap) -> Bool { map.follows_from(@links, @revision) }

// Every map began with no links.
pub fn Snapshot.empty() -> Snapshot {
  claim every map: LinkMap { result.precedes(map) }

  Snapshot { links: LinkMap.new(), revision: 0 }
}

pub fn Snapshot.of(map: LinkMap) -> Snapshot { Snapshot { links: map, revision: map.revision } }

// A description of each router whose links or costs differ on the map. A router that a map has no
// description of advertises nothing there, just like one whose description lists no links.
pub fn Snapshot.changes_on(self, map: LinkMap) -> List<Frozen<Description>> {
  proved require @precedes(map)

  claim is_patch(result, @links, map)
  claim result.is_empty() == has_same_links(map, @links)

  // The marks save comparing every description, which would be slow for one with many links.
  var changes = List<Frozen<Description>>()
  for _, entry in map.held {
    if entry.changed_at > @revision and not @links.agrees_with(entry.description) {
      changes.push(entry.description)
    }
  }

  if map.dropped_at <= @revision { return changes }
  for origin, entry in @links.held {
    if map.held.has(origin) or entry.description.links.is_empty() { continue }
    changes.push(Frozen.of(Description { version: entry.description.version, links: Map() }))
  }

  changes
}

// Takes in what `changes_on` found, and so becomes a snapshot of the map as it is now.
pub fn Snapshot.catch_up(edit self, changes: [Frozen<Description>], map: LinkMap) {
  proved require is_patch(changes, @links, map)

  claim has_same_links(@links, map) and @revision == map.revision

  @links.patch(changes)
  @revision = map.revision
}
