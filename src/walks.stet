// Where arrows between routers lead, which is all that finding loops and working paths needs.
// `arrows[id]` lists the routers that `id` points to.
part proofs/walks

import graph { Graph }
import ./link_map { RouterId }

pub spec fn points(arrows: [List<RouterId>], from: RouterId, to: RouterId) -> Bool {
  from < arrows.size and arrows[from].has(to)
}

// Whether some chain of arrows, which may be empty, goes from one router to another.
pub spec fn leads(arrows: [List<RouterId>], from: RouterId, to: RouterId) -> Bool {
  opaque

  any steps: Steps { leads_within(arrows, from, to, steps.count) }
}

spec data Steps { count: Int }

spec fn leads_within(arrows: [List<RouterId>], from: RouterId, to: RouterId, steps: Int) -> Bool {
  decreases steps

  from == to
    or (steps > 0 and any last: RouterId {
      points(arrows, last, to) and leads_within(arrows, from, last, steps - 1)
    })
}

pub spec fn is_ascending(ids: [RouterId]) -> Bool { ids.strictly_sorted((a, b) => a < b) }

// The routers that `start` leads to, including itself.
pub fn reached(arrows: [List<RouterId>], start: RouterId) -> List<RouterId> {
  claim is_ascending(result)
  claim every id: RouterId { result.has(id) == leads(arrows, start, id) }
  claim every id in result { id < arrows.size }

  var found = List<RouterId>(), is_found = List.filled(arrows.size, false), done = 0
  found.push(start)
  is_found[start] = true
  while done < found.size {
    // So when all are done, no arrow leaves what was found.
    invariant every at in 0..done {
      every to in arrows[found[at]] { found.has(to) }
    }

    from = found[done]
    for index, to in arrows[from] {
      invariant is_search(arrows, start, found, is_found)

      invariant every next in arrows[from][..index] { found.has(next) }

      proof leads_one_further(arrows, start, from, to)
      if not is_found[to] {
        is_found[to] = true
        found.push(to)
      }
    }

    done += 1
  }

  prove every id: RouterId {
    if leads(arrows, start, id) { found.has(id) }
  } by {
    never_leaves(arrows, found, start, id)
  }

  found.sort()
  found
}

// Gives each router a label, which it shares with just those that it leads to.
pub fn regions(arrows: [List<RouterId>]) -> List<RouterId?> {
  proved require is_reverse(arrows, arrows)

  claim result.size == arrows.size
  claim every a in 0..arrows.size {
    every b in 0..arrows.size { (result[a] == result[b]) == leads(arrows, a, b) }
  }

  proof leads_back(arrows, arrows)
  var labels: List<RouterId?> = List.filled(arrows.size, none)
  for first in 0..arrows.size {
    invariant labels.size == arrows.size and are_regions(arrows, labels)
    invariant every id in 0..first { labels[id] is not none }

    if labels[first] is not none { continue }
    spec before = labels
    region = reached(arrows, first)
    for at, id in region {
      invariant every other in 0..labels.size {
        labels[other] == if region[..at].has(other) { some(first) } else { before[other] }
      }

      labels[id] = first
    }

    proof leads_to_itself(arrows, first)
  }

  labels
}

// Two or more routers that all lead to each other, with none left out.
pub spec fn is_circle(arrows: [List<RouterId>], members: [RouterId]) -> Bool {
  members.size > 1 and is_ascending(members) and every id: RouterId {
    members.has(id) == lead_to_each_other(arrows, members[0], id)
  }
}

pub spec fn lead_to_each_other(arrows: [List<RouterId>], a: RouterId, b: RouterId) -> Bool {
  leads(arrows, a, b) and leads(arrows, b, a)
}

// `guess` ranks each router. Any ranks will do, but it's quicker if every arrow goes down in them.
pub fn circles(arrows: [List<RouterId>], guess: [u32]) -> List<List<RouterId>> {
  claim every members: List<RouterId> { result.has(members) == is_circle(arrows, members) }

  // However routers are ranked, a circle has an arrow that doesn't go down. So the ranks need no
  // proof. They only save time: with the components' ranks, no other arrow fails to go down.
  proof every_circle_climbs(arrows, guess)
  if climbers(arrows, guess).is_empty() { return [] }

  ranks = component_ranks(arrows)
  starts = climbers(arrows, ranks)
  proof every_circle_climbs(arrows, ranks)
  if starts.is_empty() { return [] }

  backward = reversed(arrows)
  var found = List<List<RouterId>>(), placed = Set<RouterId>()
  for at, start in starts {
    invariant every members in found { is_circle(arrows, members) }
    invariant every id in placed { is_accounted_for(arrows, found, id) }
    invariant every id in starts[..at] { placed.has(id) }

    if placed.has(start) { continue }
    members = circle_through(start, arrows, backward)
    proof is_the_only_circle(arrows, start, members)
    placed.extend(members)
    if members.size > 1 { found.push(members) }
  }

  found.sort_by(members => ranks[members[0]])
  found
}

fn component_ranks(arrows: [List<RouterId>]) -> List<u32> {
  claim result.size == arrows.size

  Graph
    .of(arrows, (edit edges, targets) => for to in targets { edges.add(to) })
    .strongly_connected_components().labels
}

// The routers that have an arrow which doesn't go down in rank.
fn climbers(arrows: [List<RouterId>], ranks: [u32]) -> List<RouterId> {
  claim every id: RouterId {
    if climbs(arrows, ranks, id) { result.has(id) }
  }

  var found = List<RouterId>()
  for from, targets in arrows {
    if targets.any(to => ranks[to] >= ranks[from]) { found.push(from) }
  }

  found
}

fn circle_through(
  start: RouterId,
  arrows: [List<RouterId>],
  backward: [List<RouterId>],
) -> List<RouterId> {
  proved require is_reverse(arrows, backward)

  claim is_ascending(result)
  claim every id: RouterId { result.has(id) == lead_to_each_other(arrows, start, id) }

  proof leads_back(arrows, backward)
  behind = Set.of(reached(backward, start))
  reached(arrows, start).filter(id => behind.has(id))
}

fn reversed(arrows: [List<RouterId>]) -> List<List<RouterId>> {
  claim is_reverse(arrows, result)

  var backward = List.filled(arrows.size, List<RouterId>())
  for from, targets in arrows {
    for at, to in targets {
      invariant every a: RouterId {
        every b: RouterId {
          points(backward, b, a)
            == ((a < from and points(arrows, a, b)) or (a == from and targets[..at].has(b)))
        }
      }

      backward[to].push(from)
    }
  }

  backward
}

pub spec fn is_reverse(a: [List<RouterId>], b: [List<RouterId>]) -> Bool {
  every from: RouterId {
    every to: RouterId { points(a, from, to) == points(b, to, from) }
  }
}

// Turning each arrow around turns each chain around.
pub proof fn leads_back(a: [List<RouterId>], b: [List<RouterId>]) {
  require is_reverse(a, b)

  claim every from: RouterId {
    every to: RouterId { leads(a, from, to) == leads(b, to, from) }
  }

  prove every from: RouterId {
    every to: RouterId { leads(a, from, to) == leads(b, to, from) }
  } by {
    one_leads_back(a, b, from, to)
  }
}

pub proof fn leads_to_itself(arrows: [List<RouterId>], id: RouterId) { claim leads(arrows, id, id) }

pub proof fn leads_one_further(
  arrows: [List<RouterId>],
  from: RouterId,
  via: RouterId,
  to: RouterId,
) {
  claim if leads(arrows, from, via) and points(arrows, via, to) { leads(arrows, from, to) }

  prove every steps: Steps {
    if leads_within(arrows, from, via, steps.count) and points(arrows, via, to) {
      leads(arrows, from, to)
    }
  } by {
    leads_by(arrows, from, to, Steps { count: max(steps.count, 0) + 1 })
    prove leads_within(arrows, from, via, max(steps.count, 0))
  }
}

pub proof fn leads_on(arrows: [List<RouterId>], from: RouterId, via: RouterId, to: RouterId) {
  claim if leads(arrows, from, via) and leads(arrows, via, to) { leads(arrows, from, to) }

  prove every steps: Steps {
    if leads(arrows, from, via) and leads_within(arrows, via, to, steps.count) {
      leads(arrows, from, to)
    }
  } by {
    leads_on_within(arrows, from, via, to, steps.count)
  }
}

pub spec fn circle_of(arrows: [List<RouterId>], id: RouterId) -> [RouterId] {
  ids_below(min(arrows.size, 1 << 48)).filter(other => lead_to_each_other(arrows, id, other))
}

pub proof fn are_on_a_circle(arrows: [List<RouterId>], a: RouterId, b: RouterId) {
  require arrows.size <= 1 << 48 and a != b and lead_to_each_other(arrows, a, b)

  claim is_circle(arrows, circle_of(arrows, a)) and circle_of(arrows, a).has(a)
  claim circle_of(arrows, a).size <= arrows.size

  spec members = circle_of(arrows, a)
  chains_join(arrows)
  prove every id: RouterId { members.has(id) == lead_to_each_other(arrows, a, id) } by {
    starts_inside(arrows, id, a)
    starts_inside(arrows, a, b)
  }

  prove members.has(a) and members.has(b)
  is_the_only_circle(arrows, a, members)
}
