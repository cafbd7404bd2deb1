// Where arrows between routers lead, which is all that finding loops and working paths needs.
// `arrows[id]` lists the routers that `id` points to.
part proofs/walks

import ./link_map { RouterId }

pub spec fn points(arrows: [List<RouterId>], from: RouterId, to: RouterId) -> Bool {
  from < arrows.size and arrows[from].has(to)
}

// Whether some chain of arrows, which may be empty, goes from one router to another.
pub spec fn leads(arrows: [List<RouterId>], from: RouterId, to: RouterId) -> Bool {
  opaque

  any steps: Steps { leads_within(arrows, from, to, steps.count) }
}

spec data Steps { count: Int }

spec fn leads_within(arrows: [List<RouterId>], from: RouterId, to: RouterId, steps: Int) -> Bool {
  decreases steps

  from == to
    or (steps > 0 and any last: RouterId {
      points(arrows, last, to) and leads_within(arrows, from, last, steps - 1)
    })
}

pub spec fn is_ascending(ids: [RouterId]) -> Bool { ids.strictly_sorted((a, b) => a < b) }

// No arrow leaves these routers.
pub spec fn is_closed(arrows: [List<RouterId>], ids: [RouterId]) -> Bool {
  every from in ids {
    from < arrows.size and every to in arrows[from] { ids.has(to) }
  }
}

// The routers that `start` leads to, including itself.
pub fn reached(arrows: [List<RouterId>], start: RouterId) -> List<RouterId> {
  claim is_ascending(result)
  claim every id: RouterId { result.has(id) == leads(arrows, start, id) }
  claim every id in result { id < arrows.size }

  var is_found = List.filled(arrows.size, false)
  var found = search(arrows, [start], edit is_found)
  prove every id: RouterId {
    if leads(arrows, start, id) { found.has(id) }
  } by {
    never_leaves(arrows, found, start, id)
  }

  // If many were found, reading the marks is quicker than sorting.
  if found.size * 16 >= arrows.size { return marked(is_found) }
  found.sort()
  found
}

// These routers and all that they lead to, in no order.
pub fn ahead_of(arrows: [List<RouterId>], starts: [RouterId]) -> List<RouterId> {
  claim is_closed(arrows, result) and every start in starts { result.has(start) }

  var is_found = List.filled(arrows.size, false)
  search(arrows, starts, edit is_found)
}

// Marks and returns the routers that `starts` lead to, without passing any that's already marked.
fn search(
  arrows: [List<RouterId>],
  starts: [RouterId],
  edit is_marked: List<Bool>,
) -> List<RouterId> {
  claim is_search(arrows, starts, result, is_marked, old is_marked)
  claim every start in starts { is_marked.get(start) == true }
  claim every from in result {
    from < arrows.size and every to in arrows[from] { is_marked.get(to) == true }
  }

  var found = List<RouterId>(), done = 0
  for start in starts {
    if not is_marked[start] {
      is_marked[start] = true
      found.push(start)
    }
  }

  while done < found.size {
    // So when all are done, every arrow from what was found goes to a marked router.
    invariant every at in 0..done {
      found[at] < arrows.size and every to in arrows[found[at]] { is_marked.get(to) == true }
    }

    from = found[done]
    for index, to in arrows[from] {
      invariant every next in arrows[from][..index] { is_marked.get(next) == true }

      prove every start in starts {
        if leads(arrows, start, from) { leads(arrows, start, to) }
      } by {
        leads_one_further(arrows, start, from, to)
      }

      if not is_marked[to] {
        is_marked[to] = true
        found.push(to)
      }
    }

    done += 1
  }

  found
}

fn marked(is_marked: [Bool]) -> List<RouterId> {
  claim is_ascending(result)
  claim every id: RouterId { result.has(id) == (is_marked.get(id) == true) }

  var ids = List<RouterId>()
  for id, has_mark in is_marked {
    if has_mark { ids.push(id) }
  }

  ids
}

// Gives each router a label, which it shares with just those that it leads to.
pub fn regions(arrows: [List<RouterId>]) -> List<RouterId?> {
  proved require is_reverse(arrows, arrows)

  claim result.size == arrows.size
  claim every a in 0..arrows.size {
    every b in 0..arrows.size { (result[a] == result[b]) == leads(arrows, a, b) }
  }

  proof leads_back(arrows, arrows)
  var labels: List<RouterId?> = List.filled(arrows.size, none)
  for first in 0..arrows.size {
    invariant labels.size == arrows.size and are_regions(arrows, labels)
    invariant every id in 0..first { labels[id] is not none }

    if labels[first] is not none { continue }
    spec before = labels
    region = reached(arrows, first)
    for at, id in region {
      invariant every other in 0..labels.size {
        labels[other] == if region[..at].has(other) { some(first) } else { before[other] }
      }

      labels[id] = first
    }

    proof leads_to_itself(arrows, first)
  }

  labels
}

// Two or more routers that all lead to each other, with none left out.
pub spec fn is_circle(arrows: [List<RouterId>], members: [RouterId]) -> Bool {
  members.size > 1 and is_ascending(members) and every id: RouterId {
    members.has(id) == lead_to_each_other(arrows, members[0], id)
  }
}

pub spec fn lead_to_each_other(arrows: [List<RouterId>], a: RouterId, b: RouterId) -> Bool {
  leads(arrows, a, b) and leads(arrows, b, a)
}

// The circles among some routers that no arrow leaves, each with the routers that lead to it.
pub fn circles(
  arrows: [List<RouterId>],
  backward: [List<RouterId>],
  among: [RouterId],
) -> Map<List<RouterId>, List<RouterId>> {
  proved require is_reverse(arrows, backward) and is_closed(arrows, among)

  claim every members: List<RouterId> {
    result.has(members) == (is_circle(arrows, members) and among.has(members[0]))
  }

  claim every members, behind in result { lead_to(arrows, behind, members[0]) }

  // However routers are ranked, a circle has an arrow that doesn't go down. So the ranks need no
  // proof. They only save time: with these, no other arrow fails to go down.
  ranks = depth_first_ranks(arrows, among)
  starts = climbers(arrows, ranks, among)
  proof every_circle_climbs(arrows, ranks)
  proof stays_among(arrows, among)
  proof leads_back(arrows, backward)

  var found = Map<List<RouterId>, List<RouterId>>(), placed = Set<RouterId>()
  for at, start in starts {
    invariant every members, behind in found {
      is_circle(arrows, members) and among.has(members[0]) and lead_to(arrows, behind, members[0])
    }

    invariant every id in placed { is_accounted_for(arrows, found, id) }
    invariant every id in starts[..at] { placed.has(id) }

    if placed.has(start) { continue }
    behind = reached(backward, start)
    members = circle_through(start, arrows, behind)
    proof is_the_only_circle(arrows, start, members)
    prove lead_to(arrows, behind, members[0]) by { chains_join(arrows) }
    placed.extend(members)
    if members.size > 1 { found[members] = behind }
  }

  found
}

// These are just the routers that lead to `end`, in ascending order.
pub spec fn lead_to(arrows: [List<RouterId>], ids: [RouterId], end: RouterId) -> Bool {
  is_ascending(ids) and every id: RouterId { ids.has(id) == leads(arrows, id, end) }
}

// Numbers the routers in the order that a depth-first search finishes with them.
fn depth_first_ranks(arrows: [List<RouterId>], among: [RouterId]) -> List<Int> {
  unseen = 0
  unfinished = -1
  var ranks = List.filled(arrows.size, unseen), count = 0
  var path = List<(RouterId, Int)>()  // with how many of each router's arrows have been followed
  for start in among {
    if ranks[start] != unseen { continue }
    ranks[start] = unfinished
    path.push((start, 0))
    while path.pop() is some((from, followed)) {
      to = arrows[from].get(followed) else {
        count += 1
        ranks[from] = count
        continue
      }

      path.push((from, followed + 1))
      if ranks[to] == unseen {
        ranks[to] = unfinished
        path.push((to, 0))
      }
    }
  }

  ranks
}

// The routers that have an arrow which doesn't go down in rank.
fn climbers(arrows: [List<RouterId>], ranks: [Int], among: [RouterId]) -> List<RouterId> {
  claim every id in result { among.has(id) }
  claim every id in among {
    if climbs(arrows, ranks, id) { result.has(id) }
  }

  var found = List<RouterId>()
  for from in among {
    if arrows[from].any(to => ranks[to] >= ranks[from]) { found.push(from) }
  }

  found
}

fn circle_through(start: RouterId, arrows: [List<RouterId>], behind: [RouterId]) -> List<RouterId> {
  proved require lead_to(arrows, behind, start)

  claim is_ascending(result)
  claim every id: RouterId { result.has(id) == lead_to_each_other(arrows, start, id) }

  // The way round stays among the routers that lead back, so the search needn't go past any other.
  var is_marked = List.filled(arrows.size, true)
  for at, id in behind {
    invariant is_marked.size == arrows.size
      and every other in 0..arrows.size { is_marked[other] == not behind[..at].has(other) }

    is_marked[id] = false
  }

  var members = search(arrows, [start], edit is_marked)
  prove every id: RouterId {
    if lead_to_each_other(arrows, start, id) { members.has(id) }
  } by {
    comes_round(arrows, members, start, id)
  }

  members.sort()
  members
}

pub fn reversed(arrows: [List<RouterId>]) -> List<List<RouterId>> {
  claim is_reverse(arrows, result)

  var backward = List.filled(arrows.size, List<RouterId>())
  for from, targets in arrows {
    for at, to in targets {
      invariant every a: RouterId {
        every b: RouterId {
          points(backward, b, a)
            == ((a < from and points(arrows, a, b)) or (a == from and targets[..at].has(b)))
        }
      }

      backward[to].push(from)
    }
  }

  backward
}

pub spec fn is_reverse(a: [List<RouterId>], b: [List<RouterId>]) -> Bool {
  every from: RouterId {
    every to: RouterId { points(a, from, to) == points(b, to, from) }
  }
}

// Turning each arrow around turns each chain around.
pub proof fn leads_back(a: [List<RouterId>], b: [List<RouterId>]) {
  require is_reverse(a, b)

  claim every from: RouterId {
    every to: RouterId { leads(a, from, to) == leads(b, to, from) }
  }

  prove every from: RouterId {
    every to: RouterId { leads(a, from, to) == leads(b, to, from) }
  } by {
    one_leads_back(a, b, from, to)
  }
}

pub proof fn leads_to_itself(arrows: [List<RouterId>], id: RouterId) { claim leads(arrows, id, id) }

pub proof fn leads_one_further(
  arrows: [List<RouterId>],
  from: RouterId,
  via: RouterId,
  to: RouterId,
) {
  claim if leads(arrows, from, via) and points(arrows, via, to) { leads(arrows, from, to) }

  prove every steps: Steps {
    if leads_within(arrows, from, via, steps.count) and points(arrows, via, to) {
      leads(arrows, from, to)
    }
  } by {
    leads_by(arrows, from, to, Steps { count: max(steps.count, 0) + 1 })
    prove leads_within(arrows, from, via, max(steps.count, 0))
  }
}

pub proof fn leads_on(arrows: [List<RouterId>], from: RouterId, via: RouterId, to: RouterId) {
  claim if leads(arrows, from, via) and leads(arrows, via, to) { leads(arrows, from, to) }

  prove every steps: Steps {
    if leads(arrows, from, via) and leads_within(arrows, via, to, steps.count) {
      leads(arrows, from, to)
    }
  } by {
    leads_on_within(arrows, from, via, to, steps.count)
  }
}

pub spec fn circle_of(arrows: [List<RouterId>], id: RouterId) -> [RouterId] {
  ids_below(min(arrows.size, 1 << 48)).filter(other => lead_to_each_other(arrows, id, other))
}

pub proof fn are_on_a_circle(arrows: [List<RouterId>], a: RouterId, b: RouterId) {
  require arrows.size <= 1 << 48 and a != b and lead_to_each_other(arrows, a, b)

  claim is_circle(arrows, circle_of(arrows, a)) and circle_of(arrows, a).has(a)
  claim circle_of(arrows, a).size <= arrows.size

  spec members = circle_of(arrows, a)
  chains_join(arrows)
  prove every id: RouterId { members.has(id) == lead_to_each_other(arrows, a, id) } by {
    starts_inside(arrows, id, a)
    starts_inside(arrows, a, b)
  }

  prove members.has(a) and members.has(b)
  is_the_only_circle(arrows, a, members)
}

// If no arrow leaves some routers, then theirs make no difference to what leads to any other.
pub proof fn same_outside(a: [List<RouterId>], b: [List<RouterId>], ids: [RouterId]) {
  require differ_only_among(a, b, ids)

  claim every from: RouterId {
    every to: RouterId { ids.has(to) or leads(a, from, to) == leads(b, from, to) }
  } by {
    // Each of these goes both ways.
    stays_outside(a, b, ids, from, to)
    stays_outside(b, a, ids, from, to)
  }

  claim every members: List<RouterId> {
    if not members.is_empty() and not ids.has(members[0]) {
      is_circle(a, members) == is_circle(b, members)
    }
  } by {
    stays_among(a, ids)
  }
}

pub spec fn differ_only_among(a: [List<RouterId>], b: [List<RouterId>], ids: [RouterId]) -> Bool {
  is_closed(a, ids) and is_closed(b, ids) and every from: RouterId {
    every to: RouterId { ids.has(from) or points(a, from, to) == points(b, from, to) }
  }
}

pub proof fn stays_among(arrows: [List<RouterId>], ids: [RouterId]) {
  require is_closed(arrows, ids)

  claim every from in ids {
    every to: RouterId {
      if leads(arrows, from, to) { ids.has(to) }
    }
  } by {
    never_leaves(arrows, ids, from, to)
  }
}
