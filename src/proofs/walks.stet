// Inductions on the length of a chain of arrows.
part of walks

// `found` has no repeats, and only routers that one of `starts` leads to. They're the ones that
// have been marked.
spec fn is_search(
  arrows: [List<RouterId>],
  starts: [RouterId],
  found: [RouterId],
  is_marked: [Bool],
  was_marked: [Bool],
) -> Bool {
  is_marked.size == was_marked.size
    and (every id in found {
      id < is_marked.size
        and not was_marked[id]
        and any start in starts { leads(arrows, start, id) }
    })
    and (every id in 0..is_marked.size { is_marked[id] == (was_marked[id] or found.has(id)) })
    and found.all_distinct(id => id)
}

proof fn leads_by(arrows: [List<RouterId>], from: RouterId, to: RouterId, steps: Steps) {
  claim if leads_within(arrows, from, to, steps.count) { leads(arrows, from, to) }
}

proof fn leads_on_within(
  arrows: [List<RouterId>],
  from: RouterId,
  via: RouterId,
  to: RouterId,
  steps: Int,
) {
  decreases steps

  claim if leads(arrows, from, via) and leads_within(arrows, via, to, steps) {
    leads(arrows, from, to)
  }

  prove every last: RouterId {
    if steps > 0
        and leads(arrows, from, via)
        and points(arrows, last, to)
        and leads_within(arrows, via, last, steps - 1) {
      leads(arrows, from, to)
    }
  } by {
    leads_on_within(arrows, from, via, last, steps - 1)
    leads_one_further(arrows, from, last, to)
  }
}

// No chain leaves a set of routers that no arrow leaves.
proof fn never_leaves(arrows: [List<RouterId>], ids: [RouterId], from: RouterId, to: RouterId) {
  require is_closed(arrows, ids) and ids.has(from) and leads(arrows, from, to)

  claim ids.has(to)

  prove every steps: Steps {
    if leads_within(arrows, from, to, steps.count) { ids.has(to) }
  } by {
    never_leaves_within(arrows, ids, from, to, steps.count)
  }
}

proof fn never_leaves_within(
  arrows: [List<RouterId>],
  ids: [RouterId],
  from: RouterId,
  to: RouterId,
  steps: Int,
) {
  require is_closed(arrows, ids) and ids.has(from)
  decreases steps

  claim if leads_within(arrows, from, to, steps) { ids.has(to) }

  prove every last: RouterId {
    if steps > 0 and points(arrows, last, to) and leads_within(arrows, from, last, steps - 1) {
      ids.has(to)
    }
  } by {
    never_leaves_within(arrows, ids, from, last, steps - 1)
  }
}

// `ids` has `start`, and each router that one of them points to and that leads back to `start`.
spec fn follows_round(arrows: [List<RouterId>], ids: [RouterId], start: RouterId) -> Bool {
  ids.has(start) and every from in ids {
    every to: RouterId {
      if points(arrows, from, to) and leads(arrows, to, start) { ids.has(to) }
    }
  }
}

proof fn comes_round(arrows: [List<RouterId>], ids: [RouterId], start: RouterId, to: RouterId) {
  require follows_round(arrows, ids, start) and lead_to_each_other(arrows, start, to)

  claim ids.has(to)

  prove every steps: Steps {
    if leads_within(arrows, start, to, steps.count) { ids.has(to) }
  } by {
    comes_round_within(arrows, ids, start, to, steps.count)
  }
}

proof fn comes_round_within(
  arrows: [List<RouterId>],
  ids: [RouterId],
  start: RouterId,
  to: RouterId,
  steps: Int,
) {
  require follows_round(arrows, ids, start) and leads(arrows, to, start)
  decreases steps

  claim if leads_within(arrows, start, to, steps) { ids.has(to) }

  prove every last: RouterId {
    if steps > 0 and points(arrows, last, to) and leads_within(arrows, start, last, steps - 1) {
      ids.has(to)
    }
  } by {
    leads_on(arrows, last, to, start)
    comes_round_within(arrows, ids, start, last, steps - 1)
  }
}

// A chain that ends outside `ids` was never among them, so its arrows are in both lists.
proof fn stays_outside(
  a: [List<RouterId>],
  b: [List<RouterId>],
  ids: [RouterId],
  from: RouterId,
  to: RouterId,
) {
  require differ_only_among(a, b, ids)

  claim if not ids.has(to) and leads(a, from, to) { leads(b, from, to) }

  prove every steps: Steps {
    if not ids.has(to) and leads_within(a, from, to, steps.count) { leads(b, from, to) }
  } by {
    stays_outside_within(a, b, ids, from, to, steps.count)
  }
}

proof fn stays_outside_within(
  a: [List<RouterId>],
  b: [List<RouterId>],
  ids: [RouterId],
  from: RouterId,
  to: RouterId,
  steps: Int,
) {
  require differ_only_among(a, b, ids) and not ids.has(to)
  decreases steps

  claim if leads_within(a, from, to, steps) { leads(b, from, to) }

  prove every last: RouterId {
    if steps > 0 and points(a, last, to) and leads_within(a, from, last, steps - 1) {
      leads(b, from, to)
    }
  } by {
    stays_outside_within(a, b, ids, from, last, steps - 1)
    leads_one_further(b, from, last, to)
  }
}

proof fn one_leads_back(a: [List<RouterId>], b: [List<RouterId>], from: RouterId, to: RouterId) {
  require is_reverse(a, b)

  claim if leads(a, from, to) { leads(b, to, from) }

  prove every steps: Steps {
    if leads_within(a, from, to, steps.count) { leads(b, to, from) }
  } by {
    leads_back_within(a, b, from, to, steps.count)
  }
}

proof fn leads_back_within(
  a: [List<RouterId>],
  b: [List<RouterId>],
  from: RouterId,
  to: RouterId,
  steps: Int,
) {
  require is_reverse(a, b)
  decreases steps

  claim if leads_within(a, from, to, steps) { leads(b, to, from) }

  prove every last: RouterId {
    if steps > 0 and points(a, last, to) and leads_within(a, from, last, steps - 1) {
      leads(b, to, from)
    }
  } by {
    leads_back_within(a, b, from, last, steps - 1)
    leads_one_further(b, to, to, last)
    leads_on(b, to, last, from)
  }
}

proof fn chains_join(arrows: [List<RouterId>]) {
  claim every from: RouterId {
    every via: RouterId {
      every to: RouterId {
        if leads(arrows, from, via) and leads(arrows, via, to) { leads(arrows, from, to) }
      }
    }
  } by {
    leads_on(arrows, from, via, to)
  }
}

// Each label leads to its router, and is on every router that it leads to.
spec fn are_regions(arrows: [List<RouterId>], labels: [RouterId?]) -> Bool {
  every id in 0..labels.size {
    if labels[id] is some(label) {
      leads(arrows, label, id) and every other in 0..labels.size {
        if leads(arrows, label, other) { labels[other] == label }
      }
    } else {
      true
    }
  }
}

spec fn climbs(arrows: [List<RouterId>], ranks: [Int], from: RouterId) -> Bool {
  from < arrows.size and any to in arrows[from] { rank_of(ranks, to) >= rank_of(ranks, from) }
}

spec fn rank_of(ranks: [Int], id: RouterId) -> Int { ranks.get(id) else 0 }

// A chain goes down in rank, unless it passes a router that climbs.
proof fn goes_down_within(
  arrows: [List<RouterId>],
  ranks: [Int],
  from: RouterId,
  to: RouterId,
  steps: Int,
) {
  decreases steps

  claim if leads_within(arrows, from, to, steps) { goes_down_or_climbs(arrows, ranks, from, to) }

  prove every last: RouterId {
    if steps > 0 and points(arrows, last, to) and leads_within(arrows, from, last, steps - 1) {
      goes_down_or_climbs(arrows, ranks, from, to)
    }
  } by {
    goes_down_within(arrows, ranks, from, last, steps - 1)
    leads_one_further(arrows, last, last, to)
  }
}

spec fn goes_down_or_climbs(
  arrows: [List<RouterId>],
  ranks: [Int],
  from: RouterId,
  to: RouterId,
) -> Bool {
  from == to or rank_of(ranks, to) < rank_of(ranks, from) or any via: RouterId {
    climbs(arrows, ranks, via) and leads(arrows, from, via) and leads(arrows, via, to)
  }
}

proof fn goes_down(arrows: [List<RouterId>], ranks: [Int], from: RouterId, to: RouterId) {
  require leads(arrows, from, to)

  claim goes_down_or_climbs(arrows, ranks, from, to)

  prove every steps: Steps {
    if leads_within(arrows, from, to, steps.count) { goes_down_or_climbs(arrows, ranks, from, to) }
  } by {
    goes_down_within(arrows, ranks, from, to, steps.count)
  }
}

proof fn every_circle_climbs(arrows: [List<RouterId>], ranks: [Int]) {
  claim every members: List<RouterId> {
    if is_circle(arrows, members) {
      any id in members { climbs(arrows, ranks, id) }
    }
  } by {
    goes_down(arrows, ranks, members[0], members[1])
    goes_down(arrows, ranks, members[1], members[0])
    chains_join(arrows)
  }
}

// Any circle that this router is on has been found.
spec fn is_accounted_for(
  arrows: [List<RouterId>],
  found: Map<List<RouterId>, List<RouterId>>,
  id: RouterId,
) -> Bool {
  every members: List<RouterId> {
    if is_circle(arrows, members) and members.has(id) { found.has(members) }
  }
}

proof fn is_the_only_circle(arrows: [List<RouterId>], start: RouterId, members: [RouterId]) {
  require is_ascending(members)
  require every id: RouterId { members.has(id) == lead_to_each_other(arrows, start, id) }

  claim members.has(start)
  claim if members.size > 1 { is_circle(arrows, members) }
  claim every other: List<RouterId> {
    every id in members {
      if is_circle(arrows, other) and other.has(id) { other == members }
    }
  } by {
    chains_join(arrows)
    same_members_sorted(other, members, (a, b) => a < b)
  }
}

spec fn ids_below(count: Size) -> [RouterId] {
  claim result.size == count and every at, id in result { id == at }
  claim every id in 0..count { result.has(id) }

  if count == 0 { [] } else { ids_below(count - 1) + [count - 1] }
}

proof fn starts_inside(arrows: [List<RouterId>], from: RouterId, to: RouterId) {
  claim if from != to and leads(arrows, from, to) { from < arrows.size }

  prove every steps: Steps {
    if from != to and leads_within(arrows, from, to, steps.count) { from < arrows.size }
  } by {
    starts_inside_within(arrows, from, to, steps.count)
  }
}

proof fn starts_inside_within(arrows: [List<RouterId>], from: RouterId, to: RouterId, steps: Int) {
  decreases steps

  claim if from != to and leads_within(arrows, from, to, steps) { from < arrows.size }

  prove every last: RouterId {
    if steps > 0 and points(arrows, last, to) and leads_within(arrows, from, last, steps - 1) {
      from < arrows.size
    }
  } by {
    starts_inside_within(arrows, from, last, steps - 1)
  }
}
