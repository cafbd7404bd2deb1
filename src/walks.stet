// Where arrows between routers lead. `arrows[id]` lists the routers that `id` points to.
part proofs/walks

import ./link_map { RouterId }

pub spec fn points(arrows: [List<RouterId>], from: RouterId, to: RouterId) -> Bool {
  from < arrows.size and arrows[from].has(to)
}

// Whether some chain of arrows, which may be empty, goes from one router to another.
pub spec fn leads(arrows: [List<RouterId>], from: RouterId, to: RouterId) -> Bool {
  opaque

  any steps: Steps { leads_within(arrows, from, to, steps.count) }
}

spec data Steps { count: Int }

spec fn leads_within(arrows: [List<RouterId>], from: RouterId, to: RouterId, steps: Int) -> Bool {
  decreases steps

  from == to
    or (steps > 0 and any last: RouterId {
      points(arrows, last, to) and leads_within(arrows, from, last, steps - 1)
    })
}

pub spec fn is_ascending(ids: [RouterId]) -> Bool { ids.strictly_sorted((a, b) => a < b) }

// The routers that `start` leads to, including itself.
pub fn reached(arrows: [List<RouterId>], start: RouterId) -> List<RouterId> {
  claim is_ascending(result)
  claim every id: RouterId { result.has(id) == leads(arrows, start, id) }
  claim every id in result { id < arrows.size }

  var found = List<RouterId>(), is_found = List.filled(arrows.size, false), done = 0
  found.push(start)
  is_found[start] = true
  proof leads_to_itself(arrows, start)
  while done < found.size {
    invariant 0 <= done <= found.size and found.has(start) and is_found.size == arrows.size
    invariant is_search(arrows, start, found, is_found)
    invariant every at in 0..done {
      every to in arrows[found[at]] { found.has(to) }
    }

    from = found[done]
    for index, to in arrows[from] {
      invariant done < found.size
        and found[done] == from
        and found.has(start)
        and is_found.size == arrows.size
      invariant is_search(arrows, start, found, is_found)
      invariant every at in 0..done {
        every next in arrows[found[at]] { found.has(next) }
      }

      invariant every next in arrows[from][..index] { found.has(next) }

      proof leads_one_further(arrows, start, from, to)
      if not is_found[to] {
        is_found[to] = true
        found.push(to)
      }
    }

    done += 1
  }

  prove every id: RouterId {
    if leads(arrows, start, id) { found.has(id) }
  } by {
    never_leaves(arrows, found, start, id)
  }

  found.sort()
  found
}

// Gives each router a label, which it shares with just those that it leads to.
pub fn regions(arrows: [List<RouterId>]) -> List<RouterId?> {
  proved require is_reverse(arrows, arrows)

  claim result.size == arrows.size
  claim every a in 0..arrows.size {
    every b in 0..arrows.size { (result[a] == result[b]) == leads(arrows, a, b) }
  }

  proof leads_back(arrows, arrows)
  var labels: List<RouterId?> = List.filled(arrows.size, none)
  for first in 0..arrows.size {
    invariant labels.size == arrows.size and are_regions(arrows, labels)
    invariant every id in 0..first { labels[id] is not none }

    if labels[first] is not none { continue }
    spec before = labels
    region = reached(arrows, first)
    for at, id in region {
      invariant labels.size == arrows.size
      invariant every other in 0..labels.size {
        labels[other] == if region[..at].has(other) { some(first) } else { before[other] }
      }

      labels[id] = first
    }

    proof leads_to_itself(arrows, first)
    proof chains_join(arrows)
  }

  proof chains_join(arrows)
  labels
}

pub spec fn is_reverse(a: [List<RouterId>], b: [List<RouterId>]) -> Bool {
  every from: RouterId {
    every to: RouterId { points(a, from, to) == points(b, to, from) }
  }
}

// Turning each arrow around turns each chain around.
pub proof fn leads_back(a: [List<RouterId>], b: [List<RouterId>]) {
  require is_reverse(a, b)

  claim every from: RouterId {
    every to: RouterId { leads(a, from, to) == leads(b, to, from) }
  }

  prove every from: RouterId {
    every to: RouterId { leads(a, from, to) == leads(b, to, from) }
  } by {
    one_leads_back(a, b, from, to)
    one_leads_back(b, a, to, from)
  }
}

pub proof fn leads_to_itself(arrows: [List<RouterId>], id: RouterId) {
  claim leads(arrows, id, id)

  leads_by(arrows, id, id, Steps { count: 0 })
}

pub proof fn leads_one_further(
  arrows: [List<RouterId>],
  from: RouterId,
  via: RouterId,
  to: RouterId,
) {
  claim if leads(arrows, from, via) and points(arrows, via, to) { leads(arrows, from, to) }

  prove every steps: Steps {
    if leads_within(arrows, from, via, steps.count) and points(arrows, via, to) {
      leads(arrows, from, to)
    }
  } by {
    leads_by(arrows, from, to, Steps { count: max(steps.count, 0) + 1 })
    prove leads_within(arrows, from, via, max(steps.count, 0))
  }
}

pub proof fn leads_on(arrows: [List<RouterId>], from: RouterId, via: RouterId, to: RouterId) {
  claim if leads(arrows, from, via) and leads(arrows, via, to) { leads(arrows, from, to) }

  prove every steps: Steps {
    if leads(arrows, from, via) and leads_within(arrows, via, to, steps.count) {
      leads(arrows, from, to)
    }
  } by {
    leads_on_within(arrows, from, via, to, steps.count)
  }
}
