// Why `table_for` is right. It only records real paths, and it stops when following a link would
// change no route. By induction on a path's cost, such a table has missed nothing.
part of routes

spec fn is_real(
  topology: Topology,
  source: RouterId,
  to: RouterId,
  cost: Int,
  next_hops: [RouterId],
) -> Bool {
  has_path(topology, source, to, cost)
    and walks.is_ascending(next_hops)
    and (to == source or not next_hops.is_empty())
    and every hop in next_hops { has_path_via(topology, source, hop, to, cost) }
}

spec fn is_sound(topology: Topology, source: RouterId, table: Table) -> Bool {
  table.has(source)
    and table[source].cost == 0
    and table[source].next_hops.is_empty()
    and every to, route in table { is_real(topology, source, to, route.cost, route.next_hops) }
}

// The table's route is cheaper than this one, or costs the same and has all of its next hops.
spec fn covers(table: Table, to: RouterId, cost: Int, next_hops: [RouterId]) -> Bool {
  table.has(to)
    and table[to].cost <= cost
    and (table[to].cost < cost or every hop in next_hops { table[to].next_hops.has(hop) })
}

spec fn hops_beyond(source: RouterId, from: RouterId, route: Route, to: RouterId) -> [RouterId] {
  if from == source { [to] } else { route.next_hops }
}

// Following the link between these two routers would change nothing.
spec fn is_followed(
  topology: Topology,
  source: RouterId,
  table: Table,
  from: RouterId,
  to: RouterId,
) -> Bool {
  if table.has(from) and topology.link_cost(from, to) is some(step) {
    covers(table, to, table[from].cost + step, hops_beyond(source, from, table[from], to))
  } else {
    true
  }
}

spec fn is_settled(topology: Topology, source: RouterId, table: Table) -> Bool {
  is_sound(topology, source, table) and every from: RouterId {
    every to: RouterId { is_followed(topology, source, table, from, to) }
  }
}

// A real route stays real when it's extended by a usable link.
proof fn one_link_further(
  topology: Topology,
  source: RouterId,
  from: RouterId,
  route: Route,
  to: RouterId,
) {
  require is_real(topology, source, from, route.cost, route.next_hops)
  require from != source or route.cost == 0

  claim if topology.link_cost(from, to) is some(step) {
    is_real(topology, source, to, route.cost + step, hops_beyond(source, from, route, to))
  }
}

proof fn no_path_is_cheaper(
  topology: Topology,
  source: RouterId,
  table: Table,
  to: RouterId,
  cost: Int,
) {
  require is_settled(topology, source, table)
  decreases cost

  claim if has_path(topology, source, to, cost) { table.has(to) and table[to].cost <= cost }

  prove every last: RouterId {
    if topology.link_cost(last, to) is some(step)
        and step <= cost
        and has_path(topology, source, last, cost - step) {
      table.has(to) and table[to].cost <= cost
    }
  } by {
    if topology.link_cost(last, to) is some(step) {
      no_path_is_cheaper(topology, source, table, last, cost - step)
    }
  }
}

proof fn no_tie_is_missed(
  topology: Topology,
  source: RouterId,
  table: Table,
  hop: RouterId,
  to: RouterId,
  cost: Int,
) {
  require is_settled(topology, source, table)
  decreases cost

  claim if has_path_via(topology, source, hop, to, cost) { covers(table, to, cost, [hop]) }

  prove every last: RouterId {
    if topology.link_cost(last, to) is some(step)
        and step <= cost
        and has_path_via(topology, source, hop, last, cost - step) {
      covers(table, to, cost, [hop])
    }
  } by {
    if topology.link_cost(last, to) is some(step) {
      no_tie_is_missed(topology, source, table, hop, last, cost - step)
    }
  }
}

proof fn settled_table_is_right(topology: Topology, source: RouterId, table: Table) {
  require is_settled(topology, source, table)

  claim is_table_for(topology, source, table)

  prove every to, route in table {
    every hop: RouterId {
      if has_path_via(topology, source, hop, to, route.cost) { route.next_hops.has(hop) }
    }
  } by {
    no_tie_is_missed(topology, source, table, hop, to, route.cost)
  }

  prove every to: RouterId {
    every path: PathCost {
      if has_path(topology, source, to, path.cost) { table.has(to) and table[to].cost <= path.cost }
    }
  } by {
    no_path_is_cheaper(topology, source, table, to, path.cost)
  }
}

proof fn same_links_same_paths(a: Topology, b: Topology, from: RouterId, to: RouterId, cost: Int) {
  require have_same_links(a, b)
  decreases cost

  claim has_path(a, from, to, cost) == has_path(b, from, to, cost)

  prove every last: RouterId { a.link_cost(last, to) == b.link_cost(last, to) }
  prove every last: RouterId {
    if a.link_cost(last, to) is some(step) and step <= cost {
      has_path(a, from, last, cost - step) == has_path(b, from, last, cost - step)
    }
  } by {
    if a.link_cost(last, to) is some(step) { same_links_same_paths(a, b, from, last, cost - step) }
  }
}

proof fn table_has_the_cheapest_hops(topology: Topology, source: RouterId, table: Table) {
  require is_table_for(topology, source, table)

  claim every to: RouterId {
    every hop: RouterId {
      next_hops_to(table, to).has(hop) == is_cheapest_hop(topology, source, hop, to)
    }
  }
}

// Whatever the earlier map advertised between two of the table's routers, the later one does too.
spec fn has_kept_links(earlier: Topology, later: Topology, table: Table) -> Bool {
  every from: RouterId {
    every to: RouterId {
      not (table.has(from) and table.has(to) and earlier.advertises(from, to))
        or later.advertised_cost(from, to) == earlier.advertised_cost(from, to)
    }
  }
}

spec fn is_old_or_listed(
  basis: Topology,
  change: Description,
  to: RouterId,
  links: [(RouterId, RouterId)],
) -> Bool {
  from = change.version.origin
  basis.advertised_cost(from, to) == change.links.get(to)
    or (links.has((from, to)) and links.has((to, from)))
}

proof fn right_table_is_settled(topology: Topology, source: RouterId, table: Table) {
  require is_table_for(topology, source, table)

  claim is_settled(topology, source, table)

  prove has_path(topology, source, source, PathCost { cost: 0 }.cost)
  prove every from: RouterId {
    every to: RouterId { is_followed(topology, source, table, from, to) }
  } by {
    if table.has(from) and topology.link_cost(from, to) is some(step) {
      one_link_further(topology, source, from, table[from], to)
    }
  }
}

proof fn table_stays_sound(earlier: Topology, later: Topology, source: RouterId, table: Table) {
  require is_settled(earlier, source, table) and has_kept_links(earlier, later, table)

  claim is_sound(later, source, table)

  prove every to, route in table { has_path(later, source, to, route.cost) } by {
    path_is_kept(earlier, later, source, table, source, to, route.cost)
  }

  prove every to, route in table {
    every hop in route.next_hops { has_path_via(later, source, hop, to, route.cost) }
  } by {
    if earlier.link_cost(source, hop) is some(step) {
      prove is_followed(earlier, source, table, source, hop)
      path_is_kept(earlier, later, source, table, hop, to, route.cost - step)
    }
  }
}

// A path from one of the table's routers stays among them, so it has lost no link.
proof fn path_is_kept(
  earlier: Topology,
  later: Topology,
  source: RouterId,
  table: Table,
  from: RouterId,
  to: RouterId,
  cost: Int,
) {
  require is_settled(earlier, source, table) and has_kept_links(earlier, later, table)
  decreases cost

  claim if table.has(from) and has_path(earlier, from, to, cost) {
    table.has(to) and has_path(later, from, to, cost)
  }

  prove every last: RouterId {
    if table.has(from)
        and earlier.link_cost(last, to) is some(step)
        and step <= cost
        and has_path(earlier, from, last, cost - step) {
      table.has(to)
        and later.link_cost(last, to) == step
        and has_path(later, from, last, cost - step)
    }
  } by {
    if earlier.link_cost(last, to) is some(step) {
      path_is_kept(earlier, later, source, table, from, last, cost - step)
    }
  }
}

spec fn Waiting.are_in(self, table: Table) -> Bool {
  every router: RouterId { table.has(router) or not @routers.has(router) }
}
