// Puts the results into words. `names` is always the scenario's list of routers.
import time { format_duration }
import unicode
import ./link_map { LinkMap, RouterId }
import ./period { Period }
import ./router { Router }
import ./routes { Table }
import ./scenario { Pair }
import ./start_up { StartUp }
import ./trouble { Cause }

// `table` is none if the router is down, and `forwarding` may be if the router forwards by its
// table.
pub fn table(
  names: [Text],
  id: RouterId,
  table: read Table?,
  forwarding: read Table?,
  now: Duration,
) -> Text {
  title = "{names[id]} at {format_duration(now)}"
  cheapest = table else return "{title} is down\n\n"

  var rows: List<List<Text>> = [["to", "cost", "next hops"]]
  for to, name in names {
    if to == id { continue }
    var row: List<Text> = match cheapest.get(to) {
      some(route) => [name, "{route.cost}", listed(names, route.next_hops)]
      none => [name, "-", "no route"]
    }

    if forwarding is some(used) { row[2].add(forwarding_note(names, cheapest, used, to)) }
    rows.push(row)
  }

  "{title}\n{indented(unicode.format_table(rows, [:left, :right, :left]))}\n"
}

fn forwarding_note(names: [Text], table: Table, forwarding: Table, to: RouterId) -> Text {
  used = routes.next_hops_to(forwarding, to)
  if used == routes.next_hops_to(table, to) { return "" }
  if used.is_empty() { " (not forwarding)" } else { " (forwarding to {listed(names, used)})" }
}

pub fn map(names: [Text], router: Router, now: Duration) -> Text {
  var rows: List<List<Text>> = [["router", "number", "ages out in", "links"]]
  for origin, name in names {
    entry = router.map.held.get(origin) else continue
    number = entry.description.version.number
    rows.push([
      name,
      "{number}",
      format_duration(entry.expires_at - now),
      links(names, router.map, origin),
    ])
  }

  title = "{names[router.id]}'s map at {format_duration(now)}"
  "{title}\n{indented(unicode.format_table(rows, [:left, :right, :right, :left]))}\n"
}

fn links(names: [Text], map: LinkMap, origin: RouterId) -> Text {
  costs = map.held[origin].description.links
  if costs.is_empty() { return "none" }
  costs.keys()
    .sorted()
    .map(to => {
      note = if map.link_cost(origin, to) is none { " (one end only)" } else { "" }
      "{names[to]} {costs[to]}{note}"
    })
    .join(", ")
}

pub fn end_of_start_up(state: StartUp) -> Text {
  match state.outcome {
    :settled(time) =>
      "Start-up was over at {format_duration(time)}, when every map matched the network.\n"
    :interrupted(time) =>
      "Start-up was still going on at the first fault, at {format_duration(time)}.\n"
    :timed_out(time) => "Start-up was still going on at {format_duration(time)}, "
      + "so loops and losses are listed from then.\n"
    :unfinished if state.have_maps_matched =>
      "Start-up never finished: routes were still being installed.\n"
    :unfinished => "Start-up never finished: at no time did every map match the network.\n"
  }
}

// Groups the periods that differ only in whose packets they're about, in order of time.
pub fn incidents(take periods: List<Period>) -> List<List<Period>> {
  claim every period in old periods {
    any group in result { group.has(period) }
  }

  claim every group in result {
    every period in group { (old periods).has(period) }
  }

  // `incident` heads a group with its first period's times and cause.
  claim every group in result {
    not group.is_empty() and every period in group {
      period.start == group[0].start
        and period.end == group[0].end
        and period.cause == group[0].cause
    }
  }

  periods.sort_by(
    period => (period.start, period.end is none, period.end else 0s, period.destination)
  )
  groups = periods.group_by(period => (period.start, period.end, period.cause))
  prove every period in periods { groups[(period.start, period.end, period.cause)].has(period) }
  groups.values()
}

// Describes one of the groups that `incidents` makes.
pub fn incident(names: [Text], periods: [Period]) -> Text {
  first = periods[0]
  var text = "\n{span(first.start, first.end)}: {explained(names, first.cause)}\n"
  for sources, alike in periods.group_by(period => period.sources) {
    destinations = alike.map(period => period.destination)
    text.add("  from {listed(names, sources.value)} to {listed(names, destinations)}\n")
  }

  text
}

pub fn outage(names: [Text], pair: Pair, total: Duration) -> Text {
  "From {names[pair.source]} to {names[pair.destination]}, "
    + "loops and avoidable losses lasted {format_duration(total)} in all.\n"
}

pub fn stale_tables(names: [Text], ids: [RouterId]) -> Text {
  "\nAt the end, these routers' tables didn't match the network: {listed(names, ids)}\n"
}

fn span(start: Duration, end: Duration?) -> Text {
  time = end else return "{format_duration(start)} to the end"
  "{format_duration(start)} to {format_duration(time)} ({format_duration(time - start)})"
}

fn explained(names: [Text], cause: Cause) -> Text {
  match cause {
    :circle(members) => "packets loop among {listed(names, members)}"
    :no_route(id) => "packets vanish at {names[id]}, which has no route"
    :broken_link(hop) =>
      "packets vanish on the broken link from {names[hop.from]} to {names[hop.to]}"
    :router_down(hop) =>
      "packets vanish as {names[hop.from]} sends them to {names[hop.to]}, which is down"
  }
}

fn listed(names: [Text], ids: [RouterId]) -> Text { ids.map(id => names[id][..]).join(", ") }

fn indented(text: Str) -> Text { text.lines().map(line => "  {line}\n").join("") }
