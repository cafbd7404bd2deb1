// Orders one destination's periods that have the same times. The order means nothing, but people
// compare reports, so it has to stay as it is.
//
// It comes from an older way to follow a destination, which listed all of its troubles afresh at
// each moment. Those that went on were taken out of the last moment's list by `swap_remove`, and
// the rest ended in the order that this left them in. A flow is much quicker because it keeps no
// such list, so this module rebuilds one when there's a tie. watch.tests checks it against the
// older way.
import graph { Graph }
import ./link_map { RouterId }
import ./period { Period }
import ./trouble { Cause, WayOn }
import ./walks

// For the periods that outlast the run, which come in the order of the last list.
pub fn order_open(edit periods: List<Period>, hops: [List<RouterId>]) {
  claim is_permutation(periods, old periods)

  put_in(listed(periods.map(period => period.cause), hops), edit periods)
}

// For the periods that end now. `open` and `hops` are as this moment leaves them, and `former` has
// the ways on that it replaced.
pub fn order_ended(
  edit ended: List<Period>,
  open: Map<Cause, Period>,
  hops: [List<RouterId>],
  former: Map<RouterId, WayOn>,
  now: Duration,
) {
  claim is_permutation(ended, old ended)

  // Periods that began at different times are ordered by those.
  if ended.size < 2 or Set.of(ended.map(period => period.start)).size == ended.size { return }

  var former_hops = copy hops
  for from, way in former { former_hops[from] = way.hops }
  going_on = open.filter_map((cause, period) => if period.start < now { some(cause) } else { none })
  var left = listed(ended.map(period => period.cause) + going_on, former_hops)

  // Each removal moves the last cause into the gap, so sorting the ended alone would differ.
  for cause in listed(going_on, hops) { left.swap_remove(cause) }
  put_in(left, edit ended)
}

fn put_in(order: Set<Cause>, edit periods: List<Period>) {
  claim is_permutation(periods, old periods)

  periods.sort_by(period => order.position(period.cause) else panic("each cause is listed"))
}

// These causes in the order of a whole list for these hops. Loops come first, by the components of
// the graph of senders, and then dead ends, by their routers.
fn listed(take causes: List<Cause>, hops: [List<RouterId>]) -> Set<Cause> {
  has_several_loops = causes.count(cause => cause is :circle(_)) > 1
  ranks = if has_several_loops { some(component_ranks(hops)) } else { none }
  causes.sort_by(cause => match cause {
    :circle(members) =>
      (0, if ranks is some(by_router) { Int(by_router[members[0]]) } else { 0 }, 0)
    :no_route(id) => (1, id, 0)
    :broken_link(hop) | :router_down(hop) => (1, hop.from, hop.to)
  })

  Set.of(causes)
}

fn component_ranks(hops: [List<RouterId>]) -> List<u32> {
  Graph
    .of(walks.reversed(hops), (edit edges, senders) => for from in senders { edges.add(from) })
    .strongly_connected_components().labels
}
