// The terms that the proof of `troubles_toward` uses.
part of trouble

spec fn Traffic.is_present(self, cause: Cause) -> Bool {
  if cause is :circle(members) { walks.is_circle(@hops(), members) } else { @has_dead_end(cause) }
}

// The lists account for the routers before `last`, and for `last`'s hops to those in `done`.
spec fn is_followed_up_to(
  traffic: Traffic,
  last: Int,
  done: [RouterId],
  senders: [List<RouterId>],
  dead_ends: [Cause],
) -> Bool {
  (every from: RouterId {
    every to: RouterId {
      walks.points(senders, to, from)
        == (walks.points(traffic.hops(), from, to)
          and (from < last or (from == last and done.has(to))))
    }
  })
    and every cause: Cause {
      dead_ends.has(cause)
        == (traffic.has_dead_end(cause) and match cause {
          :circle(_) => false
          :no_route(id) => id < last
          :broken_link(hop) | :router_down(hop) =>
            hop.from < last or (hop.from == last and done.has(hop.to))
        })
    }
}
