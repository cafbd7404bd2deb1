// Decides when start-up is over. No loops or losses are noted until then.
import ./link_map { RouterId }
import ./network { Network, Step }
import ./protocol { Interval }
import ./reality { Reality }

pub type Outcome =
  | unfinished
  | settled(Duration)      // Every map matched the network, and no router was busy.
  | interrupted(Duration)  // A fault came first. Those at time zero count as part of start-up.
  | timed_out(Duration)    // Neither had happened by the limit.

pub type StartUp {
  pub readonly limit: Interval,
  pub readonly outcome: Outcome = :unfinished,
  pub readonly have_maps_matched: Bool = false,  // at any moment of start-up
  laggard: RouterId = 0,                         // a router whose map was wrong when last checked
}
  claim every method { @limit == old @limit }

pub fn StartUp.new(limit: Interval) -> StartUp { StartUp { limit } }

pub fn StartUp.is_over(self) -> Bool { @outcome is not :unfinished }

// Call this at each moment until start-up is over, including the moment of its limit.
pub fn StartUp.check(
  edit self,
  network: Network,
  reality: Reality,
  step: Step,
  is_any_busy: Bool,
  now: Duration,
) {
  if step.had_fault and now > 0s {
    @outcome = :interrupted(now)
    return
  }

  // Once the maps have matched, they don't matter again until no router is busy.
  do_maps_matter = not (is_any_busy and @have_maps_matched)
  do_maps_match = do_maps_matter and @are_maps_true(network, reality, step, now)
  if do_maps_match { @have_maps_matched = true }
  if do_maps_match and not is_any_busy {
    @outcome = :settled(now)
  } else if now == @limit {
    @outcome = :timed_out(now)
  }
}

fn StartUp.are_maps_true(
  edit self,
  network: Network,
  reality: Reality,
  step: Step,
  now: Duration,
) -> Bool {
  claim identical(self, StartUp { ..old self, laggard: @laggard })

  // Checking every map at every step would take longer than the simulation.
  is_known_wrong = now > 0s and not @have_maps_matched and not step.involved.has(@laggard)
  if is_known_wrong { return false }
  if not has_true_map(network, reality, @laggard) { return false }
  for id in 0..network.routers.size {
    if has_true_map(network, reality, id) { continue }
    @laggard = id
    return false
  }

  true
}

fn has_true_map(network: Network, reality: Reality, id: RouterId) -> Bool {
  router = network.routers[id] else return true
  for origin in 0..network.routers.size {
    if not reality.has_path(id, origin) { continue }
    entry = router.map.held.get(origin) else return false
    if not reality.are_working_links(origin, entry.description.links) { return false }
  }

  true
}
