// What the user asks to have simulated: routers, cables and a timeline of faults.
import ./link_map { Cost, RouterId }
import ./protocol { Interval, Timers }

// A cable that loses everything is a fault, and not a setting.
pub type Percent = Int where 0 <= it <= 99

// One direction of a cable. Where a fault affects both, the order doesn't matter.
pub data Ends { from: RouterId, to: RouterId }

pub fn Ends.reversed(self) -> Ends { Ends { from: @to, to: @from } }

pub data Costs { forward: Cost, back: Cost }

pub data Cable {
  ends: Ends,
  costs: Costs,
  delay: Interval = 1ms,
  jitter: Duration = 0s,  // the most that's added to a packet's delay, at random
  loss: Percent = 0,
}

// How long a router takes to act on a change to its map. The routers needn't agree on these.
pub data SpfTimers {
  wait: Duration = 0s,      // from a change to the calculation
  hold: Duration = 0s,      // the least gap after a first calculation, which then doubles
  max_hold: Duration = 0s,  // where the doubling stops
  install: Duration = 0s,   // from a calculation until packets follow its routes
} where wait >= 0s and 0s <= hold <= max_hold and install >= 0s

pub type Fault =
  | cut(Ends)      // Both ends lose the carrier, so they know at once.
  | silence(Ends)  // Nothing gets through, and neither end is told.
  | silence_one_way(Ends)
  | repair(Ends)
  | cost(Ends, Costs)
  | loss(Ends, Percent)
  | crash(RouterId)
  | restart(RouterId)

// The routers that a fault happens to, or at the ends of its cable.
pub fn Fault.routers(self) -> List<RouterId> {
  match self {
    :cut(ends) | :silence(ends) | :silence_one_way(ends) | :repair(ends) => [ends.from, ends.to]
    :cost(ends, _) | :loss(ends, _) => [ends.from, ends.to]
    :crash(id) | :restart(id) => [id]
  }
}

pub data Event { time: Duration, fault: Fault }

// The packets from one router to another, which needn't be its neighbor.
pub data Pair { source: RouterId, destination: RouterId }

pub data Scenario {
  names: List<Text> = [],  // by RouterId
  cables: List<Cable> = [],
  timers: Timers = Timers {},
  // A router that's left out takes no time, and always forwards by its table.
  spf: Map<RouterId, SpfTimers> = Map(),
  timeline: List<Event> = [],       // in order of time, and then as they were written
  show_times: List<Duration> = [],  // ascending, with no repeats
  tracked: Set<Pair> = Set(),       // in the order that they were first written
  earliest_end: Duration = 0s,      // the `end` that was written, if there was one
  // This is none if an `end` was written. Otherwise the run goes on past its earliest end while a
  // table doesn't match, a router is busy or a cable is carrying news, but never past this.
  latest_end: Duration? = none,
}

// Start-up is over by then, so that one bad cable can't hide what goes wrong elsewhere.
pub fn Scenario.start_up_limit(self) -> Interval { max(@timers.dead * 3, 1m) }
