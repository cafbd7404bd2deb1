// A router's side of its conversation with one neighbor.
import ./link_map { Cost, RouterId }
import ./protocol { Packet, Timers }

// How a router's end of a link is configured.
pub data Interface { neighbor: RouterId, cost: Cost }

type Stage =
  | down   // No greeting has come lately.
  | heard  // The neighbor is heard, but hasn't said that it hears this router.
  | full   // Each hears the other, so the link is advertised.

pub type Neighbor {
  pub interface: Interface,
  stage: Stage = :down,
  dead_at: Duration? = none,
  is_greeting_due: Bool = false,
}

pub fn Neighbor.new(interface: Interface) -> Neighbor { Neighbor { interface } }

// The cost to put in this router's description, or none if the link doesn't belong there.
pub fn Neighbor.advertised_cost(self) -> Cost? {
  if @stage == :full { @interface.cost } else { none }
}

pub fn Neighbor.greet(edit self) { @is_greeting_due = true }

pub fn Neighbor.hear_hello(edit self, hears_you: Bool, now: Duration, timers: Timers) {
  // Answering at once saves waiting for the next round of greetings.
  if @stage == :down or not hears_you { @greet() }

  @stage = if hears_you { :full } else { :heard }
  @dead_at = now + timers.dead
}

pub fn Neighbor.give_up(edit self) {
  @stage = :down
  @dead_at = none
}

pub fn Neighbor.give_up_if_silent(edit self, now: Duration) {
  if @dead_at is some(time) and time <= now { @give_up() }
}

// Returns the packets that are due to be sent, which then count as sent.
pub fn Neighbor.take_packets(edit self) -> List<Packet> {
  var packets = List<Packet>()
  if replace(edit @is_greeting_due, false) { packets.push(:hello(@stage != :down)) }
  packets
}

pub fn Neighbor.next_deadline(self) -> Duration? { @dead_at }
