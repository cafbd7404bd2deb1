// A router's side of its conversation with one neighbor.
import ./link_map { Cost, Held, LinkMap, RouterId, Version }
import ./protocol { Advert, Packet, Timers }

// How a router's end of a link is configured.
pub data Interface {
  neighbor: RouterId,
  cost: Cost,
  // The longest that a packet takes to cross. It's taken off each description's lifetime, so that
  // passing one around can't keep it alive.
  transit: Duration = 0s,
}

type Stage =
  | down   // No greeting has come lately.
  | heard  // The neighbor is heard, but hasn't said that it hears this router.
  | full   // Each hears the other, so the link is advertised.

pub type Neighbor {
  pub interface: Interface,
  stage: Stage = :down,
  dead_at: Duration? = none,
  is_greeting_due: Bool = false,
  backlog: Backlog = Backlog {},
}

// The work in hand with a neighbor, all of which is dropped when contact is lost.
type Backlog {
  // The routers whose descriptions the neighbor has to acknowledge. What's sent is always the
  // latest on the map.
  unacknowledged: Set<RouterId> = Set(),
  unsent: Set<RouterId> = Set(),  // those that go out at the next poll
  replies: List<Packet> = [],
  retransmit_at: Duration? = none,
}

pub fn Neighbor.new(interface: Interface) -> Neighbor { Neighbor { interface } }

// The cost to put in this router's description, or none if the link doesn't belong there.
pub fn Neighbor.advertised_cost(self) -> Cost? {
  if @stage == :full { @interface.cost } else { none }
}

// Only greetings are exchanged until each router hears the other.
pub fn Neighbor.is_two_way(self) -> Bool { @stage is not :down | :heard }

pub fn Neighbor.greet(edit self) { @is_greeting_due = true }

pub fn Neighbor.hear_hello(edit self, hears_you: Bool, now: Duration, timers: Timers) {
  // Answering at once saves waiting for the next round of greetings.
  if @stage == :down or not hears_you { @greet() }

  if hears_you { @stage = :full } else { @fall_back_to(:heard) }
  @dead_at = now + timers.dead
}

pub fn Neighbor.give_up(edit self) {
  @fall_back_to(:down)
  @dead_at = none
}

pub fn Neighbor.give_up_if_silent(edit self, now: Duration) {
  if @dead_at is some(time) and time <= now { @give_up() }
}

fn Neighbor.fall_back_to(edit self, stage: Stage) {
  @stage = stage
  @backlog = Backlog {}
}

// Sends this router's description of `origin`, again and again until it's acknowledged.
pub fn Neighbor.flood(edit self, origin: RouterId) {
  if not @is_two_way() { return }
  @backlog.unacknowledged.add(origin)
  @backlog.unsent.add(origin)
}

pub fn Neighbor.stop_flooding(edit self, origin: RouterId) {
  @backlog.unacknowledged.swap_remove(origin)
  @backlog.unsent.swap_remove(origin)
}

pub fn Neighbor.reply(edit self, take packet: Packet) { @backlog.replies.push(packet) }

// A late acknowledgment of an older description doesn't count for the one that replaced it.
pub fn Neighbor.hear_acknowledgment(edit self, versions: [Version], map: LinkMap) {
  for version in versions {
    if map.version_of(version.origin) == version { @stop_flooding(version.origin) }
  }
}

// Returns the packets that are due to be sent, which then count as sent.
pub fn Neighbor.take_packets(
  edit self,
  map: LinkMap,
  now: Duration,
  timers: Timers,
) -> List<Packet> {
  if @backlog.retransmit_at is some(time) and time <= now { @backlog.send_all_again() }

  var packets = List<Packet>()
  if replace(edit @is_greeting_due, false) { packets.push(:hello(@stage != :down)) }
  packets.append(replace(edit @backlog.replies, []))
  if not @backlog.unsent.is_empty() {
    origins = replace(edit @backlog.unsent, Set())
    packets.push(:update(origins.map(origin => @advert(map.held[origin], now))))
  }

  @backlog.set_timer(now + timers.retransmit)
  packets
}

pub fn Neighbor.next_deadline(self) -> Duration? {
  dead_at = try @dead_at
  min(dead_at, @backlog.retransmit_at else dead_at)
}

fn Neighbor.advert(self, held: Held, now: Duration) -> Advert {
  Advert { description: held.description, lifetime: held.expires_at - now - @interface.transit }
}

fn Backlog.send_all_again(edit self) {
  @unsent = @unacknowledged
  @retransmit_at = none
}

// New work doesn't put off a timer that's running, or a busy link would never retransmit.
fn Backlog.set_timer(edit self, time: Duration) {
  @retransmit_at = if @unacknowledged.is_empty() { none } else { @retransmit_at else time }
}
