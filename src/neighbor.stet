// A router's side of its conversation with one neighbor.
import ./link_map { Boot, Cost, Held, LinkMap, RouterId, Version }
import ./protocol { Advert, Packet, Sender, Ticket, Timers }

// How a router's end of a link is configured.
pub data Interface {
  neighbor: RouterId,
  cost: Cost,
  // The longest that a packet takes to cross. It's taken off each description's lifetime, so that
  // passing one around can't keep it alive.
  transit: Duration = 0s,
}

type Stage =
  | down        // No greeting has come lately.
  | heard       // The neighbor is heard, but hasn't said that it hears this router.
  | exchanging  // Each hears the other, and this router's inventory has had no reply.
  | loading     // The inventories are exchanged, and requests are waiting for answers.
  | full        // This router has caught up, so it advertises the link.

pub type Neighbor {
  pub readonly interface: Interface,
  ticket: Ticket,               // of the latest exchange
  last_boot: Boot? = none,      // the neighbor's, in the newest packet that has come from it
  last_sent_at: Duration = 0s,  // when it sent that packet
  stage: Stage = :down,
  dead_at: Duration? = none,
  is_greeting_due: Bool = false,
  backlog: Backlog = Backlog {},
}
  claim every method except [set_cost] { @interface == old @interface }
  // Only a reply or an answer finishes catching up, and only a restart or a loss of contact undoes
  // that.
  claim every method except [hear_inventory_reply, hear_answer, finish_loading] {
    not @is_caught_up() or (old self).is_caught_up()
  }

  claim every method except [
    admit,
    hear_boot,
    hear_hello,
    give_up,
    give_up_if_silent,
    fall_back_to,
  ] { @is_caught_up() or not (old self).is_caught_up() }

// The work in hand with a neighbor, all of which is dropped when contact is lost.
type Backlog {
  // The routers whose descriptions the neighbor has to acknowledge. What's sent is always the
  // latest on the map.
  unacknowledged: Set<RouterId> = Set(),
  unsent: Set<RouterId> = Set(),  // those that go out at the next poll
  wanted: Set<Version> = Set(),
  is_request_due: Bool = false,
  is_inventory_due: Bool = false,
  replies: List<Packet> = [],
  retransmit_at: Duration? = none,
}

pub fn Neighbor.new(interface: Interface, boot: Boot) -> Neighbor {
  Neighbor { interface, ticket: Ticket { boot, count: 0 } }
}

pub spec fn Neighbor.is_caught_up(self) -> Bool { @stage == :full }

pub spec fn Neighbor.is_waiting_for(self, version: Version) -> Bool { @backlog.wanted.has(version) }

pub spec fn Neighbor.is_silent_at(self, now: Duration) -> Bool {
  @dead_at is some(time) and time <= now
}

// The cost to put in this router's description, or none if the link doesn't belong there.
pub fn Neighbor.advertised_cost(self) -> Cost? {
  if @stage == :full { @interface.cost } else { none }
}

pub fn Neighbor.set_cost(edit self, cost: Cost) { @interface.cost = cost }

// Only greetings are exchanged until each router hears the other.
pub fn Neighbor.is_two_way(self) -> Bool { @stage is not :down | :heard }

pub fn Neighbor.greet(edit self) { @is_greeting_due = true }

// Call this for each packet, and only handle the packet if it returns true. The newest one says
// which boot the neighbor is in and whether it hears this router, whatever order they come in.
pub fn Neighbor.admit(
  edit self,
  from: Sender,
  packet: Packet,
  now: Duration,
  timers: Timers,
) -> Bool {
  // Only a restart undoes catching up here, and never a packet that has been overtaken.
  claim @is_caught_up()
    == ((old self).is_caught_up()
      and (from.boot == old @last_boot or from.sent_at < old @last_sent_at))

  if @stage != :down and from.sent_at < @last_sent_at {
    if packet is not :hello(_) { return from.boot == @last_boot }
    @dead_at = now + timers.dead
    return false
  }

  @last_sent_at = from.sent_at
  @hear_boot(from.boot)

  // The neighbor only sends this if it hears this router. Its greeting may still be on the way.
  if @stage == :heard and packet is not :hello(_) { @begin_exchange() }
  true
}

// What one boot of the neighbor held says nothing about another, so each change of boot starts a
// new exchange.
fn Neighbor.hear_boot(edit self, boot: Boot) {
  claim @last_boot == boot
  claim @is_caught_up() == ((old self).is_caught_up() and old @last_boot == boot)

  if replace(edit @last_boot, boot) == boot or not @is_two_way() { return }
  @fall_back_to(:heard)
  @begin_exchange()
}

pub fn Neighbor.hear_hello(edit self, hears_you: Bool, now: Duration, timers: Timers) {
  claim @is_caught_up() == ((old self).is_caught_up() and hears_you)
  claim @dead_at == now + timers.dead

  // Answering at once saves waiting for the next round of greetings.
  if @stage == :down or not hears_you { @greet() }

  if not hears_you { @fall_back_to(:heard) } else if not @is_two_way() { @begin_exchange() }
  @dead_at = now + timers.dead
}

pub fn Neighbor.give_up(edit self) {
  @fall_back_to(:down)
  @dead_at = none
}

pub fn Neighbor.give_up_if_silent(edit self, now: Duration) {
  if @dead_at is some(time) and time <= now { @give_up() }
}

fn Neighbor.fall_back_to(edit self, stage: Stage) {
  proved require stage is :down | :heard

  @stage = stage
  @backlog = Backlog {}
}

// One exchange catches up both routers, because the reply is an inventory too. That matters when
// the neighbor never noticed that contact was lost.
fn Neighbor.begin_exchange(edit self) {
  proved require not @is_two_way()

  @stage = :exchanging
  @ticket.count += 1
  @backlog.is_inventory_due = true
}

// Requests a description, again and again until the neighbor answers.
pub fn Neighbor.want(edit self, version: Version) {
  claim @stage == old @stage
  claim every each: Version {
    @is_waiting_for(each)
      == ((old self).is_waiting_for(each) or (each == version and @is_two_way()))
  }

  if @is_two_way() and @backlog.wanted.add(version) { @backlog.is_request_due = true }
}

// Call this after `want` has been called for whatever the reply lists that the map lacks.
pub fn Neighbor.hear_inventory_reply(edit self, ticket: Ticket) {
  spec has_reply = old @stage == :loading or (old @stage == :exchanging and ticket == old @ticket)
  claim @is_caught_up()
    == ((old self).is_caught_up() or (has_reply and (old @backlog).wanted.is_empty()))

  if @stage == :exchanging and ticket == @ticket { @stage = :loading }
  @finish_loading()
}

pub fn Neighbor.hear_request(edit self, versions: [Version], map: LinkMap, now: Duration) {
  adverts = versions.filter_map(version => @advert(try map.held.get(version.origin), now))
  @reply(:answer(copy versions, adverts))
}

pub fn Neighbor.hear_answer(edit self, requested: [Version]) {
  spec is_last_answer = every version in (old @backlog).wanted { requested.has(version) }
  claim @is_caught_up()
    == ((old self).is_caught_up() or (old @stage == :loading and is_last_answer))

  for at, version in requested {
    invariant every each: Version {
      @backlog.wanted.has(each)
        == ((old @backlog).wanted.has(each) and not requested[..at].has(each))
    }

    @backlog.wanted.swap_remove(version)
  }

  @finish_loading()
}

fn Neighbor.finish_loading(edit self) {
  if @stage == :loading and @backlog.wanted.is_empty() { @stage = :full }
}

// Sends this router's description of `origin`, again and again until it's acknowledged.
pub fn Neighbor.flood(edit self, origin: RouterId) {
  if not @is_two_way() { return }
  @backlog.unacknowledged.add(origin)
  @backlog.unsent.add(origin)
}

pub fn Neighbor.stop_flooding(edit self, origin: RouterId) {
  @backlog.unacknowledged.swap_remove(origin)
  @backlog.unsent.swap_remove(origin)
}

pub fn Neighbor.reply(edit self, take packet: Packet) { @backlog.replies.push(packet) }

// A late acknowledgment of an older description doesn't count for the one that replaced it.
pub fn Neighbor.hear_acknowledgment(edit self, versions: [Version], map: LinkMap) {
  for version in versions {
    if map.version_of(version.origin) == version { @stop_flooding(version.origin) }
  }
}

// Returns the packets that are due to be sent, which then count as sent.
pub fn Neighbor.take_packets(
  edit self,
  map: LinkMap,
  now: Duration,
  timers: Timers,
) -> List<Packet> {
  if @backlog.retransmit_at is some(time) and time <= now { @backlog.send_all_again() }

  var packets = List<Packet>()
  if replace(edit @is_greeting_due, false) { packets.push(:hello(@stage != :down)) }
  if not @backlog.replies.is_empty() { packets.append(replace(edit @backlog.replies, [])) }
  if replace(edit @backlog.is_inventory_due, false) and @stage == :exchanging {
    packets.push(:inventory(@ticket, map.inventory()))
  }

  if replace(edit @backlog.is_request_due, false) and not @backlog.wanted.is_empty() {
    packets.push(:request(@backlog.wanted.keys()))
  }

  if not @backlog.unsent.is_empty() {
    origins = replace(edit @backlog.unsent, Set())
    packets.push(:update(origins.map(origin => @advert(map.held[origin], now))))
  }

  // New work doesn't put off a timer that's running, or a busy link would never retransmit.
  due = @backlog.retransmit_at else (now + timers.retransmit)
  @backlog.retransmit_at = if @is_waiting() { due } else { none }
  packets
}

fn Neighbor.is_waiting(self) -> Bool {
  @stage == :exchanging or not @backlog.wanted.is_empty() or not @backlog.unacknowledged.is_empty()
}

pub fn Neighbor.next_deadline(self) -> Duration? {
  dead_at = try @dead_at
  min(dead_at, @backlog.retransmit_at else dead_at)
}

fn Neighbor.advert(self, held: Held, now: Duration) -> Advert {
  Advert { description: held.description, lifetime: held.expires_at - now - @interface.transit }
}

fn Backlog.send_all_again(edit self) {
  @is_inventory_due = true
  @is_request_due = true
  @unsent = @unacknowledged
  @retransmit_at = none
}
