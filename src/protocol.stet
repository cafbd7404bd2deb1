// What routers have to agree on: the packets that they send, and their timers.
import ./link_map { Boot, Description, RouterId, Version }

pub type Interval = Duration where it > 0s

// The defaults are OSPF's.
pub data Timers {
  hello: Interval = 10s,      // between greetings
  dead: Interval = 40s,       // without a greeting, before a neighbor is given up
  retransmit: Interval = 5s,  // before sending again what has had no answer
  refresh: Interval = 30m,    // before a router issues its unchanged description again
  max_age: Interval = 1h,     // from when a description is issued until it ages out
}

// A description on its way. Routers share no clock, so it says how much longer it may be kept.
pub data Advert { description: Frozen<Description>, lifetime: Duration }

// Names one exchange of inventories, so that a late reply to an earlier one can be told apart.
pub data Ticket { boot: Boot, count: Int }

// Goes with every packet, since one may be overtaken, or arrive after its sender has restarted.
// `sent_at` is by the sender's own clock, which runs on through a restart. So it's only ever
// compared with that of another packet from the same router.
pub data Sender { id: RouterId, boot: Boot, sent_at: Duration }

// An inventory, a request and an update are each repeated until the packet below it comes back.
pub type Packet =
  | hello(hears_you: Bool)
  | inventory(Ticket, List<Version>)
  | inventory_reply(Ticket, List<Version>)
  | request(List<Version>)
  | answer(requested: List<Version>, List<Advert>)  // the latest from each origin, if any is held
  | update(List<Advert>)
  | acknowledgment(List<Version>)

// The descriptions that a packet shows its sender to hold.
pub fn Packet.held_versions(self) -> List<Version> {
  match self {
    :inventory(_, versions) | :inventory_reply(_, versions) => versions
    :update(adverts) | :answer(_, adverts) => adverts.map(advert => advert.description.version)
    :hello(_) | :request(_) | :acknowledgment(_) => []
  }
}

pub fn Packet.adverts(self) -> [Advert] {
  match self {
    :update(adverts) | :answer(_, adverts) => adverts
    else => []
  }
}
