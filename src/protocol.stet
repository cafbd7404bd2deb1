// What routers have to agree on: the packets that they send, and their timers.
import ./link_map { Description, Version }

pub type Interval = Duration where it > 0s

// The defaults are OSPF's.
pub data Timers {
  hello: Interval = 10s,      // between greetings
  dead: Interval = 40s,       // without a greeting, before a neighbor is given up
  retransmit: Interval = 5s,  // before sending again what has had no answer
  max_age: Interval = 1h,     // from when a description is issued until it ages out
}

// A description on its way. Routers share no clock, so it says how much longer it may be kept.
pub data Advert { description: Frozen<Description>, lifetime: Duration }

pub type Packet = hello(hears_you: Bool) | update(List<Advert>) | acknowledgment(List<Version>)
