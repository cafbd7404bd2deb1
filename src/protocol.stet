// What routers have to agree on: the packets that they send, and their timers.

pub type Interval = Duration where it > 0s

// The defaults are OSPF's.
pub data Timers {
  hello: Interval = 10s,   // between greetings
  dead: Interval = 40s,    // without a greeting, before a neighbor is given up
  max_age: Interval = 1h,  // from when a description is issued until it ages out
}

pub type Packet = | hello(hears_you: Bool)
