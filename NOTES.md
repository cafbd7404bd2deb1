# Notes

## Open questions about the spec
- **Is a packet to a router that's down or cut off one that "differing maps caused to vanish"?**
  Taken as no, since no map could have delivered it. A loss is reported only while a working path
  exists. A loop is always reported.
- **Does a map that's the same everywhere, but out of date, count as "differing"?** Taken as yes: it
  differs from the network. So the wait for a silent failure to be noticed is reported.
- **Does the first start-up count?** Taken as no, since every pair of routers would be listed in
  every run. The report says how long it took, and watches from then, or from the first fault.
- **Can two routers share several cables?** Taken as no. A next hop is a router, and a second link
  between the same two is refused.
- **Should timers that are too tight for the network be refused?** Taken as no. They're simulated
  as they are, with no warning. The loops and losses that they cause are reported, unless they keep
  start-up from finishing. One cable that loses most packets can do that too, and then the report
  lists no periods for any part of the network.
- **Should a run with no `end` go on until the routers settle?** Taken as no. It stops three dead
  intervals after the last `at`. With `dead 10ms` and a 40ms cable, that's before the news has
  crossed, so the last tables aren't the final ones. Only a loop or a loss "to the end" shows that.
- **How large a network has to be quick?** The spec gives no size. README.md lists the kinds of
  scenario that take minutes.

## Rules that must always hold
1. A link is used only when both ends advertise it.
2. Each table lists exactly the cheapest next hops on that router's own map.
3. A restarted router that meets its old description replaces it with a higher-numbered one.
4. Routers that have the same map never send a packet in a circle or to a dead end.
5. With roomy timers, once the faults and the loss of packets stop, every router learns the network
   as it is, however many packets were lost before.
6. With any timers, an abandoned description ages out of every map. With roomy timers, a live one
   stays, from one max-age after the routers have settled.
7. From the end of start-up, every loop, and every loss that a right map would have avoided, is
   reported with its exact times, and nothing else is. That holds with any timers.

Timers are *roomy* if they meet both of these conditions. The defaults do, unless delays or jitters
run to many seconds.
- `dead` is at least `hello` plus any cable's jitter. Otherwise a late greeting drops a good link.
- `max-age` is at least `refresh` plus the slowest crossing of the network: the most that each
  cable's delay and twice its jitter add up to, on a path that visits no router twice. Otherwise a
  copy can age out before the next one arrives.

## Other rules that a user would notice
- A loop or a loss is judged from all the tables at one moment. No packet is followed through time.
- A packet may take any of its equally cheap next hops, so one bad choice is enough to be reported.
- A period's sources are the routers that it affected at any time, and maybe not throughout.
- A working path uses only cables that work both ways. A cable's `loss` doesn't stop it from
  working, and isn't itself reported.
- Faults at time zero count as part of start-up. If start-up never finishes, the report says so and
  lists no periods.
- At one moment, faults come first, in the order written, then arriving packets, then timers, and
  `show` last. A router takes no time to think, so its table always follows from its map.
- A break loses the packets that are on the cable.
- A fault that's already in effect leaves the network as it is. Like any other, it ends start-up and
  puts off the default end.
- A router keeps no numbers across a restart, and begins again at 1. If two of its descriptions
  have the same number, all routers prefer the same one, until it issues a higher one.
- Each packet says which boot of its sender it's from. When that changes, even for one late packet,
  the receiver withdraws the link until it has caught up with that neighbor again.
- Crossing a link takes its delay and its whole jitter off a description's life, so no copy lasts
  longer than max-age from when it was issued.
- Routers are listed in the order that they were declared. A name has no comma, `#`, space or
  control character.
- A cost is from 1 to 4,294,967,295, a loss from 0% to 99%, and a time at most 100 years, rounded
  down to the microsecond. A delay or a timer is at least 1us.
- `dead` has to be longer than `hello`, and `max-age` than `refresh`. Nothing may come after `end`.
