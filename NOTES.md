# Notes

## Open questions about the spec
None.

## Rules that must always hold
1. A link is used only when both ends advertise it.
2. Each table lists exactly the cheapest next hops on that router's own map.
3. A restarted router that meets its old description replaces it with a higher-numbered one.
4. Routers that have the same map never send a packet in a circle or to a dead end, unless one of
   them is busy.
5. With roomy timers, once the faults and the loss of packets stop, every router learns the network
   as it is, however many packets were lost before.
6. With any timers, an abandoned description ages out of every map. With roomy timers, a live one
   stays, from one max-age after the routers have settled.
7. From the end of start-up, which is never after its limit, every loop in forwarding, and every
   loss of packets that had a working path, is reported with its exact times, and nothing else is.
   That holds with any timers.
8. The report's closing line names exactly the running routers whose last table doesn't match the
   network, or who forward by other next hops than that table's. It's absent when there are none.
9. What the routers do never depends on when the run ends, or on when the report starts to list
   periods. For the same seed, `spf` never changes what they send, or any map or table.
10. A router forwards only to next hops that were cheapest on its own map at its last installed
    calculation, over links that its map shows both ends advertising. When it isn't busy, it
    forwards exactly by its table.
11. A tracked pair's total is exactly the time, from the end of start-up to the end of the run, in
    which a packet from its first router to its second could run into a loop or a loss of rule 7.
12. `track` only adds its own lines to the report, and a pair's total is the same whichever other
    pairs are tracked.
13. With roomy timers and no packet lost, a link never waits for the `hello` or `retransmit` timer
    just because one packet overtook another.
14. With no `end`, a run lasts from 3 to 100 dead intervals after the last `at`, or after time zero
    if there's none. Within that, it stops at the first moment that leaves every running router's
    table matching the network, no router busy and no news on a cable.

### Their terms
- A router is *busy* while a calculation is scheduled or not yet installed.
- Start-up's *limit* is three dead intervals or one minute, whichever is longer.
- A *working path* uses only cables that work both ways, between running routers. A cable's `loss`
  doesn't stop it from working.
- A *loss* is a dead end in the routers' forwarding: no route, a broken link or a router that's
  down. The wait to notice a silent failure counts, although all the maps agree.
- A table *matches the network* if its routes, costs and next hops are exactly the cheapest ones
  over working paths, at the cables' present costs.
- *News* is a description that would change the links or costs on its receiver's present map, even
  if the receiver hasn't yet met the sender. So a refresh that changes neither isn't news. Nor is a
  description that has been lost, has no time left, is no newer than the receiver's copy, is the
  receiver's own, or is for a router that's down.
- Timers are *roomy* if they meet both of these conditions. The defaults do, unless delays or
  jitters run to many seconds.
  - `dead` is at least `hello` plus any cable's jitter. Otherwise a late greeting drops a good link.
  - `max-age` is at least `refresh` plus the slowest crossing of the network: the most that each
    cable's delay and twice its jitter add up to, on a path that visits no router twice. Otherwise a
    copy can age out before the next one arrives.

## Other rules that a user would notice
**Scenarios**
- Two routers share one cable at most, and a second link between them is refused.
- A name has no comma, `#`, space or control character. Routers are listed in the order declared.
- A cost is from 1 to 4,294,967,295. A time is at most 100 years, and is rounded down to the
  microsecond. A delay or a timer is at least 1us.
- `dead` has to be longer than `hello`, and `max-age` than `refresh`. Nothing may come after `end`.
- An `spf` line without `on` also covers routers that are declared below it. Every word after `on`
  is a router's name.

**The timeline**
- At one moment, faults come first, in the order written, then arriving packets, then timers, then
  calculations, then installs, and `show` last.
- A break loses the packets that are on the cable.
- A fault that's already in effect leaves the network as it is. Like any other, it ends start-up and
  puts off the default end.
- A map may still be wrong when a run stops, about a link that no route uses, and a table that
  matches then might not have stayed so.

**Start-up**
- Faults at time zero count as part of start-up.
- If the maps match with no router busy just at the limit, or the first fault comes then, the report
  gives that as the reason why start-up ended.
- The limit doesn't put off the end, and a run that ends exactly at the limit has reached it. If a
  run ends in start-up after every map had matched at some moment, the report says that routes were
  still being installed.

**Totals**
- The totals come in the order of the `track` lines. A pair that's tracked twice keeps its first
  place.
- A pair's total doesn't grow while its first router is down.

**Calculations**
- A *change* is a moment that leaves a router's map with different advertised links or costs, even
  one end's. A restart isn't one, nor is anything that's undone within the moment, or the first
  arrival or the aging out of a description that lists no links.
- A change shares a calculation that's already scheduled, even for that same moment. The calculation
  takes the router's table as its moment leaves it, and its routes are installed together, even if
  newer calculations are under way.
- A crash or a restart loses a router's calculations, past or waiting. So one that's down isn't
  busy.

**Routers**
- A router keeps no numbers across a restart, and begins again at 1. If two of its descriptions
  have the same number, all routers prefer the same one, until it issues a higher one.
- Each packet says which boot of its sender it's from, and when it was sent by that router's own
  clock, which runs on through a restart. When a neighbor's newest packet is from another boot, the
  receiver withdraws the link until it has caught up with that neighbor again.
- A greeting that has been overtaken only puts off the dead interval. Any other packet that has been
  overtaken is handled as usual, unless it's from an earlier boot.
- Once a router has had a neighbor's greeting, any other kind of packet shows that it's heard too.
- Crossing a link takes its delay and its whole jitter off a description's life, so no copy lasts
  longer than max-age from when it was issued.
