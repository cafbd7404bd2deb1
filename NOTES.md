# Notes

## Open questions about the spec
None. The owner has decided those that there were, and the answers are among the rules below.

## Rules that must always hold
1. A link is used only when both ends advertise it.
2. Each table lists exactly the cheapest next hops on that router's own map.
3. A restarted router that meets its old description replaces it with a higher-numbered one.
4. Routers that have the same map never send a packet in a circle or to a dead end, unless one of
   them is busy.
5. With roomy timers, once the faults and the loss of packets stop, every router learns the network
   as it is, however many packets were lost before.
6. With any timers, an abandoned description ages out of every map. With roomy timers, a live one
   stays, from one max-age after the routers have settled.
7. From the end of start-up, which is never after its limit, every loop in forwarding, and every
   loss that right routes would have avoided, is reported with its exact times, and nothing else is.
   That holds with any timers.
8. The report's closing line names exactly the running routers whose last table doesn't match the
   network, or who forward by other next hops than that table's. It's absent when there are none.
9. What the routers do never depends on when the run ends, or on when the report starts to list
   periods.
10. A router forwards only to next hops that were cheapest on its own map at its last installed
    calculation, over links that its map shows both ends advertising. When it isn't busy, it
    forwards exactly by its table.
11. `spf` never changes what routers send, or any map or table, for the same seed.
12. A tracked pair's total is exactly the time, from the end of start-up to the end of the run, in
    which a packet from its first router to its second could run into a loop or a loss of rule 7.
13. `track` only adds its own lines to the report, and a pair's total is the same whichever other
    pairs are tracked.
14. With roomy timers and no packet lost, a link never waits for the `hello` or `retransmit` timer
    just because one packet overtook another.
15. With no `end`, a run stops before its limit only when no news that would change a map is on a
    cable.

A router is *busy* while a calculation is scheduled or not yet installed.

Start-up's *limit* is three dead intervals or one minute, whichever is longer.

A table *matches the network* if its routes, costs and next hops are exactly the cheapest ones over
the cables that work both ways between running routers, at their present costs.

Timers are *roomy* if they meet both of these conditions. The defaults do, unless delays or jitters
run to many seconds.
- `dead` is at least `hello` plus any cable's jitter. Otherwise a late greeting drops a good link.
- `max-age` is at least `refresh` plus the slowest crossing of the network: the most that each
  cable's delay and twice its jitter add up to, on a path that visits no router twice. Otherwise a
  copy can age out before the next one arrives.

## Other rules that a user would notice
The owner has decided these:
- A loss counts only while a working path exists. A loop is always reported.
- The wait to notice a silent failure counts, although all the maps agree.
- Start-up, within its limit, isn't trouble.
- Two routers share one cable at most, and a second link between them is refused.
- Timers that are too tight are simulated as they are, with no warning.
- Rule 6 keeps its exception for timers that aren't roomy.
- The timings in README.md are acceptable.
- With no `end`, a run lasts for at least three dead intervals after the last `at`, or after time
  zero if there's none. It stops at the first moment from then when every running router's table
  matches, none is busy and no cable is carrying news, and in any case after 100 dead intervals. A
  moment is judged after everything in it.
- *News* is a description that would change the links or costs on its receiver's present map. A
  refresh that changes neither isn't, nor is a lost packet, or one for a router that's down.
- Start-up that's still going on at its limit ends at exactly that moment. If the maps match then
  with no router busy, or the first fault comes then, the report gives that as the reason.
- The limit doesn't put off the end. A run that ends exactly at the limit has reached it. One that
  ends sooner, still in start-up, says that start-up never finished, and lists no periods. If every
  map matched at some moment, it says that routes were still being installed.
- A *change* is a moment that leaves a router's map with different advertised links or costs, even
  one end's. It schedules a calculation, unless one is already scheduled, even for that moment.
- A calculation takes the router's table as its moment leaves it. Its routes are installed together,
  even if newer calculations are under way.
- A router starts, and restarts, with no routes installed and no calculations, past or waiting.
- The totals come in the order of the `track` lines, and a pair that's tracked twice keeps its first
  place. They're left out if start-up never finished.

And these follow from how it's built:
- A map may still be wrong when a run stops, about a link that no route uses, and a table that
  matches then might not have stayed so.
- A description isn't news if it's no newer than the receiver's copy, has no time left, or is the
  receiver's own. It is news even while the receiver hasn't yet met the sender.
- A loop or a loss is judged from all the routers' forwarding at one moment. No packet is followed
  through time.
- A packet may take any of its equally cheap next hops, so one bad choice is enough to be reported.
- A period's sources are the routers that it affected at any time, and maybe not throughout. A
  tracked pair counts only the part that affected its own source, and counts troubles that overlap
  once. So its total can be less than the listed periods add up to.
- A pair's total doesn't grow while its first router is down. While it has no working path, only
  loops count.
- A working path uses only cables that work both ways. A cable's `loss` doesn't stop it from
  working, and isn't itself reported.
- Faults at time zero count as part of start-up.
- At one moment, faults come first, in the order written, then arriving packets, then timers, then
  calculations, then installs, and `show` last. A printed table always follows from the present map.
- A description that lists no links is no change when it arrives first or ages out. Nor is a
  restart, or news that's undone within one moment.
- A router that crashes loses its calculations, so it isn't busy.
- An `spf` line without `on` also covers routers that are declared below it. Every word after `on`
  is a router's name.
- A break loses the packets that are on the cable.
- A fault that's already in effect leaves the network as it is. Like any other, it ends start-up and
  puts off the default end.
- A router keeps no numbers across a restart, and begins again at 1. If two of its descriptions
  have the same number, all routers prefer the same one, until it issues a higher one.
- Each packet says which boot of its sender it's from, and when it was sent by that router's own
  clock, which runs on through a restart. When a neighbor's newest packet is from another boot, the
  receiver withdraws the link until it has caught up with that neighbor again.
- A greeting that has been overtaken only puts off the dead interval. Any other packet that has been
  overtaken is handled as usual, unless it's from an earlier boot.
- Once a router has had a neighbor's greeting, any other kind of packet shows that it's heard too.
- Crossing a link takes its delay and its whole jitter off a description's life, so no copy lasts
  longer than max-age from when it was issued.
- Routers are listed in the order that they were declared. A name has no comma, `#`, space or
  control character.
- A cost is from 1 to 4,294,967,295, a loss from 0% to 99%, and a time at most 100 years, rounded
  down to the microsecond. A delay or a timer is at least 1us, but an `spf` time may be zero.
- `dead` has to be longer than `hello`, and `max-age` than `refresh`. Nothing may come after `end`.
