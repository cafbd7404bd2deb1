# Notes

## Open questions about the spec
- **Is a packet to a router that's down or cut off one that "differing maps caused to vanish"?**
  Taken as no, since no map could have delivered it. A loss is reported only while a working path
  exists. A loop is always reported.
- **Does a map that's the same everywhere, but out of date, count as "differing"?** Taken as yes: it
  differs from the network. So the wait for a silent failure to be noticed is reported.
- **Does the first start-up count?** Taken as no, since every pair of routers would be listed in
  every run. The report says how long it took, and watches from then, or from the first fault.
- **Can two routers share several cables?** Taken as no. A next hop is a router, and a second link
  between the same two is refused.

## Rules that must always hold
1. A link is used only when both ends advertise it.
2. Each table lists exactly the cheapest next hops on that router's own map.
3. A restarted router that meets its old description replaces it with a higher-numbered one.
4. Routers that have the same map never send a packet in a circle or to a dead end.
5. Once the faults stop, every router learns the network as it is, however many packets were lost.
6. An abandoned description ages out of every map, and a live one stays.
7. Every loop, and every loss that a right map would have avoided, is reported with its exact
   times, and nothing else is.
