# Reviews

## 2027-01-07, at 82ba692 (after `track`)
I found no wrong answer, lost output or panic. There's one bug, and it's about speed.

### Bug: splitting a large network takes over 9 minutes and 3.2 GB
This is a grid of 1,024 routers, with delays from 0.5 to 20 ms. Long after start-up, the 32 cables
between its halves are cut:

    awk -v k=32 -v cuts=32 '
      function link(a, b) { print "link", a, b, 1, "delay", 500 + ++n * 7919 % 19500 "us" }
      BEGIN {
        for (i = 0; i < k * k; i++) print "routers", i
        for (i = 0; i < k * k; i++) {
          if (i % k < k - 1) link(i, i + 1)
          if (i < k * k - k) link(i, i + k)
        }
        for (r = 0; r < cuts; r++) print "at 1m cut", r * k + k / 2 - 1, r * k + k / 2
      }' > split.txt
    ./linkstate split.txt > report.txt

It should take not much longer than the same grid with one cut, since the split only adds 64
descriptions to the thousands of start-up. README.md gives 10 to 85 s and 400 MB for this size with
three faults. A split isn't among its slower cases, which the owner accepted, and the worst of those
is 4.5 minutes and 620 MB. What it did, with two runs going at once:

| Input | Time | Memory |
|-|-|-|
| As above | 559 s | 3,220 MB |
| With `cuts=1` | 69 s | 353 MB |
| With all 32 cuts, and no `delay` options | 30 s | 1,081 MB |
| With `k=20` and `cuts=20`, which is 400 routers | 27 s | 229 MB |

### For the owner to decide
None of these breaks a written rule, but each could mislead or hold up a user. Unless it says
otherwise, each scenario starts with `routers A B`, `link A B 1` and `track A B`.

1. **A total leaves out the time with no working path.** The ticket's engineers want to know how
   long traffic was down. With `at 1m cut A B` and `at 1h repair A B`, it's down for 59 minutes, and
   the total is `6ms`. With `at 1m silence A B one-way` and `end 1h`, it's `0s`, and the report says
   that no packets vanished for want of a right map. This follows the ticket, but nothing in the
   report mentions the missing path. Should it give that time too?
2. **The least jitter can add 5 s to a total, with no packet lost on the cable.** With
   `at 1m restart A`, the total is `7ms`. Add `jitter 1us` to the link, and `--seed 3` gives
   `5.003002s`. About a quarter of seeds do that, and half with `jitter 100us`, including the default
   seed. With `jitter 20ms`, `at 55s cut A B` and `at 61s repair A B`, `--seed 4` gives `10.025642s`.
   Those are the `retransmit` and `hello` timers. README.md only says that jitter can reorder
   packets. Should the routers cope with that, or should it warn that one seed isn't enough?
3. **A lossy cable can look perfect.** With `at 1m loss A B 99%` and `end 90s`, the total is `0s`,
   since a cable's `loss` isn't reported. With `loss 30%` on the link, the run stops by itself at 2m
   with `0s`, while `end 24h` gives `38m0.236s`. Nothing says that the first run hadn't settled for
   good.
4. **An early fault puts the rest of start-up in the total.** On a triangle with `spf wait 5s`, the
   total is `0s`. Adding `at 1s cost A B 1`, which changes nothing, makes it `4.005s`. The report
   does say that start-up was still going on.
5. **The closing line can name routers whose tables are right.** On a triangle with costs A-B 1, B-C
   1 and A-C 5, try `spf wait 10s`, `at 1m cost B C 9` and `end 65s`. It says that the tables of A,
   B and C didn't match the network, when only their forwarding is behind. That's rule 8.
6. **A full mesh is slow at a small size.** With varied delays and one restart, 50 routers take
   107 s and 770 MB. README.md names this kind of case, but only for 136 routers.

### What I tried
- 6,000 random scenarios on up to 7 routers, with every kind of fault, lossy cables, tight timers,
  `spf` and `track`. An independent model read the printed maps at every moment, and worked out the
  tables, forwarding notes, start-up, periods, totals, end and closing line. All agreed. Removing the
  `track` lines, or adding `show` lines, changed nothing else.
- 30,000 storms with jitter, loss and repeated restarts, some around a refresh or max-age. Every map
  was right 150 s after the last fault and at four times in the next hour, by when the abandoned
  descriptions had gone.
- Odd times, costs, seeds and names, 100-year timers, a byte-order mark, CRLF, bad UTF-8, malformed
  `track` lines, a folder or missing file, a full disk, closed streams, and its own report as input.
- Stars, meshes, 1,000 flaps of one cable, a month-long timeline, 50 ms greetings, and restarting
  every router at once. Apart from the cases above, each took under 20 s.
- In a scratch copy, `stet prove` passed with three slips planted: waking a router at the later of
  its calculation and its install, putting off a waiting install by a second, and never waking a
  router for a dead interval or a retransmission. The program has none of these faults, but
  README.md read as if the proofs ruled them out.

## 2027-01-07, at 7842a9a (a second look at the same code)
I found no wrong answer, lost output or panic either. There's one more bug about speed. The code
hasn't changed since the review above, so its bug and its six points are still open.

### Bug: restarting the hub of 1,000 branches takes over 11 minutes
Each branch has one cable, to the hub, with a delay from 0.5 to 20 ms. Long after start-up, the hub
restarts:

    awk -v n=1000 'BEGIN {
      print "routers H"
      for (i = 0; i < n; i++) {
        print "routers", i
        print "link H", i, 1, "delay", 500 + (i + 1) * 7919 % 19500 "us"
      }
      print "at 1m restart H"
    }' > hub.txt
    ./linkstate hub.txt > report.txt

It should take well under a minute. It's one ordinary fault, on a network with no choice of paths,
and the routers only repeat what they did at start-up, which takes seconds. README.md gives 10 to
85 s for 1,000 routers with three faults. The nearest of its accepted slow cases is "many links to
each router", at 80 s, but here every router except one has a single link. What it did, with up to
four runs going at once:

| Input | Time | Memory |
|-|-|-|
| As above | 695 s | 465 MB |
| With `at 1m cut H 0` in place of the restart | 12 s | 235 MB |
| With the restart, and no `delay` options | 4 s | 530 MB |
| With `n=600` | 146 s | 213 MB |
| With `n=300` | 20 s | 62 MB |

### For the owner to decide
None of these breaks a written rule. They're numbered on from the six above.

7. **The default end can drop most of an outage, with no warning.** NOTES.md says that a table which
   matches at the end might not have stayed so. This run stops at 20.035s, with a total of `6ms` and
   no closing line, while news of the cut is still on its way to A. With `end 30s`, the total is
   `5.006s`. It takes a path that's slower than three dead intervals, so it needs fast timers.
   Should a run wait for news that's on its way?

       routers A B C
       link A B 1 delay 40ms
       link B C 1
       timers hello 3ms dead 10ms
       spf hold 5s on A
       track A C
       at 20s cut B C
       at 20.005s repair B C

8. **A silent failure at a round time gives the best case.** Every router greets at 0s, 10s, 20s and
   so on, and a fault comes before that moment's greeting. On a triangle with costs A-B 1, B-C 1 and
   A-C 5, `silence A B` at `1m`, `5m` or `1h` gives `track A B` a total of `30.001s`. At `60.002s`
   it's `39.999s`. A crash does the same. Engineers will write round times, and may quote the answer
   as the outage to expect. Should README.md warn them?
9. **A loss has to be a whole percent, and nothing says so.** `link A B 1 loss 0.5%` gets `expected
   a loss from 0% to 99%, but found "0.5%"`, although that's in the range, and a likely figure for a
   real cable. Should fractions be allowed, or the message and README.md say "whole"?
10. **Packets that are on a cable when it's cut aren't counted.** NOTES.md says that no packet is
    followed through time, but README.md doesn't. On a triangle of cost 1 with `delay 300ms` on A-B,
    `at 1m cut A B` gives `track A B` a total of `0s`, though 300 ms of its traffic would be lost.
11. **Two more kinds of run are slower than README.md suggests.** Both are on a grid of 400, with
    no faults. With `loss 30%` on every cable, it never settles, and takes 873 s and 1.8 GB to
    reach the default end, against 4 s with `loss 20%`. README.md's run that never settles takes 8
    s, for 1,000 routers. With varied delays and no loss, `end 1d` takes 117 s, against 13 s with
    no `end`.

### What I tried
The review above checked the reports of small networks against a model, so I tried larger ones,
other timers, and the gaps that NOTES.md names.
- 19,000 storms on up to 30 routers, with timers that are only just roomy, cables slower than `dead`
  or `retransmit`, and restarts just as a description ages out. Once each had calmed down, every map
  was exactly right at four moments, and no loop or loss came later.
- 3,000 scenarios on up to 24 routers, with no jitter or loss, and every pair tracked. Multiplying
  the times by 1,000 multiplied each total by exactly that. These changed no total:
  scaling the costs up to the highest, writing the links backwards and the timeline latest first,
  and naming routers `on`, `show` or `one-way`. Shuffling the `link` lines changed a total in 14 of
  them, by 40 ms at most, and another seed did in 5, by 6 ms at most.
- 50,000 faults at five moments, written out of order. The last one written for each moment won.
- A scenario cut short at every byte, and with each byte left out. Each gave a report, or else a
  message and exit code 1. Also a link, a slow pipe, the same scenario twice, UTF-16, wide
  characters in names, 42 ways to write a time, and wrong or repeated options.
- On 400 routers: the highest costs, a short `retransmit`, joining two halves, crashing half, and
  running past max-age after a crash. Each took under 30 s, and running past max-age after a split
  took 59 s. Fat trees of 80 and 320, and restarting 100 routers in turn, took under 10 s.
