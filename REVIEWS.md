# Reviews

## 2027-01-07, at 82ba692 (after `track`)
I found no wrong answer, lost output or panic. There's one bug, and it's about speed.

### Bug: splitting a large network takes over 9 minutes and 3.2 GB
This is a grid of 1,024 routers, with delays from 0.5 to 20 ms. Long after start-up, the 32 cables
between its halves are cut:

    awk -v k=32 -v cuts=32 '
      function link(a, b) { print "link", a, b, 1, "delay", 500 + ++n * 7919 % 19500 "us" }
      BEGIN {
        for (i = 0; i < k * k; i++) print "routers", i
        for (i = 0; i < k * k; i++) {
          if (i % k < k - 1) link(i, i + 1)
          if (i < k * k - k) link(i, i + k)
        }
        for (r = 0; r < cuts; r++) print "at 1m cut", r * k + k / 2 - 1, r * k + k / 2
      }' > split.txt
    ./linkstate split.txt > report.txt

It should take not much longer than the same grid with one cut, since the split only adds 64
descriptions to the thousands of start-up. README.md gives 10 to 85 s and 400 MB for this size with
three faults. A split isn't among its slower cases, which the owner accepted, and the worst of those
is 4.5 minutes and 620 MB. What it did, with two runs going at once:

| Input | Time | Memory |
|-|-|-|
| As above | 559 s | 3,220 MB |
| With `cuts=1` | 69 s | 353 MB |
| With all 32 cuts, and no `delay` options | 30 s | 1,081 MB |
| With `k=20` and `cuts=20`, which is 400 routers | 27 s | 229 MB |

### For the owner to decide
None of these breaks a written rule, but each could mislead or hold up a user. Unless it says
otherwise, each scenario starts with `routers A B`, `link A B 1` and `track A B`.

1. **A total leaves out the time with no working path.** The ticket's engineers want to know how
   long traffic was down. With `at 1m cut A B` and `at 1h repair A B`, it's down for 59 minutes, and
   the total is `6ms`. With `at 1m silence A B one-way` and `end 1h`, it's `0s`, and the report says
   that no packets vanished for want of a right map. This follows the ticket, but nothing in the
   report mentions the missing path. Should it give that time too?
2. **The least jitter can add 5 s to a total, with no packet lost on the cable.** With
   `at 1m restart A`, the total is `7ms`. Add `jitter 1us` to the link, and `--seed 3` gives
   `5.003002s`. About a quarter of seeds do that, and half with `jitter 100us`, including the default
   seed. With `jitter 20ms`, `at 55s cut A B` and `at 61s repair A B`, `--seed 4` gives `10.025642s`.
   Those are the `retransmit` and `hello` timers. README.md only says that jitter can reorder
   packets. Should the routers cope with that, or should it warn that one seed isn't enough?
3. **A lossy cable can look perfect.** With `at 1m loss A B 99%` and `end 90s`, the total is `0s`,
   since a cable's `loss` isn't reported. With `loss 30%` on the link, the run stops by itself at 2m
   with `0s`, while `end 24h` gives `38m0.236s`. Nothing says that the first run hadn't settled for
   good.
4. **An early fault puts the rest of start-up in the total.** On a triangle with `spf wait 5s`, the
   total is `0s`. Adding `at 1s cost A B 1`, which changes nothing, makes it `4.005s`. The report
   does say that start-up was still going on.
5. **The closing line can name routers whose tables are right.** On a triangle with costs A-B 1, B-C
   1 and A-C 5, try `spf wait 10s`, `at 1m cost B C 9` and `end 65s`. It says that the tables of A,
   B and C didn't match the network, when only their forwarding is behind. That's rule 8.
6. **A full mesh is slow at a small size.** With varied delays and one restart, 50 routers take
   107 s and 770 MB. README.md names this kind of case, but only for 136 routers.

### What I tried
- 6,000 random scenarios on up to 7 routers, with every kind of fault, lossy cables, tight timers,
  `spf` and `track`. An independent model read the printed maps at every moment, and worked out the
  tables, forwarding notes, start-up, periods, totals, end and closing line. All agreed. Removing the
  `track` lines, or adding `show` lines, changed nothing else.
- 30,000 storms with jitter, loss and repeated restarts, some around a refresh or max-age. Every map
  was right 150 s after the last fault and at four times in the next hour, by when the abandoned
  descriptions had gone.
- Odd times, costs, seeds and names, 100-year timers, a byte-order mark, CRLF, bad UTF-8, malformed
  `track` lines, a folder or missing file, a full disk, closed streams, and its own report as input.
- Stars, meshes, 1,000 flaps of one cable, a month-long timeline, 50 ms greetings, and restarting
  every router at once. Apart from the cases above, each took under 20 s.
- In a scratch copy, `stet prove` passed with three slips planted: waking a router at the later of
  its calculation and its install, putting off a waiting install by a second, and never waking a
  router for a dead interval or a retransmission. The program has none of these faults, but
  README.md read as if the proofs ruled them out.
