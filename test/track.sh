#!/bin/sh
# Tracks all 159,600 pairs in a ring of 400 routers. Two cables lose what goes one way round, first
# one for 2s and then the other for 3s, so each pair's total follows from its positions.
set -eu

awk 'BEGIN {
  for (i = 0; i < 400; i++) print "routers " i
  for (i = 0; i < 400; i++) print "link " i " " (i + 1) % 400 " 1"
  print "at 11s silence 0 1 one-way\nat 13s repair 0 1\nat 14s silence 100 101 one-way\nend 17s"
  for (from = 0; from < 400; from++) for (to = 0; to < 400; to++) {
    if (from != to) print "track " from " " to
  }
}' > ring

awk '
  function ahead(id) { return (id - $2 + 400) % 400 }
  function crosses(id) { return ahead(id) < ahead($3) && ahead($3) <= 200 }
  $1 == "track" {
    total = 2 * crosses(0) + 3 * crosses(100)
    print "From " $2 " to " $3 ", loops and avoidable losses lasted " total "s in all."
  }
' ring > totals

"$PROGRAM" ring > report
grep '^From ' report | cmp - totals
