#!/bin/sh
# Runs 400 routers in a grid of lossy links through a cut, a crash and their repair. In a whole grid
# the right table follows from the coordinates, so this checks all 159,600 routes.
set -eu

awk 'BEGIN {
  print "timers hello 1s dead 10s retransmit 1s"
  for (x = 0; x < 20; x++) for (y = 0; y < 20; y++) print "routers " x "/" y
  for (x = 0; x < 20; x++) for (y = 0; y < 20; y++) {
    if (x < 19) print "link " x "/" y " " (x + 1) "/" y " 1 loss 2%"
    if (y < 19) print "link " x "/" y " " x "/" (y + 1) " 1 loss 2%"
  }
  print "at 20s cut 5/5 5/6\nat 25s crash 10/10\nat 50s repair 5/5 5/6\nat 55s restart 10/10"
}' > grid

"$PROGRAM" grid > report

awk '
  function sign(n) { return (n > 0) - (n < 0) }
  /^Start-up/ { exit }
  $2 == "at" { split($1, from, "/"); next }
  $1 ~ /\// {
    split($1, to, "/")
    dx = sign(to[1] - from[1]); dy = sign(to[2] - from[2])
    across = (from[1] + dx) "/" from[2]; along = from[1] "/" (from[2] + dy)
    hops = dx == 0 ? along : dy == 0 ? across : dx < 0 ? across ", " along : along ", " across
    expected = $1 " " ((to[1] - from[1]) * dx + (to[2] - from[2]) * dy) " " hops
    $1 = $1
    if ($0 != expected) { print "from " from[1] "/" from[2] ": " $0 ", not " expected; exit }
    right++
  }
  END { if (right != 159600) { print right " routes were right"; exit 1 } }
' report

grep -q 'sends them to 10/10, which is down' report
if grep ' to the end: ' report; then exit 1; fi
if grep '^At the end' report; then exit 1; fi
