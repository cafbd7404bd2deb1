#!/bin/sh
# Runs 500 routers in a line, whose news takes far longer than three dead intervals to cross it.
# Their tables come right one after another, and the last does 498 hops after the fault. The run
# ends when r0's own description gets there, one hop later.
set -eu

awk 'BEGIN {
  print "timers hello 3ms dead 10ms"
  for (i = 0; i < 500; i++) print "routers r" i
  for (i = 1; i < 500; i++) print "link r" (i - 1) " r" i " 1"
  print "at 2s cost r1 r0 5"
}' > line

"$PROGRAM" line > report
grep -qx 'r499 at 2.499s' report
if grep '^At the end' report; then exit 1; fi

echo 'end 2.496s' >> line
"$PROGRAM" line > report
[ "$(tail -n 1 report)" = "At the end, these routers' tables didn't match the network: r498, r499" ]
