#!/bin/sh
# Runs 500 routers in a line, each with up to 250 calculations under way during start-up. Then the
# first is cut off, and each of the others forwards to it for 250ms after it has heard.
set -eu

awk 'BEGIN {
  print "timers hello 3ms dead 10ms\nspf install 250ms"
  for (i = 0; i < 500; i++) print "routers r" i
  for (i = 1; i < 500; i++) print "link r" (i - 1) " r" i " 1"
  print "at 2s cut r0 r1"
}' > line

"$PROGRAM" line > report
grep -qx 'r499 at 2.748s' report
if grep -e forwarding -e '^At the end' report; then exit 1; fi

echo 'end 2.6s' >> line
"$PROGRAM" line > report
awk 'BEGIN { for (i = 352; i < 500; i++) print "r0 - no route (forwarding to r" (i - 1) ")" }' > notes
awk '/forwarding/ { $1 = $1; print }' report | cmp - notes
[ "$(tail -n 1 report | cut -d : -f 2)" = " $(seq -s ', ' -f 'r%g' 352 499)" ]
