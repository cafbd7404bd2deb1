#!/bin/sh
# Restarts the hub of 1,000 branches, and splits a grid of 1,024 routers in two. Each is measured
# against one cut in the same network. This takes minutes, so the gate doesn't run it:
#
#     stet build -o linkstate && PROGRAM=$PWD/linkstate slow/large.sh
set -eu
cd "$(mktemp -d)"
trap 'rm -r "$PWD"' EXIT

hub() {
  awk 'BEGIN {
    print "routers H"
    for (i = 0; i < 1000; i++) {
      print "routers", i
      print "link H", i, 1, "delay", 500 + (i + 1) * 7919 % 19500 "us"
    }
  }'
  echo "at 1m $1"
}

grid() {
  awk -v k=32 -v cuts="$1" '
    function link(a, b) { print "link", a, b, 1, "delay", 500 + ++n * 7919 % 19500 "us" }
    BEGIN {
      for (i = 0; i < k * k; i++) print "routers", i
      for (i = 0; i < k * k; i++) {
        if (i % k < k - 1) link(i, i + 1)
        if (i < k * k - k) link(i, i + k)
      }
      for (r = 0; r < cuts; r++) print "at 1m cut", r * k + k / 2 - 1, r * k + k / 2
    }'
}

# Runs the scenario on standard input. Leaves its seconds and kilobytes in $1, and its report's
# checksum in $1.sum.
measure() {
  /usr/bin/time -o "$1" -f '%e %M' "$PROGRAM" > report
  cksum < report > "$1.sum"
  awk '{ printf "%s: %.0f s, %.0f MB\n", FILENAME, $1, $2 / 1024 }' "$1"
}

hub 'cut H 0' | measure hub-cut
hub 'restart H' | measure hub-restart
grid 1 | measure grid-cut
grid 32 | measure grid-split

[ "$(cat hub-restart.sum)" = '4219898634 71956750' ]
[ "$(cat grid-split.sum)" = '2122695244 55519240' ]
awk '{ exit !($1 <= 60) }' hub-restart
paste grid-cut grid-split | awk '{ exit !($3 <= 3 * $1 && $4 <= 3 * $2) }'
