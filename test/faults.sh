#!/bin/sh
# Runs several faults in several shapes of network, with a different delay on each cable. So the
# routers change course one at a time, and anything that's done or kept for the whole network at
# each change shows as a run that costs many times more than one with no fault.
set -eu

[ -x /usr/bin/time ] || { echo 'it needs GNU time' > "$SKIP_FILE"; exit 0; }

# Router 0 is the busiest in a hub and in a tree. A split cuts every cable between the two halves.
network() {
  awk -v shape="$1" -v fault="$2" '
    function link(a, b) {
      print "link", a, b, 1, "delay", 500 + ++count * 7919 % 19500 "us"
      if (fault == "split" && a < n / 2 && b >= n / 2) print "at 1m cut", a, b
    }
    BEGIN {
      k = 20; n = k * k
      for (i = 0; i < n; i++) print "routers", i
      for (i = 1; i < n; i++) {
        if (shape == "hub") link(0, i)
        if (shape == "tree") link(i <= n / 2 ? 0 : i - n / 2, i)
        if (shape == "grid" && i % k > 0) link(i - 1, i)
        if (shape == "grid" && i >= k) link(i - k, i)
      }
      if (fault == "restart" || fault == "crash") print "at 1m", fault, 0
    }'
}

# Prints a run's kilobytes and its processor time, which depends little on the machine's other work.
measure() {
  network "$1" "$2" > scenario
  /usr/bin/time -o spent -f '%M %U' "$PROGRAM" scenario > report
  cat spent
}

status=0

# Fails if a fault takes more than three times the memory, or $2 times the time.
compare() {
  shape=$1 limit=$2
  shift 2
  quiet=$(measure "$shape" none)
  for fault in "$@"; do
    spent=$(measure "$shape" "$fault")
    echo "$shape, $fault: $spent, against $quiet"
    echo "$quiet $spent" | awk "{ exit !(\$3 <= 3 * \$1 && \$4 <= $limit * \$2) }" || status=1
  done
}

# A hub's or a tree's start-up is so quick that a fault costs several of them.
compare hub 12 restart crash split
compare tree 12 restart crash split
compare grid 3 split
exit $status
