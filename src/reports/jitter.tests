// A link comes back promptly although its packets are reordered.
//
// With jitter, just when the tables come back depends on the random draws. `spf wait 1h` keeps that
// time out of the reports, so that they can be checked in full: nothing is ever installed, so the
// losses last to the end. The tables still follow the maps, and show that the link is back by then.
import server/scenarios
import ../main { expect_report }

with scenarios

test "with jitter, the tables are back within 20ms of a restart" {
  input = """
    routers A B
    link A B 1 jitter 100us
    spf wait 1h
    at 1m restart A
    end 60.02s
    """
  report = """
    A at 1m0.02s
      to  cost  next hops
      B      1  B (not forwarding)

    B at 1m0.02s
      to  cost  next hops
      A      1  A (not forwarding)

    Start-up was still going on at the first fault, at 1m0s.

    1m0s to the end: packets vanish at B, which has no route
      from B to A

    1m0s to the end: packets vanish at A, which has no route
      from A to B

    At the end, these routers' tables didn't match the network: A, B

    """
  expect_report(input, report)
}

test "with jitter, the tables are back within 500ms of a repair" {
  input = """
    routers A B
    link A B 1 jitter 20ms
    spf wait 1h
    at 55s cut A B
    at 61s repair A B
    end 61.5s
    """
  report = """
    A at 1m1.5s
      to  cost  next hops
      B      1  B (not forwarding)

    B at 1m1.5s
      to  cost  next hops
      A      1  A (not forwarding)

    Start-up was still going on at the first fault, at 55s.

    1m1s to the end: packets vanish at B, which has no route
      from B to A

    1m1s to the end: packets vanish at A, which has no route
      from A to B

    At the end, these routers' tables didn't match the network: A, B

    """
  expect_report(input, report, options: "--seed 4")
}
