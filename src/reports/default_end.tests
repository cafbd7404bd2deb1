// When a run with no `end` stops.
import server/scenarios
import ../main { expect_report }

with scenarios

test "with no end, a run goes on until the tables match and the news has arrived" {
  input = """
    routers A B C D
    link A B 1 delay 40ms
    link B C 1 delay 40ms
    link C D 1 delay 40ms
    timers hello 3ms dead 10ms
    at 1s cost A B 5
    """
  report = """
    A at 1.12s
      to  cost  next hops
      B      5  B
      C      6  B
      D      7  B

    B at 1.12s
      to  cost  next hops
      A      5  A
      C      1  C
      D      2  C

    C at 1.12s
      to  cost  next hops
      A      6  B
      B      1  B
      D      1  D

    D at 1.12s
      to  cost  next hops
      A      7  C
      B      2  C
      C      1  C

    Start-up was over at 320ms, when every map matched the network.
    After that, no packets looped or vanished for want of a right map.

    """
  expect_report(input, report)
}

test "with no end, a run goes on while a router is busy" {
  input = """
    routers A B C
    link A B 1
    link B C 1
    link A C 3
    timers hello 10ms dead 40ms
    spf install 500ms
    at 2s cost B C 9
    at 2.1s cost B C 1
    """
  report = """
    A at 2.601s
      to  cost  next hops
      B      1  B
      C      2  B

    B at 2.601s
      to  cost  next hops
      A      1  A
      C      1  C

    C at 2.601s
      to  cost  next hops
      A      2  B
      B      1  B

    Start-up was over at 506ms, when every map matched the network.

    2.5s to 2.501s (1ms): packets loop among A, B
      from A, B to C

    """
  expect_report(input, report)
}

test "with no end, a run waits for news that's on a cable" {
  input = """
    routers A B C
    link A B 1 delay 40ms
    link B C 1
    timers hello 3ms dead 10ms
    spf hold 200ms on A
    track A C
    at 20s cut B C
    at 20.005s repair B C
    """
  report = """
    A at 20.24s
      to  cost  next hops
      B      1  B
      C      2  B

    B at 20.24s
      to  cost  next hops
      A      1  A
      C      1  C

    C at 20.24s
      to  cost  next hops
      A      2  B
      B      1  B

    Start-up was over at 400ms, when every map matched the network.

    20.005s to 20.011s (6ms): packets vanish at C, which has no route
      from C to A, B

    20.005s to 20.011s (6ms): packets vanish at B, which has no route
      from A, B to C

    20.04s to 20.24s (200ms): packets vanish at A, which has no route
      from A to C

    From A to C, loops and avoidable losses lasted 206ms in all.

    """
  expect_report(input, report)
}

test "the outage that the news brings can outlast the run" {
  input = """
    routers A B C
    link A B 1 delay 40ms
    link B C 1
    timers hello 3ms dead 10ms
    spf hold 5s on A
    track A C
    at 20s cut B C
    at 20.005s repair B C
    """
  report = """
    A at 21.005s
      to  cost  next hops
      B      1  B
      C      2  B (not forwarding)

    B at 21.005s
      to  cost  next hops
      A      1  A
      C      1  C

    C at 21.005s
      to  cost  next hops
      A      2  B
      B      1  B

    Start-up was over at 5.2s, when every map matched the network.

    20.005s to 20.011s (6ms): packets vanish at C, which has no route
      from C to A, B

    20.005s to 20.011s (6ms): packets vanish at B, which has no route
      from A, B to C

    20.04s to the end: packets vanish at A, which has no route
      from A to C

    From A to C, loops and avoidable losses lasted 971ms in all.

    At the end, these routers' tables didn't match the network: A

    """
  expect_report(input, report)
}

test "a run doesn't wait for a refresh that changes nothing" {
  input = """
    routers A B
    link A B 1 delay 40ms
    timers hello 3ms dead 10ms refresh 1s
    at 1200ms show
    """
  report = """
    A at 1.2s
      to  cost  next hops
      B      1  B

    B at 1.2s
      to  cost  next hops
      A      1  A

    A at 1.23s
      to  cost  next hops
      B      1  B

    B at 1.23s
      to  cost  next hops
      A      1  A

    Start-up was over at 240ms, when every map matched the network.
    After that, no packets looped or vanished for want of a right map.

    """
  expect_report(input, report)
}

test "a run stops 100 dead intervals after the last fault, settled or not" {
  input = """
    routers A B C
    link A B 1
    link B C 1 delay 2s
    timers hello 3ms dead 10ms
    at 30s cost A B 5
    """
  report = """
    A at 31s
      to  cost  next hops
      B      5  B
      C      6  B

    B at 31s
      to  cost  next hops
      A      5  A
      C      1  C

    C at 31s
      to  cost  next hops
      A      2  B
      B      1  B

    Start-up was over at 12.001s, when every map matched the network.
    After that, no packets looped or vanished for want of a right map.

    At the end, these routers' tables didn't match the network: C

    """
  expect_report(input, report)
}

test "a run with no timeline stops after 100 dead intervals, and start-up after a minute" {
  input = """
    routers A B C
    link A B 1
    link B C 1 delay 10m
    timers hello 1s dead 4s
    """
  report = """
    A at 6m40s
      to  cost  next hops
      B      1  B
      C      -  no route

    B at 6m40s
      to  cost  next hops
      A      1  A
      C      -  no route

    C at 6m40s
      to  cost  next hops
      A      -  no route
      B      -  no route

    Start-up was still going on at 1m0s, so loops and losses are listed from then.

    1m0s to the end: packets vanish at C, which has no route
      from C to A, B

    1m0s to the end: packets vanish at A, which has no route
      from A to C

    1m0s to the end: packets vanish at B, which has no route
      from B to C

    At the end, these routers' tables didn't match the network: A, B, C

    """
  expect_report(input, report)
}
