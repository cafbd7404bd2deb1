// How a report says that start-up ended, or that it didn't.
import server/scenarios
import ../main { expect_report, findings, with_tool }

with scenarios

test "a quiet run and an unfinished start-up each say so" {
  with_tool(() => {
    expect findings("")
      .ends_with("\nAfter that, no packets looped or vanished for want of a right map.\n")
    expect findings("end 1ms") == """
      Start-up never finished: at no time did every map match the network.

      At the end, these routers' tables didn't match the network: A, B, C, D

      """
    expect findings("at 1ms cut A B")
      .starts_with("Start-up was still going on at the first fault, at 1ms.\n")
  })
}

test "start-up ends at its limit, although nothing else happens then" {
  input = """
    routers A B C
    link A B 1
    link B C 1 delay 30s
    timers hello 7s retransmit 11s
    at 4m cost A B 2
    """
  report = """
    A at 6m0s
      to  cost  next hops
      B      2  B
      C      3  B

    B at 6m0s
      to  cost  next hops
      A      2  A
      C      1  C

    C at 6m0s
      to  cost  next hops
      A      3  B
      B      1  B

    Start-up was still going on at 2m0s, so loops and losses are listed from then.

    2m0s to 3m0s (1m0s): packets vanish at C, which has no route
      from C to A, B

    2m0s to 3m0s (1m0s): packets vanish at B, which has no route
      from B to C

    2m0s to 3m0.001s (1m0.001s): packets vanish at A, which has no route
      from A to C

    """
  expect_report(input, report)
}

test "a first fault just at the limit is what ends start-up" {
  input = """
    routers A B C
    link A B 1
    link B C 1 delay 30s
    at 2m cost A B 2
    """
  report = """
    A at 4m0s
      to  cost  next hops
      B      2  B
      C      3  B

    B at 4m0s
      to  cost  next hops
      A      2  A
      C      1  C

    C at 4m0s
      to  cost  next hops
      A      3  B
      B      1  B

    Start-up was still going on at the first fault, at 2m0s.

    2m0s to 3m0s (1m0s): packets vanish at C, which has no route
      from C to A, B

    2m0s to 3m0s (1m0s): packets vanish at B, which has no route
      from B to C

    2m0s to 3m0.001s (1m0.001s): packets vanish at A, which has no route
      from A to C

    """
  expect_report(input, report)
}

test "a run that ends before the limit never finished start-up, and names its stale tables" {
  input = """
    routers A B C
    link A B 1
    link B C 1 delay 30s
    end 119s
    """
  report = """
    A at 1m59s
      to  cost  next hops
      B      1  B
      C      -  no route

    B at 1m59s
      to  cost  next hops
      A      1  A
      C      -  no route

    C at 1m59s
      to  cost  next hops
      A      -  no route
      B      -  no route

    Start-up never finished: at no time did every map match the network.

    At the end, these routers' tables didn't match the network: A, B, C

    """
  expect_report(input, report)
}

test "start-up never finishes while routes are still being installed" {
  input = """
    routers A B
    link A B 1
    spf wait 5s
    end 3s
    """
  report = """
    A at 3s
      to  cost  next hops
      B      1  B (not forwarding)

    B at 3s
      to  cost  next hops
      A      1  A (not forwarding)

    Start-up never finished: routes were still being installed.

    At the end, these routers' tables didn't match the network: A, B

    """
  expect_report(input, report)
}

test "a fault during start-up puts the rest of it in the periods and totals" {
  input = """
    routers A B C
    link A B 1
    link B C 1
    link A C 1
    spf wait 2s
    track A B
    at 0s cut B C
    at 1s cost A B 1
    end 3s
    """
  report = """
    A at 3s
      to  cost  next hops
      B      1  B
      C      1  C

    B at 3s
      to  cost  next hops
      A      1  A
      C      2  A

    C at 3s
      to  cost  next hops
      A      1  A
      B      2  A

    Start-up was still going on at the first fault, at 1s.

    1s to 2.005s (1.005s): packets vanish at B, which has no route
      from B to A, C

    1s to 2.005s (1.005s): packets vanish at C, which has no route
      from C to A, B

    1s to 2.005s (1.005s): packets vanish at A, which has no route
      from A to B, C

    From A to B, loops and avoidable losses lasted 1.005s in all.

    """
  expect_report(input, report)
}
