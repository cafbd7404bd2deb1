// The loops and losses that a report lists.
import server/scenarios
import ../main { expect_report, findings, with_tool }

with scenarios

test "loops and losses are listed in order of time, with whose packets they took" {
  with_tool(() => {
    expect findings("at 1m cut B C") == """
      Start-up was over at 23ms, when every map matched the network.

      1m0s to 1m0.001s (1ms): packets loop among C, D
        from C, D to A, B

      1m0s to 1m0.001s (1ms): packets loop among A, B
        from A, B to C, D

      """
    expect findings("at 1m silence B C one-way\nend 61s") == """
      Start-up was over at 23ms, when every map matched the network.

      1m0s to the end: packets vanish on the broken link from B to C
        from A, B to C, D

      At the end, these routers' tables didn't match the network: A, B, C, D

      """
    expect findings("at 1m restart D") == """
      Start-up was over at 23ms, when every map matched the network.

      1m0s to 1m0.007s (7ms): packets vanish at D, which has no route
        from D to A, B, C

      1m0.001s to 1m0.002s (1ms): packets loop among B, C
        from A, B, C to D

      1m0.002s to 1m0.003s (1ms): packets loop among A, B
        from A, B, C to D

      1m0.004s to 1m0.006s (2ms): packets vanish at C, which has no route
        from C to D

      1m0.005s to 1m0.007s (2ms): packets vanish at B, which has no route
        from B to D

      1m0.005s to 1m0.008s (3ms): packets vanish at A, which has no route
        from A to D

      """
  })
}

test "a hub's branches come back one by one after it restarts" {
  input = """
    routers H A B C
    link H A 1 delay 2ms
    link H B 1 delay 5ms
    link H C 1 delay 11ms
    track A C
    at 1s restart H
    end 2s
    """
  report = """
    H at 2s
      to  cost  next hops
      A      1  A
      B      1  B
      C      1  C

    A at 2s
      to  cost  next hops
      H      1  H
      B      2  H
      C      2  H

    B at 2s
      to  cost  next hops
      H      1  H
      A      2  H
      C      2  H

    C at 2s
      to  cost  next hops
      H      1  H
      A      2  H
      B      2  H

    Start-up was over at 71ms, when every map matched the network.

    1s to 1.016s (16ms): packets vanish at H, which has no route
      from H, B, C to A

    1s to 1.03s (30ms): packets vanish at H, which has no route
      from H, A, C to B

    1s to 1.066s (66ms): packets vanish at H, which has no route
      from H, A, B to C

    1.002s to 1.014s (12ms): packets vanish at A, which has no route
      from A to H

    1.002s to 1.032s (30ms): packets vanish at A, which has no route
      from A to B

    1.002s to 1.068s (66ms): packets vanish at A, which has no route
      from A to C

    1.005s to 1.035s (30ms): packets vanish at B, which has no route
      from B to H, A

    1.005s to 1.071s (66ms): packets vanish at B, which has no route
      from B to C

    1.011s to 1.077s (66ms): packets vanish at C, which has no route
      from C to H, A, B

    From A to C, loops and avoidable losses lasted 68ms in all.

    """
  expect_report(input, report)
}

test "each half of a split network loops until it has heard of both cuts" {
  input = """
    routers A B C D
    link A B 1 delay 2ms
    link C D 1 delay 7ms
    link A C 1 delay 3ms
    link B D 1 delay 5ms
    track A D
    at 1s cut A B
    at 1s cut C D
    end 2s
    """
  report = """
    A at 2s
      to  cost  next hops
      B      -  no route
      C      1  C
      D      -  no route

    B at 2s
      to  cost  next hops
      A      -  no route
      C      -  no route
      D      1  D

    C at 2s
      to  cost  next hops
      A      1  A
      B      -  no route
      D      -  no route

    D at 2s
      to  cost  next hops
      A      -  no route
      B      1  B
      C      -  no route

    Start-up was over at 42ms, when every map matched the network.

    1s to 1.003s (3ms): packets loop among A, C
      from A, C to B, D

    1s to 1.005s (5ms): packets loop among B, D
      from B, D to A, C

    From A to D, loops and avoidable losses lasted 3ms in all.

    """
  expect_report(input, report)
}

test "a silent failure just after a greeting lasts for nearly the whole dead interval" {
  input = """
    routers A B C
    link A B 1
    link B C 1
    link A C 5
    timers hello 1s dead 4s
    track A B
    at 1.002s silence A B
    end 6s
    """
  report = """
    A at 6s
      to  cost  next hops
      B      6  C
      C      5  C

    B at 6s
      to  cost  next hops
      A      6  C
      C      1  C

    C at 6s
      to  cost  next hops
      A      5  A
      B      1  B

    Start-up was over at 6ms, when every map matched the network.

    1.002s to 5.001s (3.999s): packets vanish on the broken link from B to A
      from B, C to A

    1.002s to 5.001s (3.999s): packets vanish on the broken link from A to B
      from A to B, C

    5.001s to 5.002s (1ms): packets loop among B, C
      from B, C to A

    From A to B, loops and avoidable losses lasted 3.999s in all.

    """
  expect_report(input, report)
}

test "losses that end together keep their order, while another goes on" {
  input = """
    routers A B C D E
    link A B 1
    link A C 1
    link A D 1
    link B E 1
    link C E 1
    link D E 1
    link A E 9
    track A E
    at 1s silence B E one-way
    at 1s silence C E one-way
    at 1s silence D E one-way
    at 2s repair C E
    at 2s repair D E
    end 3s
    """
  report = """
    A at 3s
      to  cost  next hops
      B      1  B
      C      1  C
      D      1  D
      E      2  B, C, D

    B at 3s
      to  cost  next hops
      A      1  A
      C      2  A, E
      D      2  A, E
      E      1  E

    C at 3s
      to  cost  next hops
      A      1  A
      B      2  A, E
      D      2  A, E
      E      1  E

    D at 3s
      to  cost  next hops
      A      1  A
      B      2  A, E
      C      2  A, E
      E      1  E

    E at 3s
      to  cost  next hops
      A      2  B, C, D
      B      1  B
      C      1  C
      D      1  D

    Start-up was over at 7ms, when every map matched the network.

    1s to 2s (1s): packets vanish on the broken link from C to E
      from C to B, D
      from A, C to E

    1s to 2s (1s): packets vanish on the broken link from D to E
      from D to B, C
      from A, D to E

    1s to the end: packets vanish on the broken link from B to E
      from B to C, D
      from A, B to E

    From A to E, loops and avoidable losses lasted 2s in all.

    At the end, these routers' tables didn't match the network: A, B, C, D, E

    """
  expect_report(input, report)
}
