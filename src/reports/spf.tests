// Routers that take time to calculate and install their routes.
import server/scenarios { run_command }
import ../main { expect_report, with_tool }

with scenarios

test "a loop lasts until its slowest router has installed" {
  input = """
    routers A B C D
    link A B 1
    link B C 1
    link C D 1
    link D A 5
    spf install 300ms on A
    spf wait 50ms install 20ms
    at 10s cut B C
    end 11s
    """
  report = """
    A at 11s
      to  cost  next hops
      B      1  B
      C      6  D
      D      5  D

    B at 11s
      to  cost  next hops
      A      1  A
      C      7  A
      D      6  A

    C at 11s
      to  cost  next hops
      A      6  D
      B      7  D
      D      1  D

    D at 11s
      to  cost  next hops
      A      5  A
      B      6  A
      C      1  C

    Start-up was over at 355ms, when every map matched the network.

    10s to 10.07s (70ms): packets vanish at C, which has no route
      from C, D to A, B

    10s to 10.07s (70ms): packets vanish at B, which has no route
      from A, B to C, D

    10.07s to 10.071s (1ms): packets loop among C, D
      from C, D to A, B

    10.07s to 10.351s (281ms): packets loop among A, B
      from A, B to C, D

    """
  expect_report(input, report)
}

test "an equally cheap next hop carries on at once, and a repaired one waits" {
  input = """
    routers A B C
    link A B 1
    link B C 1
    link A C 2
    spf wait 50ms install 100ms
    at 10s cut A C
    at 10.5s repair A C
    end 10.6s
    """
  report = """
    A at 10.6s
      to  cost  next hops
      B      1  B
      C      2  B, C (forwarding to B)

    B at 10.6s
      to  cost  next hops
      A      1  A
      C      1  C

    C at 10.6s
      to  cost  next hops
      A      2  A, B (forwarding to B)
      B      1  B

    Start-up was over at 155ms, when every map matched the network.
    After that, no packets looped or vanished for want of a right map.

    At the end, these routers' tables didn't match the network: A, C

    """
  expect_report(input, report)
}

test "a flapping cost is held back for longer each time, until it has been quiet" {
  input = """
    routers A B C
    link A B 1
    link B C 1
    link A C 3
    spf wait 10ms hold 200ms max-hold 500ms on A
    at 10s cost B C 9 1
    at 10.1s cost B C 1 1
    at 10.3s cost B C 9 1
    at 10.7s cost B C 1 1
    at 11.2s cost B C 9 1
    at 12.7s cost B C 1 1
    at 12.8s cost B C 9 1
    end 14s
    """
  report = """
    A at 14s
      to  cost  next hops
      B      1  B
      C      3  C

    B at 14s
      to  cost  next hops
      A      1  A
      C      4  A

    C at 14s
      to  cost  next hops
      A      2  B
      B      1  B

    Start-up was over at 15ms, when every map matched the network.

    10s to 10.011s (11ms): packets loop among A, B
      from A, B to C

    10.3s to 10.611s (311ms): packets loop among A, B
      from A, B to C

    11.2s to 11.611s (411ms): packets loop among A, B
      from A, B to C

    12.8s to 12.911s (111ms): packets loop among A, B
      from A, B to C

    """
  expect_report(input, report)
}

test "a restarted router has no routes until it installs some" {
  input = """
    routers A B C
    link A B 1
    link B C 1 delay 2ms
    link A C 5 delay 4ms
    spf wait 50ms install 400ms on B
    at 10.5s restart B
    end 13s
    """
  report = """
    A at 13s
      to  cost  next hops
      B      1  B
      C      2  B

    B at 13s
      to  cost  next hops
      A      1  A
      C      1  C

    C at 13s
      to  cost  next hops
      A      2  B
      B      1  B

    Start-up was over at 455ms, when every map matched the network.

    10.5s to 10.956s (456ms): packets vanish at B, which has no route
      from B, C to A
      from A, B to C

    10.502s to 10.505s (3ms): packets loop among A, C
      from A, C to B

    10.505s to 10.507s (2ms): packets vanish at A, which has no route
      from A to B

    10.505s to 10.51s (5ms): packets vanish at C, which has no route
      from C to B

    """
  expect_report(input, report)
}

test "a router forwards by a route that its table has lost" {
  input = """
    routers A B C
    link A B 1
    link B C 1
    spf wait 1s install 2s
    at 10s cut B C
    end 12s
    """
  report = """
    A at 12s
      to  cost  next hops
      B      1  B
      C      -  no route (forwarding to B)

    B at 12s
      to  cost  next hops
      A      1  A
      C      -  no route

    C at 12s
      to  cost  next hops
      A      -  no route
      B      -  no route

    Start-up was over at 3.005s, when every map matched the network.
    After that, no packets looped or vanished for want of a right map.

    At the end, these routers' tables didn't match the network: A

    """
  expect_report(input, report)
}

test "a note lists next hops as declared, and an install comes before a show" {
  with_tool(() => {
    square = "routers A D C B\nlink A B 1\nlink B C 1\nlink C D 1\nlink D A 1\nlink A C 5"
    timeline = "at 10s cost A C 1\nat 12.999999s show\nat 13s show"
    report = run_command("", input: "{square}\nspf wait 1s install 2s on A\n{timeline}").stdout
    expect report.contains("""
      A at 12.999999s
        to  cost  next hops
        D      1  D
        C      1  C (forwarding to D, B)
        B      1  B

      """)
    expect report.count("forwarding") == 1
  })
}
