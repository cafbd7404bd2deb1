// The totals that `track` adds to a report.
import server/scenarios { CommandResult, run_command, write_file }
import ../main { expect_report, with_tool }

with scenarios

test "a tracked pair's total is for its own direction" {
  input = """
    routers A B C D
    link A B 1
    link B C 1
    link C D 1
    link D A 5
    spf install 300ms on A
    spf wait 50ms install 20ms
    track A D
    track D A
    track A B
    at 10s cut B C
    end 11s
    """
  report = """
    A at 11s
      to  cost  next hops
      B      1  B
      C      6  D
      D      5  D

    B at 11s
      to  cost  next hops
      A      1  A
      C      7  A
      D      6  A

    C at 11s
      to  cost  next hops
      A      6  D
      B      7  D
      D      1  D

    D at 11s
      to  cost  next hops
      A      5  A
      B      6  A
      C      1  C

    Start-up was over at 355ms, when every map matched the network.

    10s to 10.07s (70ms): packets vanish at C, which has no route
      from C, D to A, B

    10s to 10.07s (70ms): packets vanish at B, which has no route
      from A, B to C, D

    10.07s to 10.071s (1ms): packets loop among C, D
      from C, D to A, B

    10.07s to 10.351s (281ms): packets loop among A, B
      from A, B to C, D

    From A to D, loops and avoidable losses lasted 351ms in all.
    From D to A, loops and avoidable losses lasted 71ms in all.
    From A to B, loops and avoidable losses lasted 0s in all.

    """
  expect_report(input, report)
}

test "totals add up over the run, and a pair that's tracked twice keeps its first place" {
  input = """
    routers A B C
    track A C
    link A B 1
    link B C 1
    link A C 5
    track A B
    track A C
    spf wait 100ms
    at 1s cut B C
    at 2s repair B C
    at 3s cut B C
    end 4s
    """
  report = """
    A at 4s
      to  cost  next hops
      B      1  B
      C      5  C

    B at 4s
      to  cost  next hops
      A      1  A
      C      6  A

    C at 4s
      to  cost  next hops
      A      5  A
      B      6  A

    Start-up was over at 105ms, when every map matched the network.

    1s to 1.1s (100ms): packets vanish at C, which has no route
      from C to A, B

    1s to 1.1s (100ms): packets vanish at B, which has no route
      from A, B to C

    1.1s to 1.101s (1ms): packets loop among A, B
      from A, B to C

    3s to 3.1s (100ms): packets vanish at C, which has no route
      from C to A, B

    3s to 3.1s (100ms): packets vanish at B, which has no route
      from A, B to C

    3.1s to 3.101s (1ms): packets loop among A, B
      from A, B to C

    From A to C, loops and avoidable losses lasted 202ms in all.
    From A to B, loops and avoidable losses lasted 0s in all.

    """
  expect_report(input, report)
}

test "trouble that outlasts the run counts up to its end, and the closing line stays last" {
  input = """
    routers A B C
    link A B 1
    link B C 1
    link A C 5
    track A C
    track C A
    at 2s silence B C one-way
    end 4.5s
    """
  report = """
    A at 4.5s
      to  cost  next hops
      B      1  B
      C      2  B

    B at 4.5s
      to  cost  next hops
      A      1  A
      C      1  C

    C at 4.5s
      to  cost  next hops
      A      2  B
      B      1  B

    Start-up was over at 6ms, when every map matched the network.

    2s to the end: packets vanish on the broken link from B to C
      from A, B to C

    From A to C, loops and avoidable losses lasted 2.5s in all.
    From C to A, loops and avoidable losses lasted 0s in all.

    At the end, these routers' tables didn't match the network: A, B, C

    """
  expect_report(input, report)
}

test "a total leaves out the troubles of packets for other destinations" {
  input = """
    routers A B C
    link A B 1
    link B C 1
    link A C 5
    timers hello 1s dead 4s
    track C A
    at 1500ms crash B
    """
  report = """
    A at 13.5s
      to  cost  next hops
      B      -  no route
      C      5  C

    B at 13.5s is down

    C at 13.5s
      to  cost  next hops
      A      5  A
      B      -  no route

    Start-up was over at 6ms, when every map matched the network.

    1.5s to 5.001s (3.501s): packets vanish as C sends them to B, which is down
      from C to A

    1.5s to 5.001s (3.501s): packets vanish as A sends them to B, which is down
      from A to C

    5.001s to 5.002s (1ms): packets loop among A, C
      from A, C to B

    From C to A, loops and avoidable losses lasted 3.501s in all.

    """
  expect_report(input, report)
}

test "there are no totals if start-up never finished" {
  input = """
    routers A B
    link A B 1
    spf install 2s
    track A B
    end 1s
    """
  report = """
    A at 1s
      to  cost  next hops
      B      1  B (not forwarding)

    B at 1s
      to  cost  next hops
      A      1  A (not forwarding)

    Start-up never finished: routes were still being installed.

    At the end, these routers' tables didn't match the network: A, B

    """
  expect_report(input, report)
}

test "the totals follow the line that says there was no trouble" {
  input = """
    routers A B
    link A B 1
    track B A
    end 1s
    """
  report = """
    A at 1s
      to  cost  next hops
      B      1  B

    B at 1s
      to  cost  next hops
      A      1  A

    Start-up was over at 6ms, when every map matched the network.
    After that, no packets looped or vanished for want of a right map.

    From B to A, loops and avoidable losses lasted 0s in all.

    """
  expect_report(input, report)
}

test "a total leaves out the time with no working path" {
  scenario = """
    # The only cable is out for two seconds.
    routers A B
    link A B 1
    track A B
    at 1s cut A B  # no working path
    at 3s repair A B
    end 4s

    """
  report = """
    A at 4s
      to  cost  next hops
      B      1  B

    B at 4s
      to  cost  next hops
      A      1  A

    Start-up was over at 6ms, when every map matched the network.

    3s to 3.006s (6ms): packets vanish at B, which has no route
      from B to A

    3s to 3.006s (6ms): packets vanish at A, which has no route
      from A to B

    From A to B, loops and avoidable losses lasted 6ms in all.

    """
  with_tool(() => {
    write_file("net.txt", scenario)
    expect run_command("net.txt") == CommandResult { stdout: report }
  })
}

test "packets that are on a cable when it's cut aren't counted" {
  input = """
    routers A B C
    link A B 1 delay 300ms
    link B C 1
    link A C 1
    track A B
    at 3s cut A B
    end 4s
    """
  report = """
    A at 4s
      to  cost  next hops
      B      2  C
      C      1  C

    B at 4s
      to  cost  next hops
      A      2  C
      C      1  C

    C at 4s
      to  cost  next hops
      A      1  A
      B      1  B

    Start-up was over at 1.202s, when every map matched the network.
    After that, no packets looped or vanished for want of a right map.

    From A to B, loops and avoidable losses lasted 0s in all.

    """
  expect_report(input, report)
}
