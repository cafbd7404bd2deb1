// The routers that a report's closing line names.
import server/scenarios
import ../main { expect_report }

with scenarios

test "a written end is obeyed, and the stale tables are named" {
  input = """
    routers A B C D
    link A B 1 delay 40ms
    link B C 1 delay 40ms
    link C D 1 delay 40ms
    timers hello 3ms dead 10ms
    at 1s cost A B 5
    end 1.03s
    """
  report = """
    A at 1.03s
      to  cost  next hops
      B      5  B
      C      6  B
      D      7  B

    B at 1.03s
      to  cost  next hops
      A      5  A
      C      1  C
      D      2  C

    C at 1.03s
      to  cost  next hops
      A      2  B
      B      1  B
      D      1  D

    D at 1.03s
      to  cost  next hops
      A      3  C
      B      2  C
      C      1  C

    Start-up was over at 320ms, when every map matched the network.
    After that, no packets looped or vanished for want of a right map.

    At the end, these routers' tables didn't match the network: C, D

    """
  expect_report(input, report)
}

test "stale routers are named in the order declared, without those that are down" {
  input = """
    routers C B A
    link A B 1
    link B C 1
    at 1m crash A
    end 70s
    """
  report = """
    C at 1m10s
      to  cost  next hops
      B      1  B
      A      2  B

    B at 1m10s
      to  cost  next hops
      C      1  C
      A      1  A

    A at 1m10s is down

    Start-up was over at 7ms, when every map matched the network.
    After that, no packets looped or vanished for want of a right map.

    At the end, these routers' tables didn't match the network: C, B

    """
  expect_report(input, report)
}
