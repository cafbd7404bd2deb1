// The maps that `--maps` adds to a report.
import server/scenarios { run_command }
import ../main { expect_report, with_tool }

with scenarios

test "a map doesn't mark a link that both ends advertise" {
  with_tool(() => {
    expect run_command("--maps", input: "routers A B\nlink A B 4 7\nend 1m").stdout.contains("""
      A's map at 1m0s
        router  number  ages out in  links
        A            2    59m0.005s  B 4
        B            2    59m0.005s  A 7

      """)
  })
}

test "a map shows an abandoned description until it ages out" {
  with_tool(() => {
    input = "routers A B\nlink A B 4\nat 1m crash B\nat 10m show\nend 61m"
    report = run_command("--maps", input: input).stdout
    expect report.contains("""
      A's map at 10m0s
        router  number  ages out in  links
        A            3   51m30.001s  none
        B            2    50m0.005s  A 4 (one end only)

      B at 10m0s is down
      """)
    expect report.contains("""
      A's map at 1h1m0s
        router  number  ages out in  links
        A            4   30m30.001s  none

      """)
  })
}

test "a crashed router's description is marked as one end's, and then ages out" {
  input = """
    routers A B
    link A B 4 7
    timers hello 1s dead 4s refresh 10s max-age 20s
    at 1.5s crash B
    at 10s show
    end 21s
    """
  report = """
    A at 10s
      to  cost  next hops
      B      -  no route

    A's map at 10s
      router  number  ages out in  links
      A            3      15.001s  none
      B            2      10.005s  A 7 (one end only)

    B at 10s is down

    A at 21s
      to  cost  next hops
      B      -  no route

    A's map at 21s
      router  number  ages out in  links
      A            4      14.001s  none

    B at 21s is down

    Start-up was over at 6ms, when every map matched the network.
    After that, no packets looped or vanished for want of a right map.

    """
  expect_report(input, report, options: "--maps")
}
