// These tests run the real main on a simulated machine, to try its command line and exit codes.
// Those in reports/ use the same helpers to try what it prints, with a file for each subject.
import server/scenarios { CommandResult, run_command, start_command }

const triangle = """
  routers A B C
  link A B 1
  link B C 1
  link A C 2 10
  at 5s show
  at 15s crash B

  """

const triangle_report = """
  A at 5s
    to  cost  next hops
    B      1  B
    C      2  B, C

  B at 5s
    to  cost  next hops
    A      1  A
    C      1  C

  C at 5s
    to  cost  next hops
    A      2  B
    B      1  B

  A at 2m15s
    to  cost  next hops
    B      -  no route
    C      2  C

  B at 2m15s is down

  C at 2m15s
    to  cost  next hops
    A     10  A
    B      -  no route

  Start-up was over at 6ms, when every map matched the network.

  15s to 50.001s (35.001s): packets vanish as C sends them to B, which is down
    from C to A

  15s to 50.001s (35.001s): packets vanish as A sends them to B, which is down
    from A to C

  50.001s to 50.002s (1ms): packets loop among A, C
    from A, C to B

  """

pub fn with_tool(scene: fn()) {
  scenarios.run(main, autostart: false, files: [("triangle", triangle)], scene)
}

// The whole report is as given, with exit code 0 and nothing on standard error.
pub fn expect_report(input: Str, report: Str, options: Str = "") {
  with_tool(() => {
    expect run_command(options, input: input) == CommandResult { stdout: report }
  })
}

// What the report says after the tables, for a ring of four whose last link is dear.
pub fn findings(timeline: Str) -> Text {
  ring = "routers A B C D\nlink A B 1\nlink B C 1\nlink C D 1\nlink D A 9 delay 5ms\n"
  "Start-up{run_command("", input: ring + timeline).stdout.cut_text("Start-up").1 else ""}"
}

fn failure(exit_code: u8, message: Str) -> CommandResult {
  CommandResult { exit_code, stderr: "linkstate: {message}\n" }
}

test "each table is printed when it's asked for, and at the end" with scenarios {
  with_tool(() => {
    expect run_command("triangle") == CommandResult { stdout: triangle_report }
    expect run_command("", input: triangle) == CommandResult { stdout: triangle_report }
  })
}

test "the seed decides which packets are lost, and the same seed repeats a run" with scenarios {
  with_tool(() => {
    input = "routers A B\nlink A B 1 loss 30% jitter 1s"
    first = run_command("--seed 1", input: input)
    expect run_command("", input: input) == first
    expect run_command("--seed 2", input: input).stdout != first.stdout
  })
}

test "a scenario that can't be run gets a message and no report" with scenarios {
  with_tool(() => {
    expect run_command("", input: "routers A\nlink A B 1")
      == failure(1, "line 2: no line above declares a router named B")
    expect run_command(
      "",
      input: "routers A B\nlink A B 1\nspf hold 200ms max-hold 1s\nspf hold 2s on B\n",
    ) == failure(1, "router B has a max-hold of 1s, which is below its hold of 2s")
    expect run_command("", input: "routers A B\nlink A B 1\ntrack A Zed\n")
      == failure(1, "line 3: no line above declares a router named Zed")
    expect run_command("", input: "routers A B\nlink A B 1\ntrack A A\n")
      == failure(1, "line 3: track needs two different routers")
    expect run_command("") == failure(1, "there are no routers")
    expect run_command("", input: [0xff]) == failure(1, "the scenario isn't UTF-8")
    expect run_command("x") == failure(2, `"x": no such file or folder`)
    expect run_command("missing.txt") == failure(2, `"missing.txt": no such file or folder`)
    expect run_command("--seed x").exit_code == 2
  })
}

test "a loss that isn't a whole percent is refused for that reason" with scenarios {
  with_tool(() => {
    reason = `expected a loss from 0% to 99%, as a whole percent, but found "0.5%"`
    expect run_command("", input: "routers A B\nlink A B 1 loss 0.5%\n")
      == failure(1, "line 2: {reason}")
    expect run_command("", input: "routers A B\nlink A B 1\nat 1s loss A B 0.5%\n")
      == failure(1, "line 3: {reason}")
  })
}

test "a cost that isn't a whole number is refused for that reason" with scenarios {
  with_tool(() => {
    reason = `expected a cost from 1 to 4294967295, as a whole number, but found "1.5"`
    expect run_command("", input: "routers A B\nlink A B 1.5\n") == failure(1, "line 2: {reason}")
  })
}

test "a reader that goes away ends the tool with 141" with scenarios {
  with_tool(() => {
    process = start_command("triangle")
    process.close_output()
    expect process.wait_for_exit(1m) == 141
  })
}
