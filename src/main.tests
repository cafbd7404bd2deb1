// These tests run the real main on a simulated machine.
import server/scenarios { CommandResult, run_command, start_command }

const triangle = """
  routers A B C
  link A B 1
  link B C 1
  link A C 2 10
  at 5s show
  at 15s crash B

  """

const triangle_report = """
  A at 5s
    to  cost  next hops
    B      1  B
    C      2  B, C

  B at 5s
    to  cost  next hops
    A      1  A
    C      1  C

  C at 5s
    to  cost  next hops
    A      2  B
    B      1  B

  A at 2m15s
    to  cost  next hops
    B      -  no route
    C      2  C

  B at 2m15s is down

  C at 2m15s
    to  cost  next hops
    A     10  A
    B      -  no route


  """

fn with_tool(scene: fn()) {
  scenarios.run(main, autostart: false, files: [("triangle", triangle)], scene)
}

fn failure(exit_code: u8, message: Str) -> CommandResult {
  CommandResult { exit_code, stderr: "linkstate: {message}\n" }
}

test "each table is printed when it's asked for, and at the end" with scenarios {
  with_tool(() => {
    expect run_command("triangle") == CommandResult { stdout: triangle_report }
    expect run_command("", input: triangle) == CommandResult { stdout: triangle_report }
  })
}

test "a scenario that can't be run gets a message and no report" with scenarios {
  with_tool(() => {
    expect run_command("", input: "routers A\nlink A B 1")
      == failure(1, "line 2: no line above declares a router named B")
    expect run_command("") == failure(1, "there are no routers")
    expect run_command("", input: [0xff]) == failure(1, "the scenario isn't UTF-8")
    expect run_command("x") == failure(2, `"x": no such file or folder`)
    expect run_command("--seed x").exit_code == 2
  })
}

test "a reader that goes away ends the tool with 141" with scenarios {
  with_tool(() => {
    process = start_command("triangle")
    process.close_output()
    expect process.wait_for_exit(1m) == 141
  })
}
