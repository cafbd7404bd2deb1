// Runs a scenario under a watch, as the program does, but prints no report.
import ./ending { Ending }
import ./network { Network }
import ./parser
import ./scenario { Scenario }
import ./watch { Watch }

pub data Run { scenario: Scenario, network: Network, watch: Watch }

// Start-up has the scenario's own limit, unless another is given.
pub fn Run.new(scenario: Scenario, seed: Int, start_up_limit: Duration? = none) -> Run {
  network = Network.new(scenario, seed)
  limit = start_up_limit else scenario.start_up_limit()
  Run { scenario, watch: Watch.new(network, limit, scenario.spf, scenario.tracked), network }
}

// Goes on to the next moment, and returns false if there's none by `limit`.
pub fn Run.advance(edit self, limit: Duration) -> Bool { @watch.advance(edit @network, limit) }

pub fn Run.run_until(edit self, time: Duration) {
  while @advance(time) {}
}

pub fn Run.finish(edit self) -> Ending { ending.finish(@scenario, edit @watch, edit @network) }

// The watch at the scenario's earliest end.
pub fn watched(scenario: Scenario, seed: Int = 1, start_up_limit: Duration? = none) -> Watch {
  var run = Run.new(scenario, seed, start_up_limit)
  run.run_until(scenario.earliest_end)
  run.watch
}

pub fn ending_of(scenario: Scenario, seed: Int = 1) -> Ending {
  var run = Run.new(scenario, seed)
  run.finish()
}

// A goes to C through B, until it hears that B's link is gone.
pub fn triangle_with(timeline: Str) -> Watch {
  watched(
    parser.parse(
      "routers A B C\nlink A B 1 delay 5ms\nlink B C 1\nlink A C 9 delay 8ms\n{timeline}"
    )
  )
}
