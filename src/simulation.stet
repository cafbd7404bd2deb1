// Runs a scenario, and writes the report as it goes.
import ./network { Network }
import ./report
import ./scenario { Scenario }

pub fn run<E>(scenario: Scenario, seed: Int, write: fn(Str) fails E) {
  var network = Network.new(scenario, seed)
  for time in scenario.show_times.filter(time => time < scenario.end) + [scenario.end] {
    while network.step(time) is not none {}

    for id, router in network.routers { write(report.table(scenario.names, id, router, time)) }
  }
}
