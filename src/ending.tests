import random
import ./parser
import ./scenario { Scenario }
import ./storms { Truth }

fn stale_at_end(scenario: Scenario, seed: Int) -> List<RouterId> {
  var network = Network.new(scenario, seed)
  var watch = Watch.new(network, scenario.start_up_limit())
  while watch.advance(edit network, scenario.end) {}
  stale_routers(edit watch, network)
}

// A's routes to C, by B and by D, cost the same. The cable from A to C is too dear to use.
fn stale_in_square(timeline: Str) -> List<RouterId> {
  square = "routers A B C D\nlink A B 1\nlink B C 1\nlink C D 1\nlink D A 1\nlink A C 9"
  stale_at_end(parser.parse("{square}\n{timeline}\nend 1m"), 1)
}

test stale_in_square {
  ""                             => []
  "at 1m cost B C 2 1"           => [0]  // only a next hop is wrong
  "at 1m silence A C"            => []   // only the maps are wrong
  "at 1m silence B C one-way"    => [0, 1, 2, 3]
  "at 1m crash B\nat 1m crash C\nat 1m crash D" => [0]
  "at 1m crash A\nat 1m crash B\nat 1m crash C\nat 1m crash D" => []
  "at 1m cut A B\nat 1m cut B C" => [0, 2, 3]
}

// Works out both tables afresh for each router, and the true one by another algorithm.
fn stale_by_model(network: Network, truth: Truth) -> List<RouterId> {
  network.routers.filter_map(router => {
    running = try router
    if running.table() == storms.true_table(truth, running.id) { none } else { some(running.id) }
  })
}

test "wherever a storm is stopped, the stale routers are those that a model finds" (seed: u32) {
  var scenario = storms.storm_past_the_edge(seed, 6), rng = random.new(seed)
  scenario.end = rng.between(0, storms.settled_at(scenario).micros() >> rng.below(6)) * 1us

  var network = Network.new(scenario, seed)
  while network.step(scenario.end) is not none {}
  expect stale_at_end(scenario, seed)
    == stale_by_model(network, storms.truth_at(scenario, scenario.end))
}
