import random
import ./parser
import ./replay { Replay }
import ./runs { ending_of }
import ./storms
import ./truth { Truth }

// A's routes to C, by B and by D, cost the same. The cable from A to C is too dear to use.
fn stale_in_square(timeline: Str) -> List<RouterId> {
  square = "routers A B C D\nlink A B 1\nlink B C 1\nlink C D 1\nlink D A 1\nlink A C 9"
  ending_of(parser.parse("{square}\n{timeline}\nend 1m")).stale
}

test stale_in_square {
  ""                             => []
  "at 1m cost B C 2 1"           => [0]  // only a next hop is wrong
  "at 1m silence A C"            => []   // only the maps are wrong
  "at 1m silence B C one-way"    => [0, 1, 2, 3]
  "at 1m crash B\nat 1m crash C\nat 1m crash D" => [0]
  "at 1m crash A\nat 1m crash B\nat 1m crash C\nat 1m crash D" => []
  "at 1m cut A B\nat 1m cut B C" => [0, 2, 3]
}

test "a busy router is stale only if its table or its next hops are wrong" {
  expect stale_in_square("spf wait 20s\nat 50s cost A B 2 1") == [0, 3]
  expect stale_in_square("spf wait 20s\nat 50s cut A C") == []
  expect stale_in_square("spf wait 20s\nat 30s crash B\nat 30s cut A B\nat 30s cut B C") == []

  // A's installed routes have the right next hops, at an old cost. Then its table has one too.
  lines = "spf wait 20s on A\nat 1s cut A B\nat 1s cut B C\nat 50s cost D C 2"
  expect stale_in_square(lines) == []
  expect stale_in_square("{lines}\nat 1m cost D C 3 2") == [0]
}

// C hears of B's new cost one delay after 30s, and of A's 1ms later. The run may stop from 30.03s
// to 31s.
fn ending_with_delay(delay: Str) -> Ending {
  line = "routers A B C\nlink A B 1\nlink B C 1 delay {delay}\ntimers hello 3ms dead 10ms"
  ending_of(parser.parse("{line}\nat 30s cost B A 5"))
}

test ending_with_delay {
  "1ms"       => Ending { time: 30030ms, stale: [] }
  "29ms"      => Ending { time: 30030ms, stale: [] }
  "29.001ms"  => Ending { time: 30030001us, stale: [] }
  "30ms"      => Ending { time: 30031ms, stale: [] }
  "30.001ms"  => Ending { time: 30031001us, stale: [] }
  "1s"        => Ending { time: 31s, stale: [] }
  "1.000001s" => Ending { time: 31s, stale: [2] }
}

// The new cost changes no route. The run may stop from 30.03s to 31s.
fn ending_with_spf(lines: Str) -> Ending {
  triangle = "routers A B C\nlink A B 1\nlink B C 1\nlink A C 5\ntimers hello 3ms dead 10ms"
  ending_of(parser.parse("{triangle}\nat 30s cost A C 6\n{lines}"))
}

test ending_with_spf {
  "spf wait 30ms on A"                   => Ending { time: 30030ms, stale: [] }
  "spf wait 30ms on B"                   => Ending { time: 30031ms, stale: [] }
  "spf wait 200ms install 300ms on A"    => Ending { time: 30500ms, stale: [] }
  "spf install 2s on A"                  => Ending { time: 31s, stale: [] }
  "spf install 1m on A"                  => Ending { time: 31s, stale: [0] }
  "spf install 1m on A\nat 30s crash A"  => Ending { time: 30030ms, stale: [] }
  "spf wait 100y hold 100y install 100y" => Ending { time: 31s, stale: [0, 1, 2] }
}

// The new cost changes no route. News of it takes 500ms to reach D, on a cable that no route uses
// unless it's the only one. The run may stop from 30.03s, or 30.04s if there's a second fault.
fn end_with_slow_cable(lines: Str) -> Duration {
  triangle = "routers A B C D\nlink A B 1\nlink B C 1\nlink A C 5\ntimers hello 3ms dead 10ms"
  ending_of(parser.parse("{triangle}\nlink A D 9 delay 500ms\nat 30s cost A C 6\n{lines}")).time
}

test end_with_slow_cable {
  ""                                     => 30501ms
  "link B D 1 delay 100ms"               => 30101ms  // It comes sooner another way.
  "at 30.01s cut A D"                    => 30040ms  // It's lost.
  "at 30.01s cut A D\nat 30.01s crash D" => 30040ms
  "link B D 1 delay 100ms\nat 30.01s cost A C 5" => 30111ms  // It's undone, but not yet at D.
}

test "a run doesn't wait for a link that no route would use" {
  text = "routers A B C\nlink A B 1\nlink B C 1\nlink A C 3 delay 1h"
  expect ending_of(parser.parse(text)) == Ending { time: 2m, stale: [] }
}

test "the longest dead interval still gives an exact end" {
  timers = "timers hello 99y dead 100y retransmit 100y refresh 50y max-age 51y"
  scenario = parser.parse("routers A B\nlink A B 1 delay 100y\n{timers}\nat 100y show")
  expect ending_of(scenario) == Ending { time: 10_100 * 365 * 24h, stale: [0, 1] }
}

// Works out both tables afresh for each router, and the true one by another algorithm.
fn stale_by_model(model: Replay, truth: Truth) -> List<RouterId> {
  model.network.routers.filter_map(router => {
    running = try router
    table = running.table()
    forwarding = model.forwarding(running.id)
    has_note = (table.keys() + forwarding.keys()).any(
      to => to != running.id and table.get(to)?.next_hops != forwarding.get(to)?.next_hops
    )
    if has_note or table != truth.table(running.id) { some(running.id) } else { none }
  })
}

test "wherever a storm is stopped, the stale routers are those that a model finds" (seed: u32) {
  var scenario = storms.storm_past_the_edge(seed, 6), rng = random.new(seed)
  scenario.earliest_end = rng.between(0, storms.settled_at(scenario).micros() >> rng.below(6)) * 1us
  if each(false, true) { scenario = storms.with_spf(scenario, seed) }

  var model = Replay.new(scenario, seed)
  while model.now < scenario.earliest_end { model.advance(scenario.earliest_end) }
  expect ending_of(scenario, seed).stale
    == stale_by_model(model, Truth.at(scenario, scenario.earliest_end))
}

// Judges every table at every moment from the earliest end.
fn ending_by_model(scenario: Scenario, seed: Int) -> Ending {
  latest = scenario.latest_end else scenario.earliest_end
  truth = Truth.at(scenario, scenario.earliest_end)
  var model = Replay.new(scenario, seed)
  while model.now < scenario.earliest_end { model.advance(scenario.earliest_end) }
  loop {
    stale = stale_by_model(model, truth)
    is_settled = stale.is_empty() and not model.is_any_busy() and model.network.find_news() is none
    if is_settled or model.now == latest { return Ending { time: model.now, stale } }
    model.advance(latest)
  }
}

test "a run stops at the first moment when a model finds that every table matches" (seed: u32) {
  scenario = storms.storm_with_no_end(seed)
  expect ending_of(scenario, seed) == ending_by_model(scenario, seed)
}

test "it stops where the model does when routers take time, too" (seed: u32) {
  scenario = storms.with_spf(storms.storm_with_no_end(seed), seed)
  expect ending_of(scenario, seed) == ending_by_model(scenario, seed)
}
