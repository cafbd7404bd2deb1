// Runs a scenario, and writes the report as it goes.
import ./ending
import ./network { Network }
import ./report
import ./scenario { Scenario }
import ./watch { Watch }

pub fn run<E>(scenario: Scenario, seed: Int, with_maps: Bool, write: fn(Str) fails E) {
  var network = Network.new(scenario, seed)
  var watch = Watch.new(network, scenario.start_up_limit())
  for time in scenario.show_times.filter(time => time < scenario.end) + [scenario.end] {
    // Only the watch may step the network, or it would miss what changed.
    invariant watch.is_up_to_date(network)

    while watch.advance(edit network, time) {}

    for id, router in network.routers {
      watch.prepare_table(network, id)
      write(report.table(scenario.names, id, watch.table_of(network, id), time))
      if with_maps and router is some(running) { write(report.map(scenario.names, running, time)) }
    }
  }

  stale = ending.stale_routers(edit watch, network)
  write_periods(scenario.names, watch, write)
  if not stale.is_empty() { write(report.stale_tables(scenario.names, stale)) }
}

fn write_periods<E>(names: [Text], take watch: Watch, write: fn(Str) fails E) {
  write(report.start_up(watch.start_up))
  if watch.start_up is :unfinished { return }

  incidents = report.incidents(watch.into_periods())
  if incidents.is_empty() {
    write("After that, no packets looped or vanished for want of a right map.\n")
  }

  for periods in incidents { write(report.incident(names, periods)) }
}
