// Runs a scenario, and writes the report as it goes.
import ./ending
import ./network { Network }
import ./report
import ./scenario { Scenario }
import ./watch { Watch }

pub fn run<E>(scenario: Scenario, seed: Int, with_maps: Bool, write: fn(Str) fails E) {
  var network = Network.new(scenario, seed)
  var watch = Watch.new(network, scenario.start_up_limit(), scenario.spf, scenario.tracked)
  for time in scenario.show_times.filter(time => time < scenario.earliest_end) {
    // Only the watch may step the network, or it would miss what changed.
    invariant watch.is_up_to_date(network)

    while watch.advance(edit network, time) {}
    write_tables(scenario.names, edit watch, network, time, with_maps, write)
  }

  end = ending.finish(scenario, edit watch, edit network)
  write_tables(scenario.names, edit watch, network, end.time, with_maps, write)
  write_troubles(scenario, watch, end.time, write)
  if not end.stale.is_empty() { write(report.stale_tables(scenario.names, end.stale)) }
}

fn write_tables<E>(
  names: [Text],
  edit watch: Watch,
  network: Network,
  time: Duration,
  with_maps: Bool,
  write: fn(Str) fails E,
) {
  proved require watch.is_up_to_date(network)

  claim watch.is_up_to_date(network)

  for id, router in network.routers {
    watch.prepare_table(network, id)
    forwarding = watch.table_of(network, id)
    if watch.is_busy(id) and router is some(busy) {
      write(report.table(names, id, busy.table(), forwarding, time))
    } else {
      write(report.table(names, id, forwarding, none, time))
    }

    if with_maps and router is some(running) { write(report.map(names, running, time)) }
  }
}

fn write_troubles<E>(scenario: Scenario, take watch: Watch, end: Duration, write: fn(Str) fails E) {
  write(report.end_of_start_up(watch.start_up))
  if not watch.start_up.is_over() { return }

  totals = scenario.tracked.map(pair => (pair, watch.ledger.total_outage(pair, end)))
  incidents = report.incidents(watch.into_periods())
  if incidents.is_empty() {
    write("After that, no packets looped or vanished for want of a right map.\n")
  }

  for periods in incidents { write(report.incident(scenario.names, periods)) }

  if not totals.is_empty() { write("\n") }
  for (pair, total) in totals { write(report.outage(scenario.names, pair, total)) }
}
