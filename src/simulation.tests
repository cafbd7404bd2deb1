// Reads the printed report back, to check that it says what the watch found.
import random
import time
import ./link_map { RouterId }
import ./period { Period }
import ./runs { Run, ending_of, watched }
import ./scenario { Ends, SpfTimers }
import ./storms
import ./trouble { Cause }

// The routers that a text names, in order. A storm calls them r0, r1 and so on.
fn ids_in(text: Str) -> List<RouterId> {
  text.words()
    .filter_map(word => RouterId.of(try (try word.strip_prefix("r")).trim_suffix(",").to_int()))
}

fn cause_in(text: Str) -> Cause {
  ids = ids_in(text)
  if text.starts_with("packets loop among ") { return :circle(ids) }
  if text.ends_with(", which has no route") { return :no_route(ids[0]) }
  hop = Ends { from: ids[0], to: ids[1] }
  if text.ends_with(", which is down") { return :router_down(hop) }
  expect text.starts_with("packets vanish on the broken link from ")
  :broken_link(hop)
}

fn periods_in(paragraph: Str) -> List<Period> {
  lines = paragraph.lines()
  (span, some(explanation)) = lines[0].cut_text(": ") else panic("a heading has a colon")
  words = span.words().list()
  start = time.parse_duration(words[0]) else panic("a heading starts with a time")
  end = time.parse_duration(words[2])
  if end is some(until) {
    expect time.parse_duration(words[3].trim_prefix("(").trim_suffix(")")) == until - start
  } else {
    expect span.ends_with(" to the end")
  }

  lines[1..].flat_map(line => {
    (from, some(to)) = line.cut_text(" to ") else panic("a line names destinations")
    ids_in(to).map(destination => Period {
      start,
      end,
      destination,
      cause: cause_in(explanation),
      sources: Frozen.of(ids_in(from)),
    })
  })
}

test "the report lists each period once, in order of time, and nothing else" (seed: u32) {
  var scenario = storms.storm_past_the_edge(seed, 6)
  last_fault = scenario.timeline.last()?.time else 0s

  // Some troubles are still going on then.
  scenario.earliest_end = last_fault + scenario.timers.hello
  scenario.show_times = [last_fault / 2]

  var text = ""
  run(scenario, seed, false, piece => text.add(piece))
  printed = text.split_text("\n\n")
    .filter(part => part.contains(": packets "))
    .flat_map(part => periods_in(part))

  periods = watched(scenario, seed).into_periods()
  expect printed.size == periods.size and periods.all(period => printed.has(period))
  expect printed.map(period => period.start).is_sorted()
  expect printed.all(period => period.end is not some(end) or period.start < end)
}

fn report_of(scenario: Scenario, seed: Int) -> Text {
  var text = ""
  run(scenario, seed, true, piece => text.add(piece))
  text
}

test "a run that stops by itself reports the same as one whose end is written" (seed: u32) {
  var scenario = storms.storm_with_no_end(seed)
  if each(false, true) { scenario = storms.with_spf(scenario, seed) }

  end = ending_of(scenario, seed).time
  scenario.tracked = Set.of(storms.all_pairs(scenario))
  expect report_of(scenario, seed)
    == report_of(Scenario { ..scenario, earliest_end: end, latest_end: none }, seed)
}

test "the routers do the same whenever the run ends, and whenever start-up does" (seed: u32) {
  scenario = storms.storm_with_no_end(seed)
  var rng = random.new(seed)
  start_up_limit = rng.between(1, scenario.timers.hello.micros()) * 1us
  var simulated = Run.new(scenario, seed, start_up_limit), unwatched = Network.new(scenario, seed)
  end = simulated.finish().time
  for time in [end, end + scenario.timers.dead * 3] {
    simulated.run_until(time)
    while unwatched.step(time) is not none {}
    expect simulated.network.routers == unwatched.routers
  }
}

test "the routers do the same with spf timers as without" (seed: u32) {
  plain = storms.storm_past_the_edge(seed, 6)
  slow = storms.with_spf(plain, seed)
  var simulated = Run.new(slow, seed), unwatched = Network.new(plain, seed)
  while simulated.advance(slow.earliest_end) {
    while unwatched.step(simulated.watch.now) is not none {}
    expect simulated.network.routers == unwatched.routers and simulated.network.now == unwatched.now
  }
}

// The tables and maps that a report prints, without their notes on forwarding.
fn tables_in(report: Str) -> List<Text> {
  report.cut_text("Start-up").0
    .lines()
    .map(line => "{line.cut_text(" (forwarding to ").0.trim_suffix(" (not forwarding)")}")
}

test "spf changes no table or map that's printed, except by its notes" (seed: u32) {
  var plain = storms.storm_past_the_edge(seed, 6)
  plain.show_times = plain.timeline.map(event => event.time + plain.cables[0].delay)
  plain.show_times.dedup()
  expect tables_in(report_of(storms.with_spf(plain, seed), seed))
    == tables_in(report_of(plain, seed))
}

test "routers that calculate and install in no time give the same report as with no spf" (
  seed: u32,
) {
  plain = storms.storm_with_no_end(seed)
  spf = Map.of_pairs(List.filled_by(plain.names.size, id => (RouterId(id), SpfTimers {})))
  expect report_of(Scenario { ..plain, spf }, seed) == report_of(plain, seed)
}

fn totals_in(report: Str) -> List<Text> {
  report.lines().filter(line => line.starts_with("From ")).map(line => "{line}\n")
}

test "track only adds its lines, and each is the same whichever pairs are tracked" (seed: u32) {
  var plain = storms.with_spf(storms.storm_with_no_end(seed), seed), rng = random.new(seed)
  plain.show_times = [plain.earliest_end / 2]
  untracked = report_of(plain, seed)

  var pairs = storms.all_pairs(plain)
  rng.shuffle(edit pairs)
  all = totals_in(report_of(Scenario { ..plain, tracked: Set.of(pairs) }, seed))
  count = rng.between(1, pairs.size)
  report = report_of(Scenario { ..plain, tracked: Set.of(pairs[..count]) }, seed)
  if untracked.contains("Start-up never finished") {
    expect report == untracked
  } else {
    at = untracked.find_bytes("\nAt the end, ") else untracked.size
    expect report == "{untracked[..at]}\n{all[..count].join("")}{untracked[at..]}"
  }
}
