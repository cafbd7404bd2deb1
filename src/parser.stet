// Reads a scenario from text. README.md describes the format.
import time { format_duration }
import ./link_map { Cost, RouterId }
import ./protocol { Interval }
import ./scenario { Cable, Costs, Ends, Event, Fault, Pair, Percent, Scenario, SpfTimers }

// A century. Sums of such times stay far inside a Duration's range.
const longest_time = 100 * 365 * 24h

// `line_number` is none if the mistake isn't on any one line.
pub data Mistake { line_number: Int?, message: Text }

// The words of one line that haven't been read yet.
type Line { number: Int, words: Deque<Str> }

// The times that `spf` lines have given.
type SpfSettings {
  wait: Duration? = none,
  hold: Duration? = none,
  max_hold: Duration? = none,
  install: Duration? = none,
}

type Parser {
  scenario: Scenario = Scenario {},
  ids: Map<Text, RouterId> = Map(),
  linked: Set<Ends> = Set(),  // both directions of each cable
  last_time: Duration = 0s,   // on the timeline
  end: Duration? = none,
  spf_for_all: SpfSettings = SpfSettings {},
  spf_by_router: Map<RouterId, SpfSettings> = Map(),
}

pub fn parse(text: Str) -> Scenario {
  var parser = Parser {}
  for index, content in text.trim_prefix("\u{feff}").lines() {
    var line = Line { number: index + 1, words: Deque() }
    for word in content.cut('#').0.words() { line.words.push_back(word) }
    if line.words.is_empty() { continue }

    parser.read_statement(edit line)
    if line.words.first() is some(extra) { fail line.unexpected("the end of the line", extra) }
  }

  parser.finish()
}

fn Parser.read_statement(edit self, edit line: Line) {
  expected = "routers, link, timers, spf, track, at or end"
  match line.word(expected) {
    "routers" => @read_routers(edit line)
    "link" => @read_link(edit line)
    "timers" => @read_timers(edit line)
    "spf" => @read_spf(edit line)
    "track" => @read_track(edit line)
    "at" => @read_event(edit line)
    "end" => {
      if @end is not none { fail line.mistake("the end is already set") }
      @end = line.time()
    }
    other => fail line.unexpected(expected, other)
  }
}

fn Parser.read_routers(edit self, edit line: Line) {
  loop {
    name = line.word("a router's name")
    if name.chars.any(c => c == ',' or c.is_space() or c.is_unsafe_to_print()) {
      fail line.mistake("a router's name can't have a comma, a space or a control character")
    }

    if @ids.has(name) { fail line.mistake("there's already a router named {name}") }
    @ids[name] = @scenario.names.size
    @scenario.names.push(name)
    if line.words.is_empty() { return }
  }
}

fn Parser.read_link(edit self, edit line: Line) {
  ends = @read_ends(edit line)
  if ends.from == ends.to { fail line.mistake("a link needs two different routers") }
  if @linked.has(ends) {
    fail line.mistake("there's already a link between {@both_names(ends)}")
  }

  var cable = Cable { ends, costs: line.costs() }
  while line.words.pop_front() is some(option) {
    match option {
      "delay" => cable.delay = line.interval()
      "jitter" => cable.jitter = line.time()
      "loss" => cable.loss = line.percent()
      other => fail line.unexpected("delay, jitter or loss", other)
    }
  }

  @linked.extend([ends, ends.reversed()])
  @scenario.cables.push(cable)
}

fn Parser.read_timers(edit self, edit line: Line) {
  expected = "hello, dead, retransmit, refresh or max-age"
  edit timers = @scenario.timers
  loop {
    match line.word(expected) {
      "hello" => timers.hello = line.interval()
      "dead" => timers.dead = line.interval()
      "retransmit" => timers.retransmit = line.interval()
      "refresh" => timers.refresh = line.interval()
      "max-age" => timers.max_age = line.interval()
      other => fail line.unexpected(expected, other)
    }

    if line.words.is_empty() { return }
  }
}

fn Parser.read_spf(edit self, edit line: Line) {
  expected = "wait, hold, max-hold or install"
  var given = SpfSettings {}
  loop {
    match line.word(expected) {
      "wait" => given.wait = line.time()
      "hold" => given.hold = line.time()
      "max-hold" => given.max_hold = line.time()
      "install" => given.install = line.time()
      other => fail line.unexpected(expected, other)
    }

    if line.accept("on") { break }
    if line.words.is_empty() {
      @spf_for_all = given.over(@spf_for_all)
      return
    }
  }

  loop {
    id = @read_router(edit line)
    @spf_by_router[id] = given.over(@spf_by_router.get(id) else SpfSettings {})
    if line.words.is_empty() { return }
  }
}

// These times, and the outranked ones wherever these give none.
fn SpfSettings.over(self, outranked: SpfSettings) -> SpfSettings {
  SpfSettings {
    wait: @wait else outranked.wait,
    hold: @hold else outranked.hold,
    max_hold: @max_hold else outranked.max_hold,
    install: @install else outranked.install,
  }
}

fn SpfSettings.timers_for(self, name: Str) -> SpfTimers {
  hold = @hold else 0s
  max_hold = @max_hold else hold
  if max_hold < hold {
    message = "router {name} has a max-hold of {format_duration(max_hold)}, "
      + "which is below its hold of {format_duration(hold)}"
    fail Mistake { line_number: none, message }
  }

  SpfTimers { wait: @wait else 0s, hold, max_hold, install: @install else 0s }
}

fn Parser.read_track(edit self, edit line: Line) {
  pair = Pair { source: @read_router(edit line), destination: @read_router(edit line) }
  if pair.source == pair.destination { fail line.mistake("track needs two different routers") }
  @scenario.tracked.add(pair)
}

fn Parser.read_event(edit self, edit line: Line) {
  time = line.time()
  @last_time = max(@last_time, time)
  if line.accept("show") {
    @scenario.show_times.push(time)
  } else {
    fault = @read_fault(edit line)
    @scenario.timeline.push(Event { time, fault })
  }
}

fn Parser.read_fault(self, edit line: Line) -> Fault {
  expected = "cut, silence, repair, cost, loss, crash, restart or show"
  match line.word(expected) {
    "cut" => :cut(@read_cable(edit line))
    "silence" => {
      ends = @read_cable(edit line)
      if line.accept("one-way") { :silence_one_way(ends) } else { :silence(ends) }
    }
    "repair" => :repair(@read_cable(edit line))
    "cost" => :cost(@read_cable(edit line), line.costs())
    "loss" => :loss(@read_cable(edit line), line.percent())
    "crash" => :crash(@read_router(edit line))
    "restart" => :restart(@read_router(edit line))
    other => fail line.unexpected(expected, other)
  }
}

fn Parser.read_router(self, edit line: Line) -> RouterId {
  name = line.word("a router's name")
  @ids.get(name) else fail line.mistake("no line above declares a router named {name}")
}

fn Parser.read_ends(self, edit line: Line) -> Ends {
  Ends { from: @read_router(edit line), to: @read_router(edit line) }
}

fn Parser.read_cable(self, edit line: Line) -> Ends {
  ends = @read_ends(edit line)
  if not @linked.has(ends) { fail line.mistake("no line above links {@both_names(ends)}") }
  ends
}

fn Parser.both_names(self, ends: Ends) -> Text {
  "{@scenario.names[ends.from]} and {@scenario.names[ends.to]}"
}

fn Parser.finish(take self) -> Scenario {
  var scenario = take @scenario
  timers = scenario.timers
  require_that(not scenario.names.is_empty(), "there are no routers")
  require_that(timers.dead > timers.hello, "the dead timer has to be longer than hello")
  require_that(timers.max_age > timers.refresh, "the max-age timer has to be longer than refresh")

  for id, name in scenario.names {
    spf = (@spf_by_router.get(id) else SpfSettings {}).over(@spf_for_all).timers_for(name)
    if spf != SpfTimers {} { scenario.spf[id] = spf }
  }

  // That's long enough to notice a silent failure, and then usually to settle.
  scenario.earliest_end = @end else (@last_time + timers.dead * 3)
  if @end is none { scenario.latest_end = @last_time + timers.dead * 100 }
  require_that(@last_time <= scenario.earliest_end, "the timeline goes on after the end")

  scenario.timeline.sort_by(event => event.time)
  scenario.show_times.sort()
  scenario.show_times.dedup()
  scenario
}

fn require_that(holds: Bool, message: Str) {
  if not holds { fail Mistake { line_number: none, message } }
}

fn Line.mistake(self, message: Str) -> Mistake { Mistake { line_number: @number, message } }

fn Line.unexpected(self, expected: Str, found: Str) -> Mistake {
  @mistake("expected {expected}, but found \"{found}\"")
}

fn Line.word(edit self, expected: Str) -> Text {
  @words.pop_front() else fail @mistake("expected {expected}, but the line ends")
}

// Skips the next word if it's this one.
fn Line.accept(edit self, word: Str) -> Bool {
  @words.first() == word and @words.pop_front() is not none
}

fn Line.value<T: Owned>(edit self, expected: Str, from_word: fn(Str) -> T?) -> T {
  word = @word(expected)
  from_word(word) else fail @unexpected(expected, word)
}

fn Line.cost(edit self) -> Cost {
  @value(
    "a cost from 1 to 4294967295, as a whole number",
    word => Cost.of(try word.parse_digits(10)),
  )
}

// One cost for both directions, or one for each.
fn Line.costs(edit self) -> Costs {
  forward = @cost()
  has_second = @words.first() is some(word) and not word[0].is_letter()
  Costs { forward, back: if has_second { @cost() } else { forward } }
}

fn Line.percent(edit self) -> Percent {
  @value(
    "a loss from 0% to 99%, as a whole percent",
    word => Percent.of(try (try word.strip_suffix("%")).parse_digits(10)),
  )
}

fn Line.time(edit self) -> Duration {
  value = @value("a time such as 250ms or 1m30s", word => time.parse_duration(word))
  if not 0s <= value <= longest_time { fail @mistake("a time has to be from 0s to 100 years") }
  value
}

fn Line.interval(edit self) -> Interval {
  Interval.of(@time()) else fail @mistake("a delay or a timer has to be at least 1us")
}
