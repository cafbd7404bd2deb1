import random
import ./protocol { Timers }

const every_statement = """
  routers A B  # a comment
  routers core-1

  link A B 10
  link core-1 B 1 2 loss 5% delay 3ms jitter 250us
  timers hello 1s dead 4s retransmit 500ms refresh 1m max-age 2m
  spf install 20ms max-hold 5s wait 50ms hold 200ms on B
  track core-1 A
  at 1m30s restart A
  at 20s show
  at 5s silence B A one-way
  at 5s cut A B
  at 6s silence A B
  at 7s repair B A
  at 8s cost B core-1 3 4
  at 9s loss A B 99%
  at 10s crash A
  at 20s show
  at 0s show
  end 2m
  """

test "every statement is read, and the timeline is put in order" {
  a_b = Ends { from: 0, to: 1 }
  expect parse(every_statement) == Scenario {
    names: ["A", "B", "core-1"],
    cables: [
      Cable { ends: a_b, costs: Costs { forward: 10, back: 10 } },
      Cable {
        ends: Ends { from: 2, to: 1 },
        costs: Costs { forward: 1, back: 2 },
        delay: 3ms,
        jitter: 250us,
        loss: 5,
      },
    ],
    timers: Timers { hello: 1s, dead: 4s, retransmit: 500ms, refresh: 1m, max_age: 2m },
    spf: Map.of_pairs([(1, SpfTimers { wait: 50ms, hold: 200ms, max_hold: 5s, install: 20ms })]),
    timeline: [
      Event { time: 5s, fault: :silence_one_way(a_b.reversed()) },
      Event { time: 5s, fault: :cut(a_b) },
      Event { time: 6s, fault: :silence(a_b) },
      Event { time: 7s, fault: :repair(a_b.reversed()) },
      Event { time: 8s, fault: :cost(Ends { from: 1, to: 2 }, Costs { forward: 3, back: 4 }) },
      Event { time: 9s, fault: :loss(a_b, 99) },
      Event { time: 10s, fault: :crash(0) },
      Event { time: 90s, fault: :restart(0) },
    ],
    show_times: [0s, 20s],
    tracked: Set.of([Pair { source: 2, destination: 0 }]),
    earliest_end: 2m,
  }
}

expect parse("routers A\nat 5s crash A").earliest_end == 125s
expect parse("routers A\nat 5s crash A\nat 7s show").latest_end == 4007s
expect parse("routers A").latest_end == 4000s
expect parse("\u{feff}routers\tZürich B\r\n").names == ["Zürich", "B"]

// A's wait, hold, max-hold and install, in seconds.
fn spf_of_a(lines: Str) -> (Int, Int, Int, Int)? {
  spf = try parse("routers A on wait\n{lines}").spf.get(0)
  (spf.wait.seconds(), spf.hold.seconds(), spf.max_hold.seconds(), spf.install.seconds())
}

test spf_of_a {
  ""                                         => none
  "spf wait 0s hold 0s max-hold 0s install 0s" => none
  "spf wait 1s on on wait"                   => none
  "spf wait 1s on wait A A"                  => (1, 0, 0, 0)
  "spf wait 1s wait 2s"                      => (2, 0, 0, 0)
  "spf wait 1s install 3s\nspf wait 2s"      => (2, 0, 0, 3)
  "spf wait 1s on A\nspf wait 2s install 3s" => (1, 0, 0, 3)
  "spf wait 1s install 3s on A\nspf wait 2s on A" => (2, 0, 0, 3)
  "spf wait 0s on A\nspf wait 2s"            => none
  "spf hold 1s\nspf hold 2s on A"            => (0, 2, 2, 0)
  "spf hold 2s max-hold 1s\nspf max-hold 3s" => (0, 2, 3, 0)
}

expect parse("spf wait 1s\nrouters A").spf[0] == SpfTimers { wait: 1s }

test "a pair that's tracked twice keeps its first place, and its reverse is another pair" {
  tracked = parse("routers A B C\ntrack C A\ntrack A B\ntrack A C\ntrack C A").tracked
  expect tracked.map(pair => (pair.source, pair.destination)) == [(2, 0), (0, 1), (0, 2)]
}

// What's wrong with this line, if it follows two good ones.
fn complaint(line: Str) -> Text {
  _ = parse("routers A B C\nlink A B 1\n{line}") catch mistake {
    return if mistake.line_number is some(number) {
      "{number}: {mistake.message}"
    } else {
      mistake.message
    }
  }

  "nothing"
}

test complaint {
  "router D"             => `3: expected routers, link, timers, spf, track, at or end, but found "router"`
  "routers"              => "3: expected a router's name, but the line ends"
  "routers D A"          => "3: there's already a router named A"
  "routers D, E"         => "3: a router's name can't have a comma, a space or a control character"
  "link A D 1"           => "3: no line above declares a router named D"
  "link A A 1"           => "3: a link needs two different routers"
  "link B A 1"           => "3: there's already a link between B and A"
  "link A C 0"           => `3: expected a cost from 1 to 4294967295, as a whole number, but found "0"`
  "link A C 1 -1"        => `3: expected a cost from 1 to 4294967295, as a whole number, but found "-1"`
  "link A C 4294967296"  => `3: expected a cost from 1 to 4294967295, as a whole number, but found "4294967296"`
  "link A C 1 loss 100%" => `3: expected a loss from 0% to 99%, as a whole percent, but found "100%"`
  "link A C 1 delay 0s"  => "3: a delay or a timer has to be at least 1us"
  "link A C 1 speed 9"   => `3: expected delay, jitter or loss, but found "speed"`
  "at 5 cut A B"         => `3: expected a time such as 250ms or 1m30s, but found "5"`
  "at -5s cut A B"       => "3: a time has to be from 0s to 100 years"
  "at 100y1s show"       => "3: a time has to be from 0s to 100 years"
  "at 5s cut A C"        => "3: no line above links A and C"
  "at 5s crash A B"      => `3: expected the end of the line, but found "B"`
  "end 1s\nend 2s"       => "4: the end is already set"
  "end 1s\nat 2s show"   => "the timeline goes on after the end"
  "timers hello 40s"     => "the dead timer has to be longer than hello"
  "timers max-age 30m"   => "the max-age timer has to be longer than refresh"
}

test "a number within its range is taken, or else the refusal says that it must be whole" (
  seed: u32,
) {
  var rng = random.new(seed)
  number = "{rng.between(1, 98)}{each("", ".{rng.below(1000)}")}"
  message = complaint(
    each(
      "link A C {number}",
      "link A C 1 {number}",
      "link A C 1 loss {number}%",
      "link A C 1 delay {number}ms",
      "at 1s cost A B {number}",
      "at 1s cost A B 1 {number}",
      "at 1s loss A B {number}%",
    )
  )
  expect message == "nothing" or (number.contains(".") and message.contains("whole"))
}

test "a malformed spf line is a mistake" {
  expected = "3: expected wait, hold, max-hold or install"
  expect complaint("spf") == "{expected}, but the line ends"
  expect complaint("spf on A") == "{expected}, but found \"on\""
  expect complaint("spf wait 1s A") == "{expected}, but found \"A\""
  expect complaint("spf wait") == "3: expected a time such as 250ms or 1m30s, but the line ends"
  expect complaint("spf hold -1s") == "3: a time has to be from 0s to 100 years"
  expect complaint("spf wait 1s on") == "3: expected a router's name, but the line ends"
  expect complaint("spf wait 1s on A D") == "3: no line above declares a router named D"
  expect complaint("spf wait 1s on A hold 1s") == "3: no line above declares a router named hold"
}

test "a malformed track line is a mistake" {
  expect complaint("track") == "3: expected a router's name, but the line ends"
  expect complaint("track A") == "3: expected a router's name, but the line ends"
  expect complaint("track A B C") == `3: expected the end of the line, but found "C"`
  expect complaint("track A A") == "3: track needs two different routers"
  expect complaint("track D A") == "3: no line above declares a router named D"
  expect complaint("track A D\nrouters D") == "3: no line above declares a router named D"
}

test "no router may be left with a max-hold below its hold" {
  expect complaint("spf hold 200ms max-hold 1s\nspf hold 2s on B")
    == "router B has a max-hold of 1s, which is below its hold of 2s"
  expect complaint("spf max-hold 0s on C\nspf hold 1us")
    == "router C has a max-hold of 0s, which is below its hold of 1µs"
}

test "a name has no space, even of a kind that doesn't separate words" {
  space = each("\u{a0}", "\u{2009}", "\u{202f}", "\u{3000}")
  expect complaint("routers D{space}E").starts_with("3: a router's name can't have ")
}

expect parse("# nothing\n") fails Mistake { line_number: none, message: "there are no routers" }
