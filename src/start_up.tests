import ./parser
import ./runs { triangle_with, watched }

test "start-up ends at the first fault, unless that's at time zero" {
  expect triangle_with("at 1ms cut A C").start_up.outcome == :interrupted(1ms)
  expect triangle_with("at 0s cut A C").start_up.outcome is :settled(_)
  expect triangle_with("end 1ms").start_up.outcome == :unfinished
  expect watched(parser.parse("routers A")).start_up.outcome == :settled(0s)
}

test "start-up doesn't wait for a router that's down from time zero" {
  expect watched(
    parser.parse("routers A B C\nlink A B 1\nlink B C 1\nat 0s crash {each("A", "C")}")
  ).start_up.outcome == watched(parser.parse("routers A B\nlink A B 1")).start_up.outcome
}

test "start-up times out if descriptions age out before they can cross the network" {
  line = "routers A B C\nlink A B 1 delay 2s\nlink B C 1 delay 2s"
  expect watched(parser.parse("{line}\ntimers refresh 500ms max-age 3s")).start_up.outcome
    == :timed_out(2m)
}

// Nothing crosses this cable in the first hour. With `hello 7s`, nothing happens at the limit.
fn start_up_of_far_pair(lines: Str) -> Outcome {
  watched(parser.parse("routers A B\nlink A B 1 delay 1h\n{lines}")).start_up.outcome
}

test start_up_of_far_pair {
  "end 5m"                                        => :timed_out(2m)
  "end 2m"                                        => :timed_out(2m)
  "end 119.999999s"                               => :unfinished
  "timers hello 7s\nend 2m"                       => :timed_out(2m)
  "timers hello 7s\nend 119.999999s"              => :unfinished
  "timers hello 7s dead 19s\nend 5m"              => :timed_out(1m)
  "timers hello 7s dead 21s\nend 5m"              => :timed_out(63s)
  "timers hello 7s\nat 2m cost A B 2"             => :interrupted(2m)
  "timers hello 7s\nat 120.000001s cost A B 2"    => :timed_out(2m)
  "timers hello 7s\nat 0s cost A B 2\nat 1m show" => :timed_out(2m)
}

test "maps that match just at the limit have settled" {
  scenario = parser.parse("routers A B\nlink A B 1")
  :settled(time) = watched(scenario).start_up.outcome else panic("two routers settle")
  expect watched(scenario, start_up_limit: time).start_up.outcome == :settled(time)
  expect watched(scenario, start_up_limit: time - 1us).start_up.outcome == :timed_out(time - 1us)
}

// Each map first changes at 5ms, and both match at 6ms.
fn start_up_of_near_pair(lines: Str) -> (Outcome, Bool) {
  watch = watched(parser.parse("routers A B\nlink A B 1\n{lines}"))
  (watch.start_up.outcome, watch.start_up.have_maps_matched)
}

test start_up_of_near_pair {
  "spf wait 1s install 2s on B"   => (:settled(3005ms), true)
  "spf wait 1s\nend 5ms"          => (:unfinished, false)
  "spf wait 1s\nend 6ms"          => (:unfinished, true)
  "spf wait 1s\nat 1s cost A B 1" => (:interrupted(1s), true)
  "spf wait 119.995s"             => (:settled(2m), true)
  "spf wait 119.995001s"          => (:timed_out(2m), true)
  "spf wait 1h\nat 0s crash A"    => (:settled(0s), true)
}
