// Checks that memory follows the order and the plan that's printed, however much longer the plan
// for making every blend separately would be.
import tasks
import ./order
import ./report
import ./schedule

// Does all that the command does, and returns how many bytes it would print.
fn report_size(text: Str) -> Int {
  var size = 0
  report.write(schedule.make(order.parse(text)), piece => size += piece.size)
  size
}

// The test fails if this goes over the limit.
fn run_within(memory: Int, text: Str) {
  _ = tasks.isolated(limits: tasks.Limits { memory }, () => report_size(text))
}

// One-drop blends that are all the same, each of 12 dyes in parts 1, 2, ... 12.
fn repeated(count: Int, tolerance: Str) -> Text {
  dyes = List.filled_by(12, i => "d{i + 1}")
  amounts = List.filled_by(12, i => "d{i + 1} {i + 1}").join(" ")
  blends = List.filled_by(count, i => "blend b{i} 1 drop {amounts} within {tolerance}")
  "stock {dyes.join(" ")}\n{blends.join("\n")}"
}

// The owner allows 400 MB for 100,000 of them.
test "repeated blends take under 4 KB each, however fine their tolerance" {
  run_within(2000 * 4000, repeated(2000, each("5%", "0.001%")))
}
