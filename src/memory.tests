// Checks that memory follows the order and the plan that's printed, however much longer the plan
// for making every blend separately would be.
import random
import tasks
import ./order
import ./report
import ./samples { plum_and_mauve }
import ./schedule

// Does all that the command does, and returns how many bytes it would print.
fn report_size(text: Str) -> Int {
  var size = 0
  report.write(schedule.make(order.parse(text)), piece => size += piece.size)
  size
}

// The test fails if this goes over the limit.
fn run_within(memory: Int, text: Str) {
  expect tasks.isolated(limits: tasks.Limits { memory }, () => report_size(text)) > text.size
}

// One-drop blends that are all the same, each of 12 dyes in parts 1, 2, ... 12.
fn repeated(count: Int, tolerance: Str) -> Text {
  dyes = List.filled_by(12, i => "d{i + 1}")
  amounts = List.filled_by(12, i => "d{i + 1} {i + 1}").join(" ")
  blends = List.filled_by(count, i => "blend b{i} 1 drop {amounts} within {tolerance}")
  "stock {dyes.join(" ")}\n{blends.join("\n")}"
}

// The owner allows 400 MB for 100,000 of them.
test "repeated blends take under 4 KB each, however fine their tolerance" {
  run_within(2000 * 4000, repeated(2000, each("5%", "0.001%")))
}

test "memory is in proportion to the order and the report, however well the blends share" {
  (dye_count, recipe_count) = (each(2, 8), each(1, 5, 400))
  tolerance = each("1%", "1e-12%")
  var rng = random.new(1)
  recipes = List.filled_by(recipe_count, _ => {
    List.filled_by(dye_count, dye => "d{dye} {1 + rng.below(1000)}").join(" ")
  })

  // With mauve, sharing throughout takes too much red, so each blend is decided in turn.
  var text = "{each("", "stock red blue water\n{plum_and_mauve}")}\n"
  for dye in 0..dye_count { text.add("stock d{dye}\n") }
  for i in 0..400 {
    text.add("blend {i} 1 drop {recipes[i % recipe_count]} within {tolerance}\n")
  }

  run_within(500_000 + 6 * (text.size + report_size(text)), text)
}
