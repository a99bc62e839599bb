// Pins how much stock some plates of 96 blends take. Any plan that keeps the rules passes the other
// tests, so these are what notice a planner that has become more wasteful. They have no outside
// source: they're what the planner achieved when they were written. Lower them when it improves.
import random
import ./order
import ./schedule

data Stock { shared: Int, separate: Int }

// Has 8 rows of 12 blends. `recipe` gives each one's line, from its quantity on.
fn stock_for_plate(recipe: fn(Int, Int) -> Text) -> Stock {
  var text = "stock red blue gold water\n"
  for row in 1..=8 {
    for column in 1..=12 { text.add("blend {row}-{column} {recipe(row, column)}\n") }
  }

  planned = schedule.make(order.parse(text)) catch e { panic("{e}") }
  expect planned.made_separately.is_empty()
  Stock {
    shared: planned.outcome.stock_used.sum(),
    separate: planned.stock_if_separate.sum(drops => Int(drops)),
  }
}

test "a gradient of one dye" {
  stock = stock_for_plate((row, column) => {
    red = 12 * (row - 1) + column
    "1 drop red {red}% water {100 - red}% within 0.25%"
  })

  expect stock == Stock { shared: 110, separate: 729 }
}

test "a grid of two dyes" {
  stock = stock_for_plate((row, column) => {
    "2 drops red {5 * row}% blue {4 * column}% water {100 - 5 * row - 4 * column}% within 0.5%"
  })

  expect stock == Stock { shared: 226, separate: 746 }
}

test "serial dilutions, in several quantities" {
  stock = stock_for_plate((row, column) => {
    "{row} drops gold {row} water {3.pow(column) / 2.pow(column / 2)} within 0.001%"
  })

  expect stock == Stock { shared: 520, separate: 1639 }
}

test "unrelated blends of four dyes" {
  var rng = random.new(1)
  stock = stock_for_plate((_, column) => {
    amounts = ["red", "blue", "gold", "water"].map(dye => "{dye} {1 + rng.below(1000)}")
    "{1 + column % 3} drops {amounts.join(" ")} within 0.1%"
  })

  expect stock == Stock { shared: 481, separate: 1108 }
}

test "a gradient at the finest tolerance, whose trees are nearly 60 mixes deep" {
  stock = stock_for_plate((row, column) => {
    "1 drop red {1000 * row + column} water {1_000_003 - 1000 * row - column} within 1e-16%"
  })

  expect stock == Stock { shared: 921, separate: 5656 }
}
