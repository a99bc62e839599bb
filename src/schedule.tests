import ./plan { Delivery, Mix }

test "two blends share a half" {
  schedule = make(order.parse("""
    stock red water
    blend pale 1 drop red 25% water 75% within 1%
    blend deep 1 drop red 75% water 25% within 1%
    """))

  expect schedule.is_shared
  expect schedule.outcome.stock_used == [2, 2] and schedule.stock_if_separate == [3, 3]
}

test "a blend that can't be exact is named" {
  expect make(order.parse("stock a b\nblend third 1 drop a 1 b 2 within 0%")) fails Impossible {
    blend: "third",
  }
}

// A plan for an order that any drop will satisfy. It wastes some of each dye first.
fn wasteful_plan(red_mixes: Int, water_mixes: Int) -> List<Step> {
  [
    :mix(Mix { left: :stock(0), right: :stock(0), times: red_mixes, into: 0 }),
    :mix(Mix { left: :stock(1), right: :stock(1), times: water_mixes, into: 1 }),
    :deliver(Delivery { blend: 0, from: :stock(0), drops: 1 }),
  ]
}

test "the shared plan is dropped if it takes more of any dye, even if it takes less in all" {
  anything = order.parse("stock red water\nblend x 1 drop red 1 water 1 within 100%")
  separate = wasteful_plan(5, 5)
  red_mixes = each(1, 5, 6)
  water_mixes = each(1, 5, 6)
  shared = wasteful_plan(red_mixes, water_mixes)

  schedule = choose(anything, separate, shared)
  expect schedule.is_shared == (red_mixes != 6 and water_mixes != 6)
  expect schedule.steps == if schedule.is_shared { shared } else { separate }
  expect schedule.outcome == dispenser.run(anything, schedule.steps)
  expect schedule.stock_if_separate == [11, 10]
}
