import ./samples { deliver_step, mix_step, ratio }

const red = Source.stock(0)
const water = Source.stock(1)

fn make_pink(steps: [Step]) -> Dispenser {
  run(order.parse("stock red water\nblend pink 3 drops red 1 water 3 within 1%"), steps)
}

const half = mix_step(red, water, into: 0)
const quarter = mix_step(:well(0), water, into: 1, times: 2)
const pink = deliver_step(:well(1), 3)

test "a good plan leaves the blend, the waste and a count of the stock" {
  end = make_pink([half, quarter, pink])
  expect end.stock_used == [1, 3]
  expect end.delivered == [Drops { contents: ratio([1, 3]), count: 3 }]
  expect end.wells.map(drops => drops.count) == [0, 1]
  expect amounts(end.delivered, 2) == [i128(whole) * 3 / 4, i128(whole) * 9 / 4]
  expect amounts(end.wells, 2) == [i128(whole) / 4, i128(whole) * 3 / 4]
}

test "a drop can't be used before it exists" {
  expect make_pink([quarter, half, pink]) fails :no_such_source
  expect make_pink([mix_step(red, :stock(2), into: 0)]) fails :no_such_source
  expect make_pink([half, mix_step(:well(0), :well(0), into: 0, times: 2)]) fails :too_few_drops
}

test "a drop can't be used twice" {
  expect make_pink([half, quarter, quarter, pink]) fails :too_few_drops
  expect make_pink([half, mix_step(:well(0), water, into: 1), pink]) fails :too_few_drops
}

test "a well can be topped up, but only with what it holds" {
  once = mix_step(water, :well(0), into: 1)
  expect make_pink([half, once, once, pink]).stock_used == [1, 3]
  expect make_pink([half, mix_step(water, :well(0), into: 0)]) fails :wrong_well
  expect make_pink([mix_step(red, water, into: 1)]) fails :wrong_well
}

test "each blend has to be delivered once, in full and within its tolerance" {
  expect make_pink([half, quarter]) fails :undelivered
  expect make_pink([half, quarter, pink, pink]) fails :wrong_blend
  expect make_pink([half, quarter, pink, deliver_step(red, 1, blend: 1)]) fails :wrong_blend
  expect make_pink([half, quarter, deliver_step(:well(1), 4)]) fails :wrong_quantity
  expect make_pink([half, half, deliver_step(:well(0), 3)]) fails :out_of_tolerance
}

test "a mix can be 60 deep, and no deeper" {
  dilutions = List.filled_by(60, at => mix_step(:well(at), water, into: at + 1))
  expect make_pink([half] + dilutions[..59]) fails :undelivered
  expect make_pink([half] + dilutions) fails :too_deep
}

test "a plan with more drops than can be counted is refused" {
  most = 10.pow(18)
  expect make_pink(
    List.filled(10, mix_step(red, water, into: 0, times: most))
  ) fails :too_many_drops
  expect make_pink(
    List.filled_by(5, at => mix_step(red, red, into: at, times: most))
  ) fails :too_many_drops
}
