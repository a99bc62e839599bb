import ./blend { max_drops }
import ./plan { Delivery, Mix }

const red = 0
const water = 1

fn drawing(dye: Dye, drops: Int) -> List<Step> {
  [:deliver(Delivery { blend: 0, from: :stock(dye), drops })]
}

test "an earlier saving of red pays for extra red, once" {
  var savings = Savings.new()
  expect not savings.try_add(drawing(red, 1), drawing(red, 2))
  expect savings.try_add(drawing(red, 3), drawing(red, 1))
  expect not savings.try_add(drawing(red, 1), drawing(red, 4))
  expect savings.try_add(drawing(red, 1), drawing(red, 3))
  expect not savings.try_add(drawing(red, 1), drawing(red, 2))
}

test "a saving of water doesn't pay for red, and isn't kept if it's refused" {
  var savings = Savings.new()
  expect not savings.try_add(drawing(water, 9), drawing(red, 1))
  expect not savings.try_add([], drawing(water, 1))
}

test "both sides of a mix count, and a well doesn't" {
  var savings = Savings.new()
  expect savings.try_add(
    [:mix(Mix { left: :stock(red), right: :stock(water), times: max_drops, into: 0 })],
    [:mix(Mix { left: :well(red), right: :well(water), times: 1, into: 2 })],
  )

  for dye in [red, water] {
    expect savings.try_add([], drawing(dye, max_drops))
    expect not savings.try_add([], drawing(dye, 1))
  }
}
