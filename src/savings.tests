import ./blend { max_drops }
import ./samples { deliver_step, mix_step }

const red = 0
const water = 1

fn drawing(dye: Dye, drops: Int) -> List<Step> { [deliver_step(:stock(dye), drops)] }

test "an earlier saving of red pays for extra red, once" {
  var savings = Savings.new()
  expect not savings.try_add(drawing(red, 1), drawing(red, 2))
  expect savings.try_add(drawing(red, 3), drawing(red, 1))
  expect not savings.try_add(drawing(red, 1), drawing(red, 4))
  expect savings.try_add(drawing(red, 1), drawing(red, 3))
  expect not savings.try_add(drawing(red, 1), drawing(red, 2))
}

test "a saving of water doesn't pay for red, and isn't kept if it's refused" {
  var savings = Savings.new()
  expect not savings.try_add(drawing(water, 9), drawing(red, 1))
  expect not savings.try_add([], drawing(water, 1))
}

test "both sides of a mix count, and a well doesn't" {
  var savings = Savings.new()
  expect savings.try_add(
    [mix_step(:stock(red), :stock(water), into: 0, times: max_drops)],
    [mix_step(:well(red), :well(water), into: 2)],
  )

  for dye in [red, water] {
    expect savings.try_add([], drawing(dye, max_drops))
    expect not savings.try_add([], drawing(dye, 1))
  }
}
