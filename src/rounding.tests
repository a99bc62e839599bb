// The amount is in tenths.
fn quota(amount: Int, low: Int, high: Int) -> Quota {
  Quota { floor: amount / 10, remainder: amount % 10, low, high }
}

test "the largest remainders are rounded up, and the first at a tie" {
  expect round([quota(12, 0, 8), quota(37, 0, 8), quota(31, 0, 8)], 8) == [1, 4, 3]
  expect round([quota(15, 0, 8), quota(35, 0, 8), quota(30, 0, 8)], 8) == [2, 3, 3]
}

test "the others make up for amounts that their limits force up or down" {
  up = List.filled(5, quota(2, 1, 1))
  expect round(up + [quota(75, 0, 16), quota(75, 0, 16)], 16) == [1, 1, 1, 1, 1, 6, 5]
  expect round(up + [quota(75, 0, 16), quota(75, 7, 8)], 16) == [1, 1, 1, 1, 1, 4, 7]

  down = List.filled(5, quota(18, 1, 1))
  expect round(down + [quota(35, 0, 16), quota(35, 0, 16)], 16) == [1, 1, 1, 1, 1, 6, 5]
}

// Starts each at its lower limit, and adds one at a time to the first that's furthest behind.
fn round_slowly(quotas: [Quota], size: Int) -> List<Int> {
  var numbers = quotas.map(each_one => each_one.low)
  while numbers.sum() < size {
    next = List
      .filled_by(quotas.size, i => i)
      .filter(i => numbers[i] < quotas[i].high)
      .min_by(i => (10 * (numbers[i] - quotas[i].floor) - quotas[i].remainder, i))
    numbers[next else panic("there's room")] += 1
  }

  numbers
}

type Small = Int where 0 <= it <= 12
type Tenths = Int where 0 <= it <= 120
type Drawn = List<(Tenths, Small, Small)> where it.size <= 10

test "it agrees with adding one at a time, for every sum that the limits allow" (drawn: Drawn) {
  quotas = drawn.map(((amount, low, room)) => quota(amount, low, low + room))
  for size in quotas.sum(each_one => each_one.low)..=quotas.sum(each_one => each_one.high) {
    expect round(quotas, size) == round_slowly(quotas, size)
  }
}
