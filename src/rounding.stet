// Rounds some amounts to whole numbers that have a given sum, and keeps each within its own limits.
import ./composition { whole }

// An amount is `floor` and a fraction. The fractions' numerators are the remainders, and they all
// have the same denominator. The amount has to be rounded to a number in `low..=high`.
pub data Quota { floor: Int, remainder: Int, low: Int, high: Int }
  where 0 <= floor <= whole, 0 <= remainder, 0 <= low <= high <= 2 * whole

type Offset = Int where -whole <= it <= 2 * whole

// Returns the nearest numbers that add up to `size`. If some limits force their amounts one way,
// the others make up for it evenly, so these may move by more than 1. Those with the largest
// remainders then get what's still missing, and at a tie the first does.
pub fn round(quotas: [Quota], size: Int) -> List<Int> {
  proved require 0 <= size <= whole
  proved require quotas.sum(quota => quota.low) <= size <= quotas.sum(quota => quota.high)
  claim never panics
  claim terminates

  offset = common_offset(quotas, size)
  var numbers = quotas.map(quota => quota.moved(offset))
  var with_room = List<Size>()
  with_room.reserve(quotas.size)
  for i, quota in quotas {
    if quota.moved(offset + 1) > numbers[i] { with_room.push(i) }
  }

  with_room.sort_by(i => -quotas[i].remainder)
  for i in with_room[..size - numbers.sum()] { numbers[i] += 1 }
  numbers
}

// Returns how far every floor can move without passing `size`, if one more would reach it.
fn common_offset(quotas: [Quota], size: Int) -> Offset {
  // It's nearly always 0, which needs no search.
  var low = if moved_sum(quotas, 0) <= size { 0 } else { -whole }
  var high = if moved_sum(quotas, 1) >= size { 1 } else { 2 * whole }
  while high - low > 1 {
    middle = low + (high - low) / 2
    if moved_sum(quotas, middle) <= size { low = middle } else { high = middle }
  }

  low
}

fn moved_sum(quotas: [Quota], offset: Offset) -> i128 {
  var sum = i128(0)
  for quota in quotas { sum += quota.moved(offset) }
  sum
}

fn Quota.moved(self, offset: Offset) -> Int { (@floor + offset).clamp(@low, @high) }
