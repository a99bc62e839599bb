// Rounds some amounts to whole numbers that have a given sum, and keeps each within its own limits.
import ./composition { whole }

// An amount is `floor` and a fraction. The fractions' numerators are the remainders, and they all
// have the same denominator. The amount has to be rounded to a number in `low..=high`.
pub data Quota { floor: Int, remainder: Int, low: Int, high: Int }
  where 0 <= floor <= whole, 0 <= remainder, 0 <= low <= high <= 2 * whole

type Offset = Int where -whole <= it <= 2 * whole

// Each number is within its limits. If one has room to go up and another to go down, the first is
// no further behind its amount than the second would then be, so the swap would gain nothing.
pub spec fn is_balanced(numbers: [Int], quotas: [Quota]) -> Bool {
  numbers.size == quotas.size
    and (every i, quota in quotas { quota.low <= numbers[i] <= quota.high })
    and every i, up in quotas {
      every j, down in quotas {
        lead = (numbers[i] - up.floor) - (numbers[j] - 1 - down.floor)
        if numbers[i] < up.high and numbers[j] > down.low {
          lead > 0 or (lead == 0 and up.remainder <= down.remainder)
        }
      }
    }
}

// Returns the nearest numbers that add up to `size`. If some limits force their amounts one way,
// the others make up for it evenly, so these may move by more than 1. Those with the largest
// remainders then get what's still missing, and at a tie the first does.
pub fn round(quotas: [Quota], size: Int) -> List<Int> {
  proved require 0 <= size <= whole
  proved require quotas.sum(quota => quota.low) <= size <= quotas.sum(quota => quota.high)
  claim never panics
  claim terminates
  claim result.sum() == size and is_balanced(result, quotas)

  offset = common_offset(quotas, size)
  var numbers = quotas.map(quota => quota.moved(offset))
  var with_room = positions_with_room(quotas, offset)
  missing = size - Int(moved_sum(quotas, offset))
  prove numbers.sum() == sum_at(quotas, offset) and 0 <= missing <= with_room.size
  prove every number in numbers { 0 <= number <= 2 * whole }
  with_room.sort_by(i => -quotas[i].remainder)
  prove every k in with_room { k < numbers.size }
  spec before = numbers
  for rank, i in with_room[..missing] {
    invariant numbers.size == before.size and numbers.sum() == before.sum() + rank
    invariant every k, at in with_room {
      numbers[at] == before[at] + if k < rank { 1 } else { 0 }
    }

    invariant every at in 0..numbers.size { numbers[at] == before[at] or with_room.has(at) }

    numbers[i] += 1
  }

  numbers
}

// Returns the positions of the quotas that would go up if the offset did.
fn positions_with_room(quotas: [Quota], offset: Offset) -> List<Size> {
  proved require offset < 2 * whole
  claim never panics
  claim result.size == sum_at(quotas, offset + 1) - sum_at(quotas, offset)
  claim every k in 1..result.size { result[k - 1] < result[k] }
  claim every k in result { k < quotas.size and quotas[k].has_room(offset) }
  claim every k, quota in quotas {
    if quota.has_room(offset) { result.has(k) }
  }

  var positions = List<Size>()
  positions.reserve(quotas.size)
  for i, quota in quotas {
    if quota.has_room(offset) { positions.push(i) }
  }

  positions
}

// Returns how far every floor can move without passing `size`, if one more would reach it.
fn common_offset(quotas: [Quota], size: Int) -> Offset {
  proved require quotas.sum(quota => quota.low) <= size <= quotas.sum(quota => quota.high)
  claim never panics
  claim terminates
  claim result < 2 * whole and sum_at(quotas, result) <= size <= sum_at(quotas, result + 1)

  // It's nearly always 0, which needs no search.
  var low = if moved_sum(quotas, 0) <= size { 0 } else { -whole }
  var high = if moved_sum(quotas, 1) >= size { 1 } else { 2 * whole }
  while high - low > 1 {
    invariant sum_at(quotas, low) <= size <= sum_at(quotas, high)
    decreases high - low

    middle = low + (high - low) / 2
    if moved_sum(quotas, middle) <= size { low = middle } else { high = middle }
  }

  low
}

spec fn sum_at(quotas: [Quota], offset: Offset) -> Int { quotas.sum(quota => quota.moved(offset)) }

fn moved_sum(quotas: [Quota], offset: Offset) -> i128 {
  claim never panics
  claim result == sum_at(quotas, offset)

  var sum = i128(0)
  for quota in quotas { sum += quota.moved(offset) }
  sum
}

fn Quota.moved(self, offset: Offset) -> Int { (@floor + offset).clamp(@low, @high) }

fn Quota.has_room(self, offset: Offset) -> Bool { @low <= @floor + offset < @high }
