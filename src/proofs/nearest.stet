// Why rounding gives the nearest fractions of a depth. None of this runs.
part of fractions

spec fn are_quotas(quotas: [Quota], allowed: [Allowed], target: Target, depth: Depth) -> Bool {
  quotas.size == allowed.size == target.ingredients.size and every i, wanted in target.ingredients {
    is_quota(quotas[i], wanted, target, allowed[i], depth)
  }
}

proof fn quotas_add_up(quotas: [Quota], allowed: [Allowed], target: Target, depth: Depth) {
  require are_quotas(quotas, allowed, target, depth)
  claim quotas.sum(given => given.low) == allowed.sum(range => lowest(range, depth))
  claim quotas.sum(given => given.high) == allowed.sum(range => highest(range, depth))

  prove quotas.map(given => given.low) == allowed.map(range => lowest(range, depth))
}

// There's an allowed share of this depth for each dye, and they fill a drop.
spec fn are_shares(shares: [Int], allowed: [Allowed], depth: Depth) -> Bool {
  shares.size == allowed.size and shares.sum() == whole and every i, range in allowed {
    range.low <= shares[i] <= range.high and shares[i] % unit(depth) == 0
  }
}

// A unit that can be moved from one dye to another leaves the second with at least the error that
// the first had.
spec fn is_balanced(shares: [Int], allowed: [Allowed], target: Target, depth: Depth) -> Bool {
  allowed.size == target.ingredients.size
    and are_shares(shares, allowed, depth)
    and every i, up in target.ingredients {
      every j, down in target.ingredients {
        if shares[i] + unit(depth) <= allowed[i].high
            and shares[j] - unit(depth) >= allowed[j].low {
          error(shares[j], down, target)
            <= error(shares[i], up, target) + unit(depth) * target.total
        }
      }
    }
}

proof fn rounding_is_balanced(
  numerators: [Int],
  quotas: [Quota],
  allowed: [Allowed],
  target: Target,
  depth: Depth,
) {
  spec shares = numerators.map(numerator => numerator * unit(depth))
  spec all = target.ingredients

  require are_quotas(quotas, allowed, target, depth)
  require rounding.is_balanced(numerators, quotas), numerators.sum() == 1 << depth

  claim is_balanced(shares, allowed, target, depth)

  prove (1 << depth) * unit(depth) == whole
  prove every i, range in allowed {
    range.low <= shares[i] <= range.high
      and shares[i] % unit(depth) == 0
      and (shares[i] + unit(depth) <= range.high) == (numerators[i] < quotas[i].high)
      and (shares[i] - unit(depth) >= range.low) == (numerators[i] > quotas[i].low)
  } by {
    // A share has room for another unit just when its numerator has room for 1 more.
    room_is_the_same(numerators[i], range, depth)
  }

  prove every i, up in all {
    every j, down in all {
      if numerators[i] < quotas[i].high and numerators[j] > quotas[j].low {
        error(shares[j], down, target) <= error(shares[i], up, target) + unit(depth) * target.total
      }
    }
  } by {
    rounding_error(numerators[i], quotas[i], up, target, allowed[i], depth)
    rounding_error(numerators[j], quotas[j], down, target, allowed[j], depth)
    if numerators[i] < quotas[i].high and numerators[j] > quotas[j].low {
      lead_is_enough(
        numerators[i] - quotas[i].floor,
        quotas[i].remainder,
        numerators[j] - quotas[j].floor,
        quotas[j].remainder,
        target.total,
        unit(depth),
      )
    }
  }
}

proof fn room_is_the_same(numerator: Int, range: Allowed, depth: Depth) {
  spec share = numerator * unit(depth)

  require lowest(range, depth) <= numerator <= highest(range, depth)

  claim range.low <= share <= range.high and share % unit(depth) == 0
  claim (share + unit(depth) <= range.high) == (numerator < highest(range, depth))
  claim (share - unit(depth) >= range.low) == (numerator > lowest(range, depth))
}

proof fn rounding_error(
  numerator: Int,
  given: Quota,
  wanted: Ingredient,
  target: Target,
  range: Allowed,
  depth: Depth,
) {
  require is_quota(given, wanted, target, range, depth)
  claim error(numerator * unit(depth), wanted, target)
    == ((numerator - given.floor) * target.total - given.remainder) * unit(depth)

  prove (1 << depth) * unit(depth) == whole
}

proof fn lead_is_enough(
  up: Int,
  up_remainder: Int,
  down: Int,
  down_remainder: Int,
  scale: Int,
  step: Int,
) {
  require 0 <= up_remainder < scale, 0 <= down_remainder, step > 0
  require up > down - 1 or (up == down - 1 and up_remainder <= down_remainder)
  claim (down * scale - down_remainder) * step <= (up * scale - up_remainder) * step + step * scale
}

proof fn error_grows(low: Int, high: Int, wanted: Ingredient, target: Target, depth: Depth) {
  require 0 <= low < high, low % unit(depth) == 0, high % unit(depth) == 0
  claim low + unit(depth) <= high
  claim (low + unit(depth)) % unit(depth) == 0 and (high - unit(depth)) % unit(depth) == 0
  claim error(low, wanted, target) + unit(depth) * target.total <= error(high, wanted, target)
}

proof fn some_is_larger(a: [Int], b: [Int], at: Int) {
  require a.size == b.size, 0 <= at < a.size, a[at] < b[at], a.sum() >= b.sum()
  claim any i in 0..a.size { a[i] > b[i] }
}

spec fn distance(a: [Int], b: [Int]) -> Int {
  claim result >= 0

  range_list(0, min(a.size, b.size)).sum(i => max(a[i] - b[i], b[i] - a[i]))
}

// Changing one share changes just its own terms of the sums.
proof fn one_changes(shares: [Int], at: Int, share: Int, goal: [Int], target: Target, limit: Int) {
  spec all = target.ingredients
  spec changed = shares.with_item_at(at, share)

  require shares.size == goal.size == all.size, 0 <= at < shares.size

  claim excess(changed, target, limit) - excess(shares, target, limit)
    == over(error(share, all[at], target), limit) - over(error(shares[at], all[at], target), limit)
  claim distance(changed, goal) - distance(shares, goal)
    == max(share - goal[at], goal[at] - share) - max(shares[at] - goal[at], goal[at] - shares[at])
}

// Other shares can be turned into the balanced ones a unit at a time, and no such move adds to the
// excess: it takes from a dye whose error is at least a unit above that of the dye that it gives
// to.
proof fn balanced_has_least_excess(
  balanced: [Int],
  other: [Int],
  allowed: [Allowed],
  target: Target,
  depth: Depth,
  limit: Int,
) {
  require is_balanced(balanced, allowed, target, depth), are_shares(other, allowed, depth)
  decreases distance(other, balanced)
  claim excess(balanced, target, limit) <= excess(other, target, limit)

  spec all = target.ingredients
  spec positions = range_list(0, all.size)
  if positions.find_where(k => other[k] < balanced[k]) is some(to) {
    some_is_larger(other, balanced, to)
    if positions.find_where(k => other[k] > balanced[k]) is some(from) {
      error_grows(balanced[from], other[from], all[from], target, depth)
      error_grows(other[to], balanced[to], all[to], target, depth)
      spec lowered = other.with_item_at(from, other[from] - unit(depth))
      spec moved = lowered.with_item_at(to, other[to] + unit(depth))
      one_changes(other, from, other[from] - unit(depth), balanced, target, limit)
      one_changes(lowered, to, other[to] + unit(depth), balanced, target, limit)
      prove error(other[to], all[to], target) + unit(depth) * target.total
        <= error(other[from], all[from], target)
      balanced_has_least_excess(balanced, moved, allowed, target, depth, limit)
    }
  } else {
    prove every k in 0..all.size { other[k] == balanced[k] } by {
      if other[k] > balanced[k] { some_is_larger(balanced, other, k) }
    }
  }
}

proof fn shares_fill_a_drop(drop: Composition, allowed: [Allowed], target: Target, depth: Depth) {
  require fits(drop.parts, depth), is_within_tolerance(drop, target), are_allowed(allowed, target)
  claim are_shares(shares_of(drop, target), allowed, depth)

  composition.total_by_dyes(drop.parts, target.ingredients, wanted => wanted.dye)
  prove every wanted in target.ingredients {
    0 <= share_in(drop.parts, wanted.dye) <= whole
      and share_in(drop.parts, wanted.dye) % unit(depth) == 0
  } by {
    composition.found_share(drop.parts, wanted.dye)
  }
}

proof fn no_excess(drop: Composition, target: Target, limit: Int) {
  require has_only_dyes_of(drop, target)
  claim is_off_by_at_most(drop, target, limit)
    == (excess(shares_of(drop, target), target, limit) <= 0)
}

proof fn parts_fit(drop: Composition, target: Target, depth: Depth) {
  require has_only_dyes_of(drop, target)
  require every wanted in target.ingredients { share_in(drop.parts, wanted.dye) % unit(depth) == 0 }
  claim fits(drop.parts, depth)

  prove every at, part in drop.parts { part.share == share_in(drop.parts, part.dye) } by {
    composition.listed_share(drop.parts, at)
  }
}

proof fn balanced_is_nearest(drop: Composition, allowed: [Allowed], target: Target, depth: Depth) {
  spec shares = shares_of(drop, target)

  require are_allowed(allowed, target), has_only_dyes_of(drop, target)
  require is_balanced(shares, allowed, target, depth)

  claim fits(drop.parts, depth) and is_within_tolerance(drop, target)
  claim is_nearest(drop, target, depth)

  parts_fit(drop, target, depth)
  prove every other: Composition {
    every limit: i128 {
      if fits(other.parts, depth) and is_within_tolerance(other, target) {
        is_as_near(drop, other, target, limit)
      }
    }
  } by {
    shares_fill_a_drop(other, allowed, target, depth)
    balanced_has_least_excess(shares, shares_of(other, target), allowed, target, depth, limit)
    no_excess(other, target, limit)
  }
}
