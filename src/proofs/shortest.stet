// Why the first depth that can fill a drop is the shallowest within the tolerance. None of this
// runs.
part of fractions

spec fn slack_of(target: Target) -> Int {
  target.tolerance * target.total * whole / hundred_percent
}

spec fn is_allowed(range: Allowed, wanted: Ingredient, target: Target, slack: Int) -> Bool {
  error(range.low, wanted, target) >= -slack
    and (range.low == 0 or error(range.low - 1, wanted, target) < -slack)
    and error(range.high, wanted, target) <= slack < error(range.high + 1, wanted, target)
}

spec fn are_allowed(allowed: [Allowed], target: Target) -> Bool {
  allowed.size == target.ingredients.size and every i, wanted in target.ingredients {
    is_allowed(allowed[i], wanted, target, slack_of(target))
  }
}

// The least and the greatest numerator of this depth that are in the range.
spec fn lowest(range: Allowed, depth: Depth) -> Int { (range.low + unit(depth) - 1) / unit(depth) }

spec fn highest(range: Allowed, depth: Depth) -> Int { range.high / unit(depth) }

spec fn can_fill(allowed: [Allowed], depth: Depth) -> Bool {
  (every range in allowed { lowest(range, depth) <= highest(range, depth) })
    and allowed.sum(range => lowest(range, depth)) <= 1 << depth
    and allowed.sum(range => highest(range, depth)) >= 1 << depth
}

proof fn ends_are_allowed(
  range: Allowed,
  wanted: Ingredient,
  target: Target,
  depth: Depth,
  slack: Int,
) {
  spec low = lowest(range, depth) * unit(depth)
  spec high = highest(range, depth) * unit(depth)

  require is_allowed(range, wanted, target, slack)

  claim low >= 0 and low % unit(depth) == 0 and error(low, wanted, target) >= -slack
  claim high >= 0 and high % unit(depth) == 0 and error(high, wanted, target) <= slack
}

proof fn is_between_ends(
  share: Int,
  range: Allowed,
  wanted: Ingredient,
  target: Target,
  depth: Depth,
  slack: Int,
) {
  require is_allowed(range, wanted, target, slack), share >= 0, share % unit(depth) == 0
  require -slack <= error(share, wanted, target) <= slack
  claim lowest(range, depth) * unit(depth) <= share <= highest(range, depth) * unit(depth)
  claim lowest(range, depth) <= highest(range, depth)
}

spec fn low_shares(allowed: [Allowed], depth: Depth) -> [Int] {
  allowed.map(range => lowest(range, depth) * unit(depth))
}

spec fn high_shares(allowed: [Allowed], depth: Depth) -> [Int] {
  allowed.map(range => highest(range, depth) * unit(depth))
}

proof fn ends_add_up(allowed: [Allowed], depth: Depth) {
  spec least = allowed.sum(range => lowest(range, depth))
  spec most = allowed.sum(range => highest(range, depth))
  claim (low_shares(allowed, depth).sum() <= whole) == (least <= 1 << depth)
  claim (high_shares(allowed, depth).sum() >= whole) == (most >= 1 << depth)

  sum_scaled(
    allowed,
    unit(depth),
    range => highest(range, depth),
    range => highest(range, depth) * unit(depth),
  )
  scaling_keeps_order(least, 1 << depth, unit(depth))
  scaling_keeps_order(most, 1 << depth, unit(depth))
}

proof fn sums_keep_order(a: [Int], b: [Int]) {
  require a.size == b.size, every i in 0..a.size { a[i] <= b[i] }
  claim a.sum() <= b.sum()
}

proof fn filling_is_needed(drop: Composition, allowed: [Allowed], target: Target, depth: Depth) {
  require are_allowed(allowed, target), is_within_tolerance(drop, target), fits(drop.parts, depth)
  claim can_fill(allowed, depth)

  spec shares = shares_of(drop, target)
  shares_fill_a_drop(drop, target, depth)
  ends_add_up(allowed, depth)
  prove every i, range in allowed {
    low_shares(allowed, depth)[i] <= shares[i] <= high_shares(allowed, depth)[i]
      and lowest(range, depth) <= highest(range, depth)
  } by {
    is_between_ends(shares[i], range, target.ingredients[i], target, depth, slack_of(target))
  }

  sums_keep_order(low_shares(allowed, depth), shares)
  sums_keep_order(shares, high_shares(allowed, depth))
}

// A balanced drop is within the tolerance if some shares that are too few to overfill a drop are
// high enough, and some that would fill one are low enough.
proof fn is_squeezed(drop: Composition, lows: [Int], highs: [Int], target: Target, depth: Depth) {
  spec shares = shares_of(drop, target)
  spec slack = slack_of(target)

  require is_balanced(shares, target, depth), has_only_dyes_of(drop, target)
  require are_shares(lows, target, depth),
    are_shares(highs, target, depth),
    lows.sum() <= whole <= highs.sum()
  require every i, wanted in target.ingredients {
    error(lows[i], wanted, target) >= -slack and error(highs[i], wanted, target) <= slack
  }

  claim is_within_tolerance(drop, target)

  prove every i, wanted in target.ingredients {
    -slack <= error(shares[i], wanted, target) <= slack
  } by {
    not_too_large(shares, highs, target, depth, slack, i)
    not_too_small(shares, lows, target, depth, slack, i)
  }
}

proof fn filling_is_enough(drop: Composition, allowed: [Allowed], target: Target, depth: Depth) {
  require is_balanced(shares_of(drop, target), target, depth), has_only_dyes_of(drop, target)
  require are_allowed(allowed, target), can_fill(allowed, depth)
  claim is_within_tolerance(drop, target)

  spec lows = low_shares(allowed, depth)
  spec highs = high_shares(allowed, depth)
  ends_add_up(allowed, depth)
  prove every i, wanted in target.ingredients {
    lows[i] >= 0
      and lows[i] % unit(depth) == 0
      and error(lows[i], wanted, target) >= -slack_of(target)
      and highs[i] >= 0
      and highs[i] % unit(depth) == 0
      and error(highs[i], wanted, target) <= slack_of(target)
  } by {
    ends_are_allowed(allowed[i], wanted, target, depth, slack_of(target))
  }

  is_squeezed(drop, lows, highs, target, depth)
}

// Only the twos in a denominator can cancel, and one that's below 2^enough has fewer than that.
proof fn few_bits_do(weight: Int, denominator: Int, bits: Int, enough: Int) {
  require weight >= 0, bits >= 0, enough >= 0, 0 < denominator < 1 << enough
  require weight * (1 << bits) % denominator == 0
  decreases bits
  claim weight * (1 << enough) % denominator == 0

  if bits > 0 {
    if denominator % 2 == 0 {
      few_bits_do(weight, denominator / 2, bits - 1, enough - 1)
    } else {
      few_bits_do(weight, denominator, bits - 1, enough)
    }
  }
}

proof fn exact_is_met(drop: Composition, target: Target, bits: Size) {
  require is_balanced(shares_of(drop, target), target, max_depth), has_only_dyes_of(drop, target)
  require is_exact(target, bits)
  claim is_within_tolerance(drop, target)

  spec all = target.ingredients
  spec exact = all.map(wanted => wanted.weight * whole / target.total)
  prove every wanted in all {
    wanted.weight * whole / target.total * target.total == wanted.weight * whole
  } by {
    few_bits_do(wanted.weight, target.total, bits, max_depth)
  }

  sum_scaled(
    all,
    target.total,
    wanted => wanted.weight * whole / target.total,
    wanted => wanted.weight * whole,
  )
  sum_scaled(all, whole, wanted => wanted.weight, wanted => wanted.weight * whole)
  scaling_keeps_order(exact.sum(), whole, target.total)
  is_squeezed(drop, exact, exact, target, max_depth)
}

// The deepest fractions meet every target that any could.
proof fn deepest_is_enough(drop: Composition, target: Target) {
  require is_balanced(shares_of(drop, target), target, max_depth), has_only_dyes_of(drop, target)
  claim is_within_tolerance(drop, target) or is_impossible(target)

  if target.tolerance == 0 {
    prove every bits: Size {
      if is_exact(target, bits) { is_within_tolerance(drop, target) }
    } by {
      exact_is_met(drop, target, bits)
    }
  }
}
