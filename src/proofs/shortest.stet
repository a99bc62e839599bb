// Why the first depth that can fill a drop is the shallowest within the tolerance. None of this
// runs.
part of fractions

proof fn is_between_ends(share: Int, range: Allowed, depth: Depth) {
  require range.low <= share <= range.high, share % unit(depth) == 0
  claim lowest(range, depth) * unit(depth) <= share <= highest(range, depth) * unit(depth)
  claim lowest(range, depth) <= highest(range, depth)
}

spec fn low_shares(allowed: [Allowed], depth: Depth) -> [Int] {
  allowed.map(range => lowest(range, depth) * unit(depth))
}

spec fn high_shares(allowed: [Allowed], depth: Depth) -> [Int] {
  allowed.map(range => highest(range, depth) * unit(depth))
}

proof fn ends_add_up(allowed: [Allowed], depth: Depth) {
  spec least = allowed.sum(range => lowest(range, depth))
  spec most = allowed.sum(range => highest(range, depth))
  claim (low_shares(allowed, depth).sum() <= whole) == (least <= 1 << depth)
  claim (high_shares(allowed, depth).sum() >= whole) == (most >= 1 << depth)

  scaling_keeps_order(least, 1 << depth, unit(depth))
  scaling_keeps_order(most, 1 << depth, unit(depth))
}

proof fn sums_keep_order(a: [Int], b: [Int]) {
  require a.size == b.size, every i in 0..a.size { a[i] <= b[i] }
  claim a.sum() <= b.sum()
}

proof fn filling_is_needed(drop: Composition, allowed: [Allowed], target: Target, depth: Depth) {
  require are_allowed(allowed, target), is_within_tolerance(drop, target), fits(drop.parts, depth)
  claim can_fill(allowed, depth)

  shares_fill_a_drop(drop, allowed, target, depth)
  shares_can_fill(shares_of(drop, target), allowed, depth)
}

proof fn shares_can_fill(shares: [Int], allowed: [Allowed], depth: Depth) {
  require are_shares(shares, allowed, depth)
  claim can_fill(allowed, depth)

  ends_add_up(allowed, depth)
  prove every i, range in allowed {
    low_shares(allowed, depth)[i] <= shares[i] <= high_shares(allowed, depth)[i]
      and lowest(range, depth) <= highest(range, depth)
  }

  sums_keep_order(low_shares(allowed, depth), shares)
  sums_keep_order(shares, high_shares(allowed, depth))
}

// Only the twos in a denominator can cancel, and one that's below 2^enough has fewer than that.
proof fn few_bits_do(weight: Int, denominator: Int, bits: Int, enough: Int) {
  require weight >= 0, bits >= 0, enough >= 0, 0 < denominator < 1 << enough
  require weight * (1 << bits) % denominator == 0
  decreases bits
  claim weight * (1 << enough) % denominator == 0

  if bits > 0 {
    if denominator % 2 == 0 {
      few_bits_do(weight, denominator / 2, bits - 1, enough - 1)
    } else {
      few_bits_do(weight, denominator, bits - 1, enough)
    }
  }
}

proof fn exact_is_met(allowed: [Allowed], target: Target, bits: Size) {
  require are_allowed(allowed, target), is_exact(target, bits)
  claim can_fill(allowed, max_depth)

  spec all = target.ingredients
  spec exact = all.map(wanted => wanted.weight * whole / target.total)
  prove every wanted in all {
    wanted.weight * whole / target.total * target.total == wanted.weight * whole
  } by {
    few_bits_do(wanted.weight, target.total, bits, max_depth)
  }

  sum_scaled(
    all,
    target.total,
    wanted => wanted.weight * whole / target.total,
    wanted => wanted.weight * whole,
  )
  sum_scaled(all, whole, wanted => wanted.weight, wanted => wanted.weight * whole)
  scaling_keeps_order(exact.sum(), whole, target.total)
  prove every i, wanted in all { allowed[i].low <= exact[i] <= allowed[i].high } by {
    prove 0 <= exact[i] <= whole and is_close(exact[i], wanted, target)
  }

  shares_can_fill(exact, allowed, max_depth)
}

// The least tolerance in points is more than a share, so a dye may be rounded either way.
proof fn points_allow_rounding(range: Allowed, wanted: Ingredient, target: Target) {
  require is_allowed(range, wanted, target), wanted.weight <= target.total
  require target.tolerance_for(wanted) is not (:points(0) | :relative(_))
  claim range.low * target.total <= wanted.weight * whole <= range.high * target.total
  claim range.low <= range.high

  spec floor = wanted.weight * whole / target.total
  prove 0 <= floor <= whole and is_close(floor, wanted, target)
  if floor < whole { prove is_close(floor + 1, wanted, target) }
}

proof fn points_are_met(allowed: [Allowed], target: Target) {
  require are_allowed(allowed, target)
  require every wanted in target.ingredients {
    target.tolerance_for(wanted) is not (:points(0) | :relative(_))
  }

  claim can_fill(allowed, max_depth)

  spec all = target.ingredients
  spec lows = allowed.map(range => lowest(range, max_depth) * target.total)
  spec exact = all.map(wanted => wanted.weight * whole)
  spec highs = allowed.map(range => highest(range, max_depth) * target.total)
  prove every i, range in allowed {
    lows[i] <= exact[i] <= highs[i] and range.low <= range.high
  } by {
    points_allow_rounding(range, all[i], target)
  }

  sums_keep_order(lows, exact)
  sums_keep_order(exact, highs)
  sum_scaled(all, whole, wanted => wanted.weight, wanted => wanted.weight * whole)
  sum_scaled(
    allowed,
    target.total,
    range => lowest(range, max_depth),
    range => lowest(range, max_depth) * target.total,
  )
  sum_scaled(
    allowed,
    target.total,
    range => highest(range, max_depth),
    range => highest(range, max_depth) * target.total,
  )
  scaling_keeps_order(allowed.sum(range => lowest(range, max_depth)), whole, target.total)
  scaling_keeps_order(allowed.sum(range => highest(range, max_depth)), whole, target.total)
}

// The deepest fractions meet every target that's exact, or whose tolerances are all some points.
proof fn deepest_is_enough(allowed: [Allowed], target: Target) {
  require are_allowed(allowed, target), not can_fill(allowed, max_depth)
  claim every bits: Size { not is_exact(target, bits) } by {
    if is_exact(target, bits) { exact_is_met(allowed, target, bits) }
  }

  claim any wanted in target.ingredients {
    target.tolerance_for(wanted) is :points(0) | :relative(_)
  }

  if every wanted in target.ingredients {
    target.tolerance_for(wanted) is not (:points(0) | :relative(_))
  } {
    points_are_met(allowed, target)
  }
}

proof fn only_one_rest(target: Target, at: Int) {
  require 0 <= at < target.ingredients.size, target.ingredients[at].leeway is :rest
  claim every i, wanted in target.ingredients { (wanted.leeway is :rest) == (i == at) }
}

// The lowest fraction of the first depth that has one in the range is as short as any there.
proof fn first_is_shortest(range: Allowed, depth: Depth) {
  spec share = lowest(range, depth) * unit(depth)

  require lowest(range, depth) <= highest(range, depth)
  require every shorter in 0..depth { lowest(range, shorter) > highest(range, shorter) }

  claim range.low <= share <= min(range.high, whole)
  claim every other in range.low..=range.high {
    every bits in 0..=max_depth {
      if other % unit(bits) == 0 { share % unit(bits) == 0 }
    }
  } by {
    is_between_ends(other, range, bits)
  }
}

// A drop in which every dye but the rest has its own shortest share is as shallow as any.
proof fn made_up_fits(drop: Composition, allowed: [Allowed], target: Target, depth: Depth) {
  require are_allowed(allowed, target), can_fill(allowed, depth)
  require has_only_dyes_of(drop, target), is_made_up_with_rest(drop, target)
  claim fits(drop.parts, depth)

  spec all = target.ingredients
  spec shares = shares_of(drop, target)
  prove every i, wanted in all { wanted.leeway is :rest or shares[i] % unit(depth) == 0 } by {
    spec low = lowest(allowed[i], depth) * unit(depth)
    room_is_the_same(lowest(allowed[i], depth), allowed[i], depth)
    prove 0 <= low <= whole and is_close(low, wanted, target)
  }

  composition.total_by_dyes(drop.parts, all, wanted => wanted.dye)
  if all.find_where(wanted => wanted.leeway is :rest) is some(rest) {
    sum_fits(shares.with_item_at(rest, 0), depth)
    prove shares[rest] == whole - shares.with_item_at(rest, 0).sum()
    prove shares[rest] % unit(depth) == 0
  }

  parts_fit(drop, target, depth)
}

proof fn sum_fits(shares: [Int], depth: Depth) {
  require every share in shares { share >= 0 and share % unit(depth) == 0 }
  claim shares.sum() >= 0 and shares.sum() % unit(depth) == 0

  if shares.size > 0 { sum_fits(shares[..shares.size - 1], depth) }
}
