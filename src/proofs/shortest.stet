// Why the first depth that can fill a drop is the shallowest within the tolerance. None of this
// runs.
part of fractions

spec fn is_allowed(range: Allowed, wanted: Ingredient, target: Target) -> Bool {
  every share in 0..=whole {
    is_close(share, wanted, target) == (range.low <= share <= range.high)
  }
}

spec fn are_allowed(allowed: [Allowed], target: Target) -> Bool {
  allowed.size == target.ingredients.size
    and every i, wanted in target.ingredients { is_allowed(allowed[i], wanted, target) }
}

// The least and the greatest numerator of this depth that are in the range.
spec fn lowest(range: Allowed, depth: Depth) -> Int { (range.low + unit(depth) - 1) / unit(depth) }

spec fn highest(range: Allowed, depth: Depth) -> Int { range.high / unit(depth) }

spec fn can_fill(allowed: [Allowed], depth: Depth) -> Bool {
  (every range in allowed { lowest(range, depth) <= highest(range, depth) })
    and allowed.sum(range => lowest(range, depth)) <= 1 << depth
    and allowed.sum(range => highest(range, depth)) >= 1 << depth
}

proof fn is_between_ends(share: Int, range: Allowed, depth: Depth) {
  require range.low <= share <= range.high, share % unit(depth) == 0
  claim lowest(range, depth) * unit(depth) <= share <= highest(range, depth) * unit(depth)
  claim lowest(range, depth) <= highest(range, depth)
}

spec fn low_shares(allowed: [Allowed], depth: Depth) -> [Int] {
  allowed.map(range => lowest(range, depth) * unit(depth))
}

spec fn high_shares(allowed: [Allowed], depth: Depth) -> [Int] {
  allowed.map(range => highest(range, depth) * unit(depth))
}

proof fn ends_add_up(allowed: [Allowed], depth: Depth) {
  spec least = allowed.sum(range => lowest(range, depth))
  spec most = allowed.sum(range => highest(range, depth))
  claim (low_shares(allowed, depth).sum() <= whole) == (least <= 1 << depth)
  claim (high_shares(allowed, depth).sum() >= whole) == (most >= 1 << depth)

  sum_scaled(
    allowed,
    unit(depth),
    range => highest(range, depth),
    range => highest(range, depth) * unit(depth),
  )
  scaling_keeps_order(least, 1 << depth, unit(depth))
  scaling_keeps_order(most, 1 << depth, unit(depth))
}

proof fn sums_keep_order(a: [Int], b: [Int]) {
  require a.size == b.size, every i in 0..a.size { a[i] <= b[i] }
  claim a.sum() <= b.sum()
}

proof fn filling_is_needed(drop: Composition, allowed: [Allowed], target: Target, depth: Depth) {
  require are_allowed(allowed, target), is_within_tolerance(drop, target), fits(drop.parts, depth)
  claim can_fill(allowed, depth)

  spec shares = shares_of(drop, target)
  shares_fill_a_drop(drop, target, depth)
  ends_add_up(allowed, depth)
  prove every i, range in allowed {
    low_shares(allowed, depth)[i] <= shares[i] <= high_shares(allowed, depth)[i]
      and lowest(range, depth) <= highest(range, depth)
  } by {
    is_between_ends(shares[i], range, depth)
  }

  sums_keep_order(low_shares(allowed, depth), shares)
  sums_keep_order(shares, high_shares(allowed, depth))
}

// Only the twos in a denominator can cancel, and one that's below 2^enough has fewer than that.
proof fn few_bits_do(weight: Int, denominator: Int, bits: Int, enough: Int) {
  require weight >= 0, bits >= 0, enough >= 0, 0 < denominator < 1 << enough
  require weight * (1 << bits) % denominator == 0
  decreases bits
  claim weight * (1 << enough) % denominator == 0

  if bits > 0 {
    if denominator % 2 == 0 {
      few_bits_do(weight, denominator / 2, bits - 1, enough - 1)
    } else {
      few_bits_do(weight, denominator, bits - 1, enough)
    }
  }
}
