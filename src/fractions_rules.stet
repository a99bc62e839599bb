// The terms that the claims about fractions are written in. None of this runs.
part of fractions

// The drop is within the tolerance, and no shallower one is. It's made up with the rest if it can
// be, and otherwise none as shallow is nearer.
pub spec fn is_shortest(drop: Composition, target: Target) -> Bool {
  is_within_tolerance(drop, target)
    and (every other: Composition {
      if is_within_tolerance(other, target) { drop.depth() <= other.depth() }
    })
    and (is_made_up_with_rest(drop, target)
      or (cannot_be_made_up(target) and is_nearest(drop, target, drop.depth())))
}

// There's a rest, and each other dye has its own shortest share.
pub spec fn is_made_up_with_rest(drop: Composition, target: Target) -> Bool {
  has_rest(target) and every wanted in target.ingredients {
    wanted.leeway is :rest or is_own_shortest(share_in(drop.parts, wanted.dye), wanted, target)
  }
}

pub spec fn has_rest(target: Target) -> Bool {
  any wanted in target.ingredients { wanted.leeway is :rest }
}

// There's no rest, or the other dyes' own shortest shares add up to more than a drop.
pub spec fn cannot_be_made_up(target: Target) -> Bool {
  not has_rest(target)
    or any shares: List<Int> { are_own_shortest(shares, target) and shares.sum() > whole }
}

// These are the dyes' own shortest shares, with 0 for the rest.
pub spec fn are_own_shortest(shares: [Int], target: Target) -> Bool {
  shares.size == target.ingredients.size and every i, wanted in target.ingredients {
    if wanted.leeway is :rest { shares[i] == 0 } else { is_own_shortest(shares[i], wanted, target) }
  }
}

// The share is within the dye's tolerance, and no other that is has fewer bits. If both 0 and 1
// are, it's the nearer, or 1 at a tie.
pub spec fn is_own_shortest(share: Int, wanted: Ingredient, target: Target) -> Bool {
  0 <= share <= whole
    and is_close(share, wanted, target)
    and (every other in 0..=whole {
      every depth in 0..=max_depth {
        if is_close(other, wanted, target) and other % unit(depth) == 0 { share % unit(depth) == 0 }
      }
    })
    and if is_close(0, wanted, target) and is_close(whole, wanted, target) {
      share == if 2 * wanted.weight >= target.total { whole } else { 0 }
    }
}

// No composition is within the tolerance, and the target isn't made of binary fractions, even past
// `max_depth`. That never happens if every tolerance is more than 0 points.
pub spec fn is_impossible(target: Target) -> Bool {
  (every drop: Composition { not is_within_tolerance(drop, target) })
    and (every bits: Size { not is_exact(target, bits) })
    and any wanted in target.ingredients {
      target.tolerance_for(wanted) is :points(0) | :relative(_)
    }
}

// Each dye's concentration is a binary fraction with at most this many bits after its point.
pub spec fn is_exact(target: Target, bits: Size) -> Bool {
  every wanted in target.ingredients { wanted.weight * (1 << bits) % target.total == 0 }
}

// No composition of this depth that's within the tolerance has a smaller worst error, or less
// excess over any limit. So none has a smaller next worst error either, and so on: were the two the
// same down to some error, and the other's next one smaller, it would have less excess over that
// one.
pub spec fn is_nearest(drop: Composition, target: Target, depth: Depth) -> Bool {
  every other: Composition {
    every limit: i128 {
      if fits(other.parts, depth) and is_within_tolerance(other, target) {
        is_as_near(drop, other, target, limit)
      }
    }
  }
}

pub spec fn is_as_near(drop: Composition, other: Composition, target: Target, limit: Int) -> Bool {
  (if is_off_by_at_most(other, target, limit) { is_off_by_at_most(drop, target, limit) })
    and excess(shares_of(drop, target), target, limit)
      <= excess(shares_of(other, target), target, limit)
}

// No dye of the target is off by more than `limit`, and the drop has no other dye.
pub spec fn is_off_by_at_most(drop: Composition, target: Target, limit: Int) -> Bool {
  (every wanted in target.ingredients {
    -limit <= error(share_in(drop.parts, wanted.dye), wanted, target) <= limit
  })
    and (every part in drop.parts {
      any wanted in target.ingredients { wanted.dye == part.dye }
    })
}

// The total by which the dyes' errors are over `limit`.
pub spec fn excess(shares: [Int], target: Target, limit: Int) -> Int {
  range_list(0, min(shares.size, target.ingredients.size))
    .sum(i => over(error(shares[i], target.ingredients[i], target), limit))
}

pub spec fn over(amount: Int, limit: Int) -> Int { max(0, max(amount, -amount) - limit) }

// By how much a share is too large, in units of 1 / (whole × the target's total).
pub spec fn error(share: Int, wanted: Ingredient, target: Target) -> Int {
  share * target.total - wanted.weight * whole
}

// The smallest share that a fraction of this depth can have.
spec fn unit(depth: Depth) -> Int { 1 << (max_depth - depth) }

// A drop's share of each of the target's dyes.
spec fn shares_of(drop: Composition, target: Target) -> [Int] {
  target.ingredients.map(wanted => share_in(drop.parts, wanted.dye))
}

spec fn has_only_dyes_of(drop: Composition, target: Target) -> Bool {
  every part in drop.parts {
    any wanted in target.ingredients { wanted.dye == part.dye }
  }
}

spec fn is_allowed(range: Allowed, wanted: Ingredient, target: Target) -> Bool {
  every share in 0..=whole {
    is_close(share, wanted, target) == (range.low <= share <= range.high)
  }
}

spec fn are_allowed(allowed: [Allowed], target: Target) -> Bool {
  allowed.size == target.ingredients.size
    and every i, wanted in target.ingredients { is_allowed(allowed[i], wanted, target) }
}

// The least and the greatest numerator of this depth that are in the range.
spec fn lowest(range: Allowed, depth: Depth) -> Int { (range.low + unit(depth) - 1) / unit(depth) }

spec fn highest(range: Allowed, depth: Depth) -> Int { range.high / unit(depth) }

spec fn can_fill(allowed: [Allowed], depth: Depth) -> Bool {
  (every range in allowed { lowest(range, depth) <= highest(range, depth) })
    and allowed.sum(range => lowest(range, depth)) <= 1 << depth
    and allowed.sum(range => highest(range, depth)) >= 1 << depth
}

spec fn is_quota(
  given: Quota,
  wanted: Ingredient,
  target: Target,
  range: Allowed,
  depth: Depth,
) -> Bool {
  given.floor * target.total + given.remainder == wanted.weight * (1 << depth)
    and given.remainder < target.total
    and given.low == lowest(range, depth)
    and given.high == highest(range, depth)
}
