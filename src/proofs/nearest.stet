// Why rounding gives the nearest fractions of a depth. None of this runs.
part of fractions

// The smallest share that a fraction of this depth can have.
spec fn unit(depth: Depth) -> Int { 1 << (max_depth - depth) }

spec fn quotient(wanted: Ingredient, target: Target, size: Int) -> Int {
  wanted.weight * size / target.total
}

spec fn remainder(wanted: Ingredient, target: Target, size: Int) -> Int {
  wanted.weight * size % target.total
}

// A drop's share of each of the target's dyes.
spec fn shares_of(drop: Composition, target: Target) -> [Int] {
  target.ingredients.map(wanted => share_in(drop.parts, wanted.dye))
}

spec fn has_only_dyes_of(drop: Composition, target: Target) -> Bool {
  every part in drop.parts {
    any wanted in target.ingredients { wanted.dye == part.dye }
  }
}

// There's a share of this depth for each of the target's dyes.
spec fn are_shares(shares: [Int], target: Target, depth: Depth) -> Bool {
  shares.size == target.ingredients.size
    and every share in shares { share >= 0 and share % unit(depth) == 0 }
}

// The shares fill a drop, and no two errors are more than a unit apart. So a unit that's moved from
// one dye to another leaves the second with at least the error that the first had.
spec fn is_balanced(shares: [Int], target: Target, depth: Depth) -> Bool {
  step = unit(depth) * target.total
  are_shares(shares, target, depth)
    and shares.sum() == whole
    and (every i, wanted in target.ingredients {
      -step <= error(shares[i], wanted, target) <= step
    })
    and every i in 0..shares.size {
      every j in 0..shares.size {
        error(shares[i], target.ingredients[i], target)
          <= error(shares[j], target.ingredients[j], target) + step
      }
    }
}

// Rounding down loses less than one from each dye.
proof fn few_are_missing(floors: [Int], target: Target, size: Int) {
  require floors.size == target.ingredients.size, 0 < size <= whole
  require every i, wanted in target.ingredients { floors[i] == quotient(wanted, target, size) }
  claim 0 <= size - floors.sum() <= floors.size

  remainders_add_up(floors, target, size, floors.size)
}

proof fn remainders_add_up(floors: [Int], target: Target, size: Int, count: Int) {
  require floors.size == target.ingredients.size, 0 < size <= whole, 0 <= count <= floors.size
  require every i, wanted in target.ingredients { floors[i] == quotient(wanted, target, size) }

  spec weight = target.ingredients[..count].sum(wanted => wanted.weight)
  claim 0 <= weight * size - floors[..count].sum() * target.total <= count * target.total

  if count > 0 { remainders_add_up(floors, target, size, count - 1) }
}

proof fn rounding_is_balanced(numerators: [Int], target: Target, depth: Depth) {
  spec size = 1 << depth
  spec all = target.ingredients

  require numerators.size == all.size, numerators.sum() == size
  require every i, wanted in all { 0 <= numerators[i] - quotient(wanted, target, size) <= 1 }
  require every i in 0..all.size {
    every j in 0..all.size {
      if numerators[i] > quotient(all[i], target, size)
          and numerators[j] == quotient(all[j], target, size) {
        remainder(all[i], target, size) >= remainder(all[j], target, size)
      }
    }
  }

  claim is_balanced(numerators.map(numerator => numerator * unit(depth)), target, depth)

  prove every i, wanted in all {
    numerators[i] * unit(depth) >= 0
      and numerators[i] * unit(depth) % unit(depth) == 0
      and 0 <= remainder(wanted, target, size) * unit(depth) <= unit(depth) * target.total
      and error(numerators[i] * unit(depth), wanted, target)
        == (if numerators[i] > quotient(wanted, target, size) {
          unit(depth) * target.total
        } else {
          0
        }) - remainder(wanted, target, size) * unit(depth)
  } by {
    rounding_error(numerators[i], wanted, target, depth)
  }

  prove every i in 0..all.size {
    every j in 0..all.size {
      error(numerators[i] * unit(depth), all[i], target)
        <= error(numerators[j] * unit(depth), all[j], target) + unit(depth) * target.total
    }
  }
}

proof fn rounding_error(numerator: Int, wanted: Ingredient, target: Target, depth: Depth) {
  spec size = 1 << depth
  spec floor = quotient(wanted, target, size)
  spec lost = remainder(wanted, target, size) * unit(depth)

  require target.ingredients.has(wanted), floor <= numerator <= floor + 1

  claim numerator * unit(depth) >= 0 and numerator * unit(depth) % unit(depth) == 0
  claim 0 <= lost <= unit(depth) * target.total
  claim error(numerator * unit(depth), wanted, target)
    == (if numerator > floor { unit(depth) * target.total } else { 0 }) - lost

  prove size * unit(depth) == whole
}

proof fn error_grows(low: Int, high: Int, wanted: Ingredient, target: Target, depth: Depth) {
  require 0 <= low < high, low % unit(depth) == 0, high % unit(depth) == 0
  claim error(low, wanted, target) + unit(depth) * target.total <= error(high, wanted, target)
}

proof fn some_is_larger(a: [Int], b: [Int], at: Int) {
  require a.size == b.size, 0 <= at < a.size, a[at] < b[at], a.sum() >= b.sum()
  claim any i in 0..a.size { a[i] > b[i] }
}

// If other shares fill a drop and none is too large, then a balanced share isn't too large either.
// Were it above the other share of its dye, another would be below, which has as large an error.
proof fn not_too_large(
  balanced: [Int],
  other: [Int],
  target: Target,
  depth: Depth,
  limit: Int,
  at: Int,
) {
  spec all = target.ingredients

  require is_balanced(balanced, target, depth), are_shares(other, target, depth), 0 <= at < all.size
  require other.sum() >= whole, every i, wanted in all { error(other[i], wanted, target) <= limit }

  claim error(balanced[at], all[at], target) <= limit

  if balanced[at] > other[at] {
    some_is_larger(other, balanced, at)
    prove every i in 0..all.size {
      if other[i] > balanced[i] { error(balanced[at], all[at], target) <= limit }
    } by {
      error_grows(balanced[i], other[i], all[i], target, depth)
    }
  }
}

// The same, from below.
proof fn not_too_small(
  balanced: [Int],
  other: [Int],
  target: Target,
  depth: Depth,
  limit: Int,
  at: Int,
) {
  spec all = target.ingredients

  require is_balanced(balanced, target, depth), are_shares(other, target, depth), 0 <= at < all.size
  require other.sum() <= whole, every i, wanted in all { error(other[i], wanted, target) >= -limit }

  claim error(balanced[at], all[at], target) >= -limit

  if balanced[at] < other[at] {
    some_is_larger(balanced, other, at)
    prove every i in 0..all.size {
      if balanced[i] > other[i] { error(balanced[at], all[at], target) >= -limit }
    } by {
      error_grows(other[i], balanced[i], all[i], target, depth)
    }
  }
}

proof fn shares_fill_a_drop(drop: Composition, target: Target, depth: Depth) {
  require fits(drop.parts, depth), has_only_dyes_of(drop, target)
  claim are_shares(shares_of(drop, target), target, depth)
    and shares_of(drop, target).sum() == whole

  composition.total_by_dyes(drop.parts, target.ingredients, wanted => wanted.dye)
  prove every wanted in target.ingredients {
    share_in(drop.parts, wanted.dye) >= 0 and share_in(drop.parts, wanted.dye) % unit(depth) == 0
  } by {
    composition.found_share(drop.parts, wanted.dye)
  }
}

proof fn balanced_is_as_near(
  drop: Composition,
  other: Composition,
  target: Target,
  depth: Depth,
  limit: Int,
) {
  require is_balanced(shares_of(drop, target), target, depth), has_only_dyes_of(drop, target)
  require fits(other.parts, depth), is_off_by_at_most(other, target, limit)
  claim is_off_by_at_most(drop, target, limit)

  shares_fill_a_drop(other, target, depth)
  prove every i, wanted in target.ingredients {
    -limit <= error(shares_of(drop, target)[i], wanted, target) <= limit
  } by {
    not_too_large(shares_of(drop, target), shares_of(other, target), target, depth, limit, i)
    not_too_small(shares_of(drop, target), shares_of(other, target), target, depth, limit, i)
  }
}

proof fn balanced_is_nearest(drop: Composition, target: Target, depth: Depth) {
  require is_balanced(shares_of(drop, target), target, depth), has_only_dyes_of(drop, target)
  claim is_nearest(drop, target, depth)

  prove every other: Composition {
    every limit: i128 {
      if fits(other.parts, depth) and is_off_by_at_most(other, target, limit) {
        is_off_by_at_most(drop, target, limit)
      }
    }
  } by {
    balanced_is_as_near(drop, other, target, depth, limit)
  }
}
