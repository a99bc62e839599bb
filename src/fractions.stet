// Turns a target's concentrations into binary fractions.
part proofs/fractions

import ./blend { Ingredient, Target, is_within_tolerance }
import ./composition {
  Composition, Depth, Part, are_in_order, fits, max_depth, share_in, total, whole,
}

// The shares of one dye that are within the tolerance, including both ends.
data Allowed { low: Int, high: Int }

// Returns the shallowest composition that's within the tolerance, and the nearest of those. There's
// none only if the tolerance is 0 and the target isn't made of binary fractions.
pub fn shortest(target: Target) -> Composition? {
  tested claim if result is some(drop) { target.accepts(drop) } else { target.tolerance == 0 }

  allowed = allowed_shares(target)
  for depth in 0..=max_depth {
    if can_fill_a_drop(allowed, depth) { return nearest(target, depth) }
  }

  none
}

fn allowed_shares(target: Target) -> List<Allowed> {
  slack = target.slack()
  target.ingredients.map(wanted => {
    exact = i128(wanted.weight) * whole
    Allowed {
      low: Int((max(exact - slack, 0) + target.total - 1) / target.total),
      high: Int((exact + slack) / target.total),
    }
  })
}

// Whether each dye has an allowed fraction of this depth, such that they all add up to 1.
fn can_fill_a_drop(allowed: [Allowed], depth: Depth) -> Bool {
  shift = max_depth - depth
  var least = 0, most = i128(0)
  for range in allowed {
    low = (range.low + (1 << shift) - 1) >> shift
    high = range.high >> shift
    if low > high { return false }
    least += low
    most += high
  }

  least <= 1 << depth and most >= 1 << depth
}

// By how much a share is too large, in units of 1 / (whole × the target's total).
pub spec fn error(share: Int, wanted: Ingredient, target: Target) -> Int {
  share * target.total - wanted.weight * whole
}

// No dye of the target is off by more than `limit`, and the drop has no other dye.
pub spec fn is_off_by_at_most(drop: Composition, target: Target, limit: Int) -> Bool {
  (every wanted in target.ingredients {
    -limit <= error(share_in(drop.parts, wanted.dye), wanted, target) <= limit
  })
    and (every part in drop.parts {
      any wanted in target.ingredients { wanted.dye == part.dye }
    })
}

// No composition of this depth has a smaller worst error.
pub spec fn is_nearest(drop: Composition, target: Target, depth: Depth) -> Bool {
  every other: Composition {
    every limit: i128 {
      if fits(other.parts, depth) and is_off_by_at_most(other, target, limit) {
        is_off_by_at_most(drop, target, limit)
      }
    }
  }
}

// Returns the composition of this depth whose worst error is the smallest, so if any is within the
// tolerance, this one is.
fn nearest(target: Target, depth: Depth) -> Composition {
  claim never panics
  claim terminates
  claim fits(result.parts, depth) and has_only_dyes_of(result, target)
  claim is_balanced(shares_of(result, target), target, depth)
  claim is_nearest(result, target, depth)

  numerators = round(target, depth)
  spec shares = numerators.map(numerator => numerator * unit(depth))
  var parts = List<Part>()
  for i, wanted in target.ingredients {
    invariant are_in_order(parts) and fits(parts, depth) and total(parts) == shares[..i].sum()
    invariant every part in parts {
      any k in 0..i { target.ingredients[k].dye == part.dye }
    }

    invariant every part in parts { i > 0 and part.dye <= target.ingredients[i - 1].dye }
    invariant every k in 0..i { share_in(parts, target.ingredients[k].dye) == shares[k] }

    prove 0 <= shares[i] <= whole and shares[i] == numerators[i] << (max_depth - depth)
    prove share_in(parts, wanted.dye) == 0
    share = numerators[i] << (max_depth - depth)
    if share > 0 { parts.push(Part { dye: wanted.dye, share }) }
  }

  drop = Composition { parts }
  prove shares_of(drop, target) == shares
  proof balanced_is_nearest(drop, target, depth)
  drop
}

// Rounds every dye down, and then rounds up those with the largest remainders until the drop is
// full. Returns each dye's numerator.
fn round(target: Target, depth: Depth) -> List<Int> {
  claim never panics
  claim terminates
  claim is_balanced(result.map(numerator => numerator * unit(depth)), target, depth)

  size = 1 << depth
  var numerators = List<Int>(), remainders = List<(Int, Size)>()
  for i, wanted in target.ingredients {
    invariant numerators.size == i and remainders.size == i
    invariant every k in 0..i {
      numerators[k] == quotient(target.ingredients[k], target, size)
        and remainders[k].0 == remainder(target.ingredients[k], target, size)
        and remainders[k].1 == k
    }

    scaled = i128(wanted.weight) * size
    proof division_fits(wanted, target, size)
    numerators.push(Int(scaled / target.total))
    remainders.push((Int(scaled % target.total), i))
  }

  proof few_are_missing(numerators, target, size)
  prove every k in 0..numerators.size {
    0 <= numerators[k] <= size and 0 <= remainders[k].0 < target.total
  } by {
    division_fits(target.ingredients[k], target, size)
  }

  spec floors = numerators
  spec unsorted = remainders
  remainders.sort_by(((left_over, _)) => -left_over)
  prove every pair in remainders { pair.1 < floors.size and pair == unsorted[pair.1] }
  prove remainders.all_distinct(pair => pair.1) by {
    permutation_distinct(remainders, unsorted, pair => pair.1)
  }

  missing = size - numerators.sum()
  for rank, (_, i) in remainders[..missing] {
    invariant numerators.size == floors.size and numerators.sum() == floors.sum() + rank
    invariant every k, pair in remainders {
      numerators[pair.1] == floors[pair.1] + if k < rank { 1 } else { 0 }
    }

    numerators[i] += 1
  }

  prove every k in 0..floors.size { remainders.has(unsorted[k]) }
  prove every k in 0..floors.size { floors[k] <= numerators[k] <= floors[k] + 1 }
  prove every j in 0..floors.size {
    every k in 0..floors.size {
      if numerators[j] > floors[j] and numerators[k] == floors[k] { unsorted[j].0 >= unsorted[k].0 }
    }
  }

  proof rounding_is_balanced(numerators, target, depth)
  numerators
}
