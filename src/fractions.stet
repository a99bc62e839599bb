// Turns a target's concentrations into binary fractions.
part proofs/nearest, proofs/shortest

import ./blend { Ingredient, Target, hundred_percent, is_within_tolerance }
import ./composition {
  Composition, Depth, Part, are_in_order, fits, max_depth, share_in, total, whole,
}

// The shares of one dye that are within the tolerance, including both ends.
data Allowed { low: Int, high: Int } where 0 <= low <= whole, 0 <= high <= 2 * whole

// Returns the shallowest composition that's within the tolerance, and the nearest of those. There's
// none only if the tolerance is 0 and the target isn't made of binary fractions.
pub fn shortest(target: Target) -> Composition? {
  claim never panics
  claim terminates
  claim if result is some(drop) { is_shortest(drop, target) } else { is_impossible(target) }

  allowed = allowed_shares(target)
  for depth in 0..max_depth + 1 {
    invariant every other: Composition {
      if is_within_tolerance(other, target) { other.depth() >= depth }
    }

    if can_fill_a_drop(allowed, depth) {
      drop = nearest(target, depth)
      proof filling_is_enough(drop, allowed, target, depth)
      return drop
    }

    // Any drop of this depth that was within the tolerance would have shown a way to fill one.
    prove every other: Composition {
      if is_within_tolerance(other, target) and fits(other.parts, depth) {
        can_fill(allowed, depth)
      }
    } by {
      filling_is_needed(other, allowed, target, depth)
    }
  }

  proof deepest_is_enough(nearest(target, max_depth), target)
  none
}

// The drop is within the tolerance, no shallower one is, and none as shallow is nearer.
pub spec fn is_shortest(drop: Composition, target: Target) -> Bool {
  is_within_tolerance(drop, target)
    and (every other: Composition {
      if is_within_tolerance(other, target) { drop.depth() <= other.depth() }
    })
    and is_nearest(drop, target, drop.depth())
}

// The target has to be met exactly, and no number of bits will do, even past `max_depth`.
pub spec fn is_impossible(target: Target) -> Bool {
  target.tolerance == 0 and every bits: Size { not is_exact(target, bits) }
}

// Each dye's concentration is a binary fraction with at most this many bits after its point.
pub spec fn is_exact(target: Target, bits: Size) -> Bool {
  every wanted in target.ingredients { wanted.weight * (1 << bits) % target.total == 0 }
}

fn allowed_shares(target: Target) -> List<Allowed> {
  claim never panics
  claim are_allowed(result, target)

  slack = target.slack()
  prove 0 <= slack <= target.total * whole
  target.ingredients.map(wanted => allowed_share(wanted, target, slack))
}

fn allowed_share(wanted: Ingredient, target: Target, slack: i128) -> Allowed {
  proved require wanted.weight <= target.total and 0 <= slack <= target.total * whole
  claim never panics
  claim is_allowed(result, wanted, target, slack)

  exact = i128(wanted.weight) * whole
  Allowed {
    low: Int((max(exact - slack, 0) + target.total - 1) / target.total),
    high: Int((exact + slack) / target.total),
  }
}

// Whether each dye has an allowed fraction of this depth, such that they all add up to 1.
fn can_fill_a_drop(allowed: [Allowed], depth: Depth) -> Bool {
  claim never panics
  claim result == can_fill(allowed, depth)

  shift = max_depth - depth
  var least = i128(0), most = i128(0)
  for at, range in allowed {
    invariant least == allowed[..at].sum(done => lowest(done, depth))
    invariant most == allowed[..at].sum(done => highest(done, depth))

    low = (range.low + (1 << shift) - 1) >> shift
    high = range.high >> shift
    prove low == lowest(range, depth) and high == highest(range, depth)
    if low > high { return false }
    least += low
    most += high
  }

  least <= 1 << depth and most >= 1 << depth
}

// By how much a share is too large, in units of 1 / (whole × the target's total).
pub spec fn error(share: Int, wanted: Ingredient, target: Target) -> Int {
  share * target.total - wanted.weight * whole
}

// No dye of the target is off by more than `limit`, and the drop has no other dye.
pub spec fn is_off_by_at_most(drop: Composition, target: Target, limit: Int) -> Bool {
  (every wanted in target.ingredients {
    -limit <= error(share_in(drop.parts, wanted.dye), wanted, target) <= limit
  })
    and (every part in drop.parts {
      any wanted in target.ingredients { wanted.dye == part.dye }
    })
}

// No composition of this depth has a smaller worst error.
pub spec fn is_nearest(drop: Composition, target: Target, depth: Depth) -> Bool {
  every other: Composition {
    every limit: i128 {
      if fits(other.parts, depth) and is_off_by_at_most(other, target, limit) {
        is_off_by_at_most(drop, target, limit)
      }
    }
  }
}

// Returns the composition of this depth whose worst error is the smallest, so if any is within the
// tolerance, this one is.
fn nearest(target: Target, depth: Depth) -> Composition {
  claim never panics
  claim terminates
  claim fits(result.parts, depth) and has_only_dyes_of(result, target)
  claim is_balanced(shares_of(result, target), target, depth)
  claim is_nearest(result, target, depth)

  numerators = round(target, depth)
  spec shares = numerators.map(numerator => numerator * unit(depth))
  var parts = List<Part>()
  for i, wanted in target.ingredients {
    invariant are_in_order(parts) and fits(parts, depth) and total(parts) == shares[..i].sum()
    invariant every part in parts { i > 0 and part.dye <= target.ingredients[i - 1].dye }
    invariant every k in 0..i { share_in(parts, target.ingredients[k].dye) == shares[k] }

    prove 0 <= shares[i] <= whole and shares[i] == numerators[i] << (max_depth - depth)
    prove share_in(parts, wanted.dye) == 0
    share = numerators[i] << (max_depth - depth)
    if share > 0 { parts.push(Part { dye: wanted.dye, share }) }
  }

  drop = Composition { parts }
  prove shares_of(drop, target) == shares
  proof balanced_is_nearest(drop, target, depth)
  drop
}

// Rounds every dye down, and then rounds up those with the largest remainders until the drop is
// full. Returns each dye's numerator.
fn round(target: Target, depth: Depth) -> List<Int> {
  claim never panics
  claim terminates
  claim is_balanced(result.map(numerator => numerator * unit(depth)), target, depth)

  size = 1 << depth
  var numerators = List<Int>(), remainders = List<(Int, Size)>()
  for i, wanted in target.ingredients {
    invariant numerators.size == i and remainders.size == i
    invariant every k in 0..i {
      numerators[k] == quotient(target.ingredients[k], target, size)
        and remainders[k].0 == remainder(target.ingredients[k], target, size)
        and remainders[k].1 == k
    }

    scaled = i128(wanted.weight) * size
    numerators.push(Int(scaled / target.total))
    remainders.push((Int(scaled % target.total), i))
  }

  proof few_are_missing(numerators, target, size)
  prove every k in 0..numerators.size {
    0 <= numerators[k] <= size and 0 <= remainders[k].0 < target.total
  }

  spec floors = numerators
  spec unsorted = remainders
  remainders.sort_by(((left_over, _)) => -left_over)
  prove every pair in remainders { pair.1 < floors.size and pair == unsorted[pair.1] }

  missing = size - numerators.sum()
  for rank, (_, i) in remainders[..missing] {
    invariant numerators.size == floors.size and numerators.sum() == floors.sum() + rank
    invariant every k, pair in remainders {
      numerators[pair.1] == floors[pair.1] + if k < rank { 1 } else { 0 }
    }

    numerators[i] += 1
  }

  proof rounding_is_balanced(numerators, target, depth)
  numerators
}
