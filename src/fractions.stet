// Turns a target's concentrations into binary fractions.
part fractions_rules, proofs/nearest, proofs/shortest

import ./blend { Ingredient, Target, is_close, is_slack, is_within_tolerance }
import ./composition {
  Composition, Depth, Part, are_in_order, fits, max_depth, share_in, total, whole,
}
import ./rounding { Quota }

// The shares of one dye that are within its tolerance, including both ends.
data Allowed { low: Int, high: Int } where 0 <= low <= whole, 0 <= high <= 2 * whole

// Returns the shallowest composition that's within the tolerance. If there are several, it's the
// one that's made up with the rest, or else the nearest.
pub fn shortest(target: Target) -> Composition? {
  claim never panics
  claim terminates
  claim if result is some(drop) { is_shortest(drop, target) } else { is_impossible(target) }

  allowed = allowed_shares(target)
  for depth in 0..max_depth + 1 {
    invariant every other: Composition {
      if is_within_tolerance(other, target) { other.depth() >= depth }
    }

    if can_fill_a_drop(allowed, depth) {
      drop = made_up_with_rest(target, allowed) else return nearest(target, allowed, depth)
      proof made_up_fits(drop, allowed, target, depth)
      return drop
    }

    // Any drop of this depth that was within the tolerance would have shown a way to fill one.
    prove every other: Composition {
      if is_within_tolerance(other, target) and fits(other.parts, depth) {
        can_fill(allowed, depth)
      }
    } by {
      filling_is_needed(other, allowed, target, depth)
    }
  }

  proof deepest_is_enough(allowed, target)
  none
}

fn allowed_shares(target: Target) -> List<Allowed> {
  claim never panics
  claim are_allowed(result, target)

  slacks = target.slacks()
  List.filled_by(slacks.size, i => allowed_share(target.ingredients[i], target, slacks[i]))
}

fn allowed_share(wanted: Ingredient, target: Target, slack: i128) -> Allowed {
  proved require wanted.weight <= target.total and is_slack(slack, wanted, target)
  claim never panics
  claim is_allowed(result, wanted, target)

  exact = i128(wanted.weight) * whole
  Allowed {
    low: Int((max(exact - slack, 0) + target.total - 1) / target.total),
    high: Int((exact + slack) / target.total),
  }
}

// The least and the greatest numerator of this depth that are allowed. If none is, they cross.
fn Allowed.numerators(self, depth: Depth) -> (Int, Int) {
  claim result.0 == lowest(self, depth) and result.1 == highest(self, depth)

  shift = max_depth - depth
  ((@low + (1 << shift) - 1) >> shift, @high >> shift)
}

// Whether each dye has an allowed fraction of this depth, such that they all add up to 1.
fn can_fill_a_drop(allowed: [Allowed], depth: Depth) -> Bool {
  claim never panics
  claim result == can_fill(allowed, depth)

  var least = i128(0), most = i128(0)
  for at, range in allowed {
    invariant least == allowed[..at].sum(done => lowest(done, depth))
    invariant most == allowed[..at].sum(done => highest(done, depth))

    (low, high) = range.numerators(depth)
    if low > high { return false }
    least += low
    most += high
  }

  least <= 1 << depth and most >= 1 << depth
}

// Gives each other dye its own shortest share, and the rest what's left. Returns none if there's no
// rest, or if those shares are more than a drop.
fn made_up_with_rest(target: Target, allowed: [Allowed]) -> Composition? {
  proved require are_allowed(allowed, target) and every range in allowed { range.low <= range.high }
  claim never panics
  claim terminates
  claim if result is some(drop) {
    is_within_tolerance(drop, target) and is_made_up_with_rest(drop, target)
  } else {
    cannot_be_made_up(target)
  }

  rest = try target.ingredients.find_where(wanted => wanted.leeway is :rest)
  var shares = List.filled_by(allowed.size, i => {
    if i == rest { 0 } else { shortest_share(target.ingredients[i], target, allowed[i]) }
  })

  proof only_one_rest(target, rest)
  prove are_own_shortest(shares, target)
  var left = i128(whole)
  for share in shares { left -= share }
  if left < 0 { return none }

  shares[rest] = Int(left)
  compose(target, shares)
}

// Returns the shortest fraction that's within a dye's tolerance, which there has to be. Only 0 and
// 1 can tie, since any other two that are as short have a shorter one between them.
fn shortest_share(wanted: Ingredient, target: Target, range: Allowed) -> Int {
  proved require is_allowed(range, wanted, target) and range.low <= range.high
  proved require wanted.weight <= target.total
  claim never panics
  claim is_own_shortest(result, wanted, target)

  if range.high >= whole and 2 * wanted.weight >= target.total { return whole }
  for depth in 0..max_depth {
    // No shorter fraction is in the range.
    invariant every shorter in 0..depth { lowest(range, shorter) > highest(range, shorter) }

    (low, high) = range.numerators(depth)
    if low <= high {
      proof first_is_shortest(range, depth)
      return low << (max_depth - depth)
    }
  }

  range.low
}

// Returns the nearest composition of this depth in which every dye has an allowed share.
fn nearest(target: Target, allowed: [Allowed], depth: Depth) -> Composition {
  proved require are_allowed(allowed, target) and can_fill(allowed, depth)
  claim never panics
  claim terminates
  claim fits(result.parts, depth) and is_within_tolerance(result, target)
  claim is_nearest(result, target, depth)

  quotas =
    List.filled_by(allowed.size, i => { quota(target.ingredients[i], target, allowed[i], depth) })

  prove are_quotas(quotas, allowed, target, depth)
  proof quotas_add_up(quotas, allowed, target, depth)
  numerators = rounding.round(quotas, 1 << depth)
  shares = numerators.map(numerator => numerator << (max_depth - depth))
  prove shares == numerators.map(numerator => numerator * unit(depth))
  proof rounding_is_balanced(numerators, quotas, allowed, target, depth)
  drop = compose(target, shares)
  proof balanced_is_nearest(drop, allowed, target, depth)
  drop
}

// The numerator that a dye would ideally have at this depth, and those that it may have.
fn quota(wanted: Ingredient, target: Target, range: Allowed, depth: Depth) -> Quota {
  proved require wanted.weight <= target.total and lowest(range, depth) <= highest(range, depth)
  claim never panics
  claim is_quota(result, wanted, target, range, depth)

  scaled = i128(wanted.weight) * (1 << depth)
  (low, high) = range.numerators(depth)
  Quota { floor: Int(scaled / target.total), remainder: Int(scaled % target.total), low, high }
}

// Makes the drop that has these shares of the target's dyes.
fn compose(target: Target, shares: [Int]) -> Composition {
  proved require shares.size == target.ingredients.size and shares.sum() == whole
  proved require every share in shares { share >= 0 }
  claim never panics
  claim shares_of(result, target) == shares and has_only_dyes_of(result, target)

  var parts = List<Part>()
  for i, wanted in target.ingredients {
    invariant are_in_order(parts) and total(parts) == shares[..i].sum()
    invariant every part in parts { i > 0 and part.dye <= target.ingredients[i - 1].dye }
    invariant every k in 0..i { share_in(parts, target.ingredients[k].dye) == shares[k] }

    prove share_in(parts, wanted.dye) == 0
    if shares[i] > 0 { parts.push(Part { dye: wanted.dye, share: shares[i] }) }
  }

  Composition { parts }
}
