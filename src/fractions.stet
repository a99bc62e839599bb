// Turns a target's concentrations into binary fractions.
import ./blend { Target }
import ./composition { Composition, Depth, Part, max_depth, whole }

// The shares of one dye that are within the tolerance, including both ends.
data Allowed { low: Int, high: Int }

// Returns the shallowest composition that's within the tolerance, and the nearest of those. There's
// none only if the tolerance is 0 and the target isn't made of binary fractions.
pub fn shortest(target: Target) -> Composition? {
  tested claim if result is some(drop) { target.accepts(drop) } else { target.tolerance == 0 }

  allowed = allowed_shares(target)
  for depth in 0..=max_depth {
    if can_fill_a_drop(allowed, depth) { return nearest(target, depth) }
  }

  none
}

fn allowed_shares(target: Target) -> List<Allowed> {
  slack = target.slack()
  target.ingredients.map(wanted => {
    exact = i128(wanted.weight) * whole
    Allowed {
      low: Int((max(exact - slack, 0) + target.total - 1) / target.total),
      high: Int((exact + slack) / target.total),
    }
  })
}

// Whether each dye has an allowed fraction of this depth, such that they all add up to 1.
fn can_fill_a_drop(allowed: [Allowed], depth: Depth) -> Bool {
  shift = max_depth - depth
  var least = 0, most = i128(0)
  for range in allowed {
    low = (range.low + (1 << shift) - 1) >> shift
    high = range.high >> shift
    if low > high { return false }
    least += low
    most += high
  }

  least <= 1 << depth and most >= 1 << depth
}

// Rounds every dye down, and then rounds up those with the largest remainders until the drop is
// full. That makes the worst error as small as it can be, so if any composition of this depth is
// within the tolerance, this one is.
fn nearest(target: Target, depth: Depth) -> Composition {
  var numerators = List<Int>(), remainders = List<(Int, Size)>()
  for i, wanted in target.ingredients {
    scaled = i128(wanted.weight) * (1 << depth)
    numerators.push(Int(scaled / target.total))
    remainders.push((Int(scaled % target.total), i))
  }

  remainders.sort_by(((remainder, _)) => -remainder)
  for (_, i) in remainders[..(1 << depth) - numerators.sum()] { numerators[i] += 1 }

  var parts = List<Part>()
  for i, wanted in target.ingredients {
    share = numerators[i] << (max_depth - depth)
    if share > 0 { parts.push(Part { dye: wanted.dye, share }) }
  }

  Composition { parts }
}
