// A blend that the user wants, and the rule for which drops are close enough to it.
import ./composition { Composition, Dye, share_in, whole }

// Percentages are counted in units of 10^-16 %, the finest for which 100% fits in an Int.
pub const hundred_percent = 1_000_000_000_000_000_000

// Leaves room in an Int for the spare drops that come on top of an order.
pub const max_drops = 1_000_000_000_000_000_000

pub type Quantity = Int where 1 <= it <= max_drops
pub type Weight = Int where 1 <= it <= hundred_percent
pub type Percentage = Int where 0 <= it <= hundred_percent

// How far a dye may be off: in percentage points, or as a percentage of its own wanted strength.
pub type Tolerance = points(Percentage) | relative(Percentage)

// Which tolerance applies to a dye: the blend's, one of its own, or none because it's the rest.
pub type Leeway = usual | own(Tolerance) | rest

pub data Ingredient { dye: Dye, weight: Weight, leeway: Leeway = :usual }

// Each ingredient should make up `weight / total` of the blend, give or take its tolerance.
pub data Target { ingredients: List<Ingredient>, total: Weight, tolerance: Tolerance }
  where every i in 1..ingredients.size { ingredients[i - 1].dye < ingredients[i].dye },
    ingredients.sum(ingredient => ingredient.weight) == total,
    ingredients.count(ingredient => ingredient.leeway is :rest) <= 1

pub data Blend { name: Text, drops: Quantity, target: Target }

// The error is |share / whole - weight / total|. It's at most percentage / 100%, or that much of
// weight / total. Both sides are multiplied out.
pub spec fn is_close(share: Int, wanted: Ingredient, target: Target) -> Bool {
  error = (share * target.total - wanted.weight * whole) * hundred_percent
  allowed = match (if wanted.leeway is :own(tolerance) { tolerance } else { target.tolerance }) {
    :points(percentage) => percentage * target.total * whole
    :relative(percentage) => percentage * wanted.weight * whole
  }

  wanted.leeway is :rest or -allowed <= error <= allowed
}

// Each dye of the target is within its tolerance, and the drop has no other dye.
pub spec fn is_within_tolerance(drop: Composition, target: Target) -> Bool {
  (every wanted in target.ingredients {
    is_close(share_in(drop.parts, wanted.dye), wanted, target)
  })
    and (every part in drop.parts {
      any wanted in target.ingredients { wanted.dye == part.dye }
    })
}

// A dye that's held to less than its own strength is never left out.
pub proof fn held_dye_is_present(drop: Composition, target: Target, wanted: Ingredient) {
  require is_within_tolerance(drop, target), target.ingredients.has(wanted)
  claim match target.tolerance_for(wanted) {
    :points(percentage) => percentage * target.total >= wanted.weight * hundred_percent
    :relative(percentage) => percentage == hundred_percent
  } or share_in(drop.parts, wanted.dye) > 0
}

pub fn Target.accepts(self, drop: Composition) -> Bool {
  claim result == is_within_tolerance(drop, self)

  slacks = @slacks()
  for i, wanted in @ingredients {
    error = i128(drop.share(wanted.dye)) * @total - i128(wanted.weight) * whole
    if error.abs() > slacks[i] { return false }
  }

  drop.parts.all(part => position_of(part.dye, @ingredients) is not none)
}

// The dyes that the target lists and the drop has none of, in the stock's order.
pub fn Target.left_out_of(self, drop: Composition) -> List<Dye> {
  claim never panics
  claim every dye: Dye {
    result.has(dye)
      == (share_in(drop.parts, dye) == 0 and any wanted in @ingredients { wanted.dye == dye })
  }

  claim every i in 1..result.size { result[i - 1] < result[i] }

  @ingredients.filter(wanted => drop.share(wanted.dye) == 0).map(wanted => wanted.dye)
}

pub fn Target.tolerance_for(self, wanted: Ingredient) -> Tolerance {
  match wanted.leeway {
    :usual => @tolerance
    :own(tolerance) => tolerance
    :rest => :points(hundred_percent)  // No strength is further off than that.
  }
}

// A share is close if `share * total` differs from `weight * whole` by at most the slack.
pub spec fn is_slack(slack: Int, wanted: Ingredient, target: Target) -> Bool {
  0 <= slack <= target.total * whole and every share in 0..=whole {
    is_close(share, wanted, target)
      == (-slack <= share * target.total - wanted.weight * whole <= slack)
  }
}

pub fn Target.slacks(self) -> List<i128> {
  claim result.size == @ingredients.size
  claim every i, wanted in @ingredients { is_slack(result[i], wanted, self) }

  prove every wanted in @ingredients { wanted.weight <= @total }

  // The blend's tolerance is the same for every dye if it's in points, and it's slow to work out.
  usual = if @tolerance is :points(percentage) { part_of(@total, percentage) } else { none }
  @ingredients.map(wanted => {
    if wanted.leeway is :usual and usual is some(slack) { return slack }
    match @tolerance_for(wanted) {
      :points(percentage) => part_of(@total, percentage)
      :relative(percentage) => part_of(wanted.weight, percentage)
    }
  })
}

fn part_of(weight: Weight, percentage: Percentage) -> i128 {
  claim result == percentage * weight * whole / hundred_percent
  claim 0 <= result <= weight * whole

  // The product of all three needs 180 bits, so it's divided in two steps.
  product = i128(percentage) * weight
  product / hundred_percent * whole + product % hundred_percent * whole / hundred_percent
}

// Whether nothing but the wanted strengths themselves will do.
pub fn Target.must_be_exact(self) -> Bool {
  @ingredients.all(wanted => {
    wanted.leeway is :rest or @tolerance_for(wanted) is :points(0) | :relative(0)
  })
}

// Finds a dye among ingredients that are in the stock's order.
pub fn position_of(dye: Dye, ingredients: [Ingredient]) -> Size? {
  proved require every i in 1..ingredients.size { ingredients[i - 1].dye < ingredients[i].dye }
  claim (result is not none) == any wanted in ingredients { wanted.dye == dye }
  claim if result is some(at) { at < ingredients.size and ingredients[at].dye == dye }

  at = ingredients.partition_point(wanted => wanted.dye < dye)
  if ingredients.get(at) is some(wanted) and wanted.dye == dye { at } else { none }
}
