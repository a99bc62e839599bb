import random
import ./blend { Blend, Weight, max_drops }
import ./composition
import ./plan { Delivery, Mix }
import ./samples { pieces, target }

test "two blends share a half" {
  schedule = make(order.parse("""
    stock red water
    blend pale 1 drop red 25% water 75% within 1%
    blend deep 1 drop red 75% water 25% within 1%
    """))

  expect schedule.is_shared
  expect schedule.outcome.stock_used == [2, 2] and schedule.stock_if_separate == [3, 3]
}

test "a blend that can't be exact is named" {
  expect make(order.parse("stock a b\nblend third 1 drop a 1 b 2 within 0%")) fails Impossible {
    blend: "third",
  }
}

// A plan for an order that any drop will satisfy. It wastes some of each dye first.
fn wasteful_plan(red_mixes: Int, water_mixes: Int) -> List<Step> {
  [
    :mix(Mix { left: :stock(0), right: :stock(0), times: red_mixes, into: 0 }),
    :mix(Mix { left: :stock(1), right: :stock(1), times: water_mixes, into: 1 }),
    :deliver(Delivery { blend: 0, from: :stock(0), drops: 1 }),
  ]
}

test "the shared plan is dropped if it takes more of any dye, even if it takes less in all" {
  anything = order.parse("stock red water\nblend x 1 drop red 1 water 1 within 100%")
  separate = wasteful_plan(5, 5)
  red_mixes = each(1, 5, 6)
  water_mixes = each(1, 5, 6)
  shared = wasteful_plan(red_mixes, water_mixes)

  schedule = choose(anything, separate, shared)
  expect schedule.is_shared == (red_mixes != 6 and water_mixes != 6)
  expect schedule.steps == if schedule.is_shared { shared } else { separate }
  expect schedule.outcome == dispenser.run(anything, schedule.steps)
  expect schedule.stock_if_separate == [11, 10]
}

// Plans the order, which panics if either plan fails, and checks what no plan should ever exceed: a
// mix is only done for a drop that's needed, so it leaves at most one over.
fn check_plans(dye_count: Int, blends: [Blend]) {
  schedule = make(Order { dyes: List.filled(dye_count, "dye"), blends })
  ordered = blends.sum(blend => blend.drops)
  expect schedule.outcome.delivered.sum(drops => drops.count) == ordered
  expect schedule.outcome.wells.all(drops => drops.count <= 1)
  expect schedule.outcome.stock_used.sum() <= schedule.stock_if_separate.sum()
}

type Cuts = List<u64> where it.size <= 11
type Scale = Int where 0 <= it <= 17
data Sample { total: Weight, cuts: Cuts, drops_scale: Scale, tolerance_scale: Scale }
type Samples = List<Sample> where it.size <= 8

test "orders of up to twelve dyes are planned, at any depth and in any quantity" (
  samples: Samples,
) {
  check_plans(12, samples.map(sample => Blend {
    name: "blend",
    drops: 3.pow(2 * sample.drops_scale),
    target: target(pieces(sample.total, sample.cuts), 10.pow(sample.tolerance_scale)),
  }))
}

// Unrelated deep blends hardly ever share, so these are a few units apart in their last bits.
test "deep blends that are nearly the same are planned" (seed: u32) {
  var rng = random.new(seed)
  dye_count = 2 + rng.below(5)
  base = pieces(1 << (50 + rng.below(10)), List.filled_by(dye_count - 1, _ => rng.next()))
  check_plans(dye_count, List.filled_by(12, _ => {
    var weights = copy base
    (from, to) = (rng.below(dye_count), rng.below(dye_count))
    moved = min(rng.below(5), weights[from])
    weights[from] -= moved
    weights[to] += moved
    Blend { name: "blend", drops: 1 + rng.below(3), target: target(weights, 0) }
  }))
}

test "the deepest fractions are planned, in the largest quantity" {
  drops = each(1, 2, 3, max_drops / 2)
  faint = target([1, 17, 999_999_999_999_999_001], 1)
  expect fractions.shortest(faint)?.depth() == composition.max_depth
  check_plans(7, [
    Blend { name: "faint", drops, target: faint },
    Blend { name: "even", drops, target: target([1, 1, 1, 4, 2, 3, 5], 1) },
  ])
}
