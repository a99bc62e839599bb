import random
import ./blend { Blend, Weight, max_drops }
import ./composition
import ./report_helpers { pinned, report_for }
import ./samples { pieces, plum_and_mauve, target }

test "two blends share a half" {
  schedule = make(order.parse("""
    stock red water
    blend pale 1 drop red 25% water 75% within 1%
    blend deep 1 drop red 75% water 25% within 1%
    """))

  expect schedule.made_separately.is_empty()
  expect schedule.outcome.stock_used == [2, 2] and schedule.stock_if_separate == [3, 3]
}

test "a blend can be made entirely from another's spare drops" {
  printed = report_for("""
    stock red water
    blend pink  2 drops  red 30% water 70%  within 2%
    blend rose  2 drops  red 4 water 5      within 1%
    """)

  expect printed.contains("deliver 2 from #4 as pink\n  6. mix 1 x (#3 + #2) -> 2 in #5:")
  expect printed == pinned("pink_and_rose")
}

test "a blend that can't be exact is named" {
  expect make(order.parse("stock a b\nblend third 1 drop a 1 b 2 within 0%")) fails Impossible {
    blend: "third",
    must_be_exact: true,
  }
}

fn gradient() -> Text {
  List
    .filled_by(96, i => "blend {i + 1} 1 drop gold {i + 1}% water {99 - i}% within 0.5%")
    .join("\n")
}

fn schedule_for(blends: Str) -> Schedule {
  make(order.parse("stock red blue water gold\n{blends}")) catch e { panic("{e}") }
}

test "one blend that shares badly doesn't stop a gradient from sharing" {
  expect schedule_for(gradient()).outcome.stock_used.sum() == 111
  expect schedule_for(plum_and_mauve).outcome.stock_used.sum() == 6

  schedule = schedule_for(each("{gradient()}\n{plum_and_mauve}", "{plum_and_mauve}\n{gradient()}"))
  expect schedule.outcome.stock_used.sum() == 117 and schedule.stock_if_separate.sum() == 641
  expect schedule.made_separately.map(at => schedule.order.blends[at].name) == ["mauve"]
}

test "the shared plan is dropped if it takes more of any dye, even if it takes less in all" {
  // Each pair saves a drop of both of its dyes, so one with red pays for mauve, even after it.
  dye = each("red", "blue", "water")
  pair = "blend x 1 drop {dye} 1 gold 1 within 0%\nblend y 1 drop {dye} 1 gold 1 within 0%"
  schedule = schedule_for(each("{pair}\n{plum_and_mauve}", "{plum_and_mauve}\n{pair}"))

  expect schedule.made_separately.is_empty() == (dye == "red")
  expect schedule.outcome == dispenser.run(schedule.order, schedule.steps)
  expect schedule.stock_if_separate[0] == if dye == "red" { 4 } else { 2 }
  expect schedule.outcome.stock_used[0] == schedule.stock_if_separate[0]
}

// Plans the order, which panics if any plan fails, and checks what no plan should ever exceed: a
// mix is only done for a drop that's needed, so it leaves at most one over.
fn check_plans(dye_count: Int, blends: [Blend]) {
  schedule = make(Order { dyes: List.filled(dye_count, "dye"), blends })
  ordered = blends.sum(blend => blend.drops)
  expect schedule.outcome.delivered.sum(drops => drops.count) == ordered
  expect schedule.outcome.wells.all(drops => drops.count <= 1)
  for dye, used in schedule.outcome.stock_used { expect used <= schedule.stock_if_separate[dye] }
}

type Cuts = List<u64> where it.size <= 11
type Scale = Int where 0 <= it <= 17
data Sample { total: Weight, cuts: Cuts, drops_scale: Scale, tolerance_scale: Scale }
type Samples = List<Sample> where it.size <= 8

test "orders of up to twelve dyes are planned, at any depth and in any quantity" (
  samples: Samples,
) {
  check_plans(12, samples.map(sample => Blend {
    name: "blend",
    drops: 3.pow(2 * sample.drops_scale),
    target: target(pieces(sample.total, sample.cuts), 10.pow(sample.tolerance_scale)),
  }))
}

// Unrelated deep blends hardly ever share, so these are a few units apart in their last bits.
test "deep blends that are nearly the same are planned" (seed: u32) {
  var rng = random.new(seed)
  dye_count = 2 + rng.below(5)
  base = pieces(1 << (50 + rng.below(10)), List.filled_by(dye_count - 1, _ => rng.next()))
  check_plans(dye_count, List.filled_by(12, _ => {
    var weights = copy base
    (from, to) = (rng.below(dye_count), rng.below(dye_count))
    moved = min(rng.below(5), weights[from])
    weights[from] -= moved
    weights[to] += moved
    Blend { name: "blend", drops: 1 + rng.below(3), target: target(weights, 0) }
  }))
}

test "the deepest fractions are planned, in the largest quantity" {
  drops = each(1, 2, 3, max_drops / 2)
  faint = target([1, 17, 999_999_999_999_999_001], 1)
  expect fractions.shortest(faint)?.depth() == composition.max_depth
  check_plans(7, [
    Blend { name: "faint", drops, target: faint },
    Blend { name: "even", drops, target: target([1, 1, 1, 4, 2, 3, 5], 1) },
  ])
}

test "ordering fewer drops can take more stock" {
  (drops, stock) = each((1, 8), (2, 6))
  schedule = schedule_for("""
    blend p {drops} drops red 5 blue 3 within 0%
    blend q {drops} drops red 21 blue 11 within 0%
    """)

  expect schedule.outcome.stock_used.sum() == stock
}

test "a blend that shares badly is made separately, and named" {
  printed = report_for("""
    stock red blue water
    blend plum 2 drops red 2 blue 1 water 1 within 0%
    blend mauve 1 drop red 3 blue 3 water 2 within 0%
    """)

  expect printed.ends_with("Made separately, since sharing would take more of some dye: mauve\n")
  expect printed == pinned("mauve_made_separately")
}

test "the blends after it still share" {
  printed = report_for("""
    stock red blue water gold
    blend plum 2 drops red 2 blue 1 water 1 within 0%
    blend mauve 1 drop red 3 blue 3 water 2 within 0%
    blend straw 1 drop gold 1 water 1 within 0%
    blend sand 1 drop gold 1 water 1 within 0%
    """)

  expect printed.contains("deliver 1 from #6 as straw\n  10. deliver 1 from #6 as sand\n")
  expect printed.ends_with("Made separately, since sharing would take more of some dye: mauve\n")
  expect printed == pinned("sharing_resumes")
}

test "a later saving pays for it, if sharing throughout then takes no more of any dye" {
  printed = report_for("""
    stock red blue water gold
    blend straw 1 drop gold 1 water 1 within 0%
    blend plum 2 drops red 2 blue 1 water 1 within 0%
    blend mauve 1 drop red 3 blue 3 water 2 within 0%
    blend sand 1 drop gold 1 water 1 within 0%
    blend lilac 1 drop red 3 blue 3 water 2 within 0%
    """)

  expect not printed.contains("Made separately")
  expect printed == pinned("later_saving_pays")
}

test "a blend that reuses its spare can make sharing throughout pay" {
  printed = report_for("""
    stock red blue water
    blend plum 2 drops red 2 blue 1 water 1 within 0%
    blend mauve 1 drop red 3 blue 3 water 2 within 0%
    blend lilac 1 drop red 3 blue 3 water 2 within 0%
    """)

  expect printed.contains("deliver 1 from #5 as mauve\n  8. deliver 1 from #5 as lilac\n")
  expect not printed.contains("Made separately")
  expect printed == pinned("reused_spare_pays")
}

test "an earlier saving pays for extra drops of its own dye, and of no other" {
  printed = report_for("""
    stock red blue water cyan lime gold
    blend amber 1 drop red 1 gold 1 within 0%
    blend ochre 1 drop red 1 gold 1 within 0%
    blend plum 2 drops red 2 blue 1 water 1 within 0%
    blend mauve 1 drop red 3 blue 3 water 2 within 0%
    blend teal 2 drops cyan 2 lime 1 gold 1 within 0%
    blend moss 1 drop cyan 3 lime 3 gold 2 within 0%
    """)

  // Ochre saves red, which mauve needs, and gold, which is no help to moss.
  expect printed.ends_with("Made separately, since sharing would take more of some dye: moss\n")
  expect printed == pinned("earlier_saving_pays")
}

test "later blends use the spares that it passed over, and those that it left" {
  printed = report_for("""
    stock red blue water cyan lime gold
    blend teal 2 drops cyan 2 lime 1 gold 1 within 0%
    blend moss 1 drop cyan 3 lime 3 gold 2 within 0%
    blend plum 2 drops red 2 blue 1 water 1 within 0%
    blend mauve 1 drop red 3 blue 3 water 2 within 0%
    blend sky 1 drop blue 1 water 1 within 0%
    blend lilac 1 drop red 3 blue 3 water 2 within 0%
    """)

  // Plum left #6, and mauve left #10.
  expect printed.contains("deliver 1 from #6 as sky\n  16. deliver 1 from #10 as lilac\n")
  expect printed == pinned("spares_of_separate_blends")
}

test "a blend takes only the newest of several spares, and tops up its well" {
  printed = report_for("""
    stock a b c
    blend p 2 drops a 3 b 5 c 8 within 0%
    blend q 1 drop a 3 b 7 c 6 within 0%
    blend r 2 drops a 5 b 15 c 12 within 0%
    blend x0 2 drops a 1 b 1 within 0%
    """)

  // Each of p, q and r leaves a half and half, in #1, #6 and #11.
  expect printed.contains("-> 2 in #11: a 1/2, b 1/2\n  20. deliver 2 from #11 as x0\n")
  expect printed == pinned("newest_spare_topped_up")
}

test "a blend tops up the oldest spare's well, once the newer spares are gone" {
  printed = report_for("""
    stock a b c
    blend p 2 drops a 3 b 5 c 8 within 0%
    blend q 1 drop a 3 b 7 c 6 within 0%
    blend r 2 drops a 5 b 15 c 12 within 0%
    blend h0 1 drop a 1 b 1 within 0%
    blend h1 1 drop a 1 b 1 within 0%
    blend h2 3 drops a 1 b 1 within 0%
    """)

  // Each of p, q and r leaves a half and half, in #1, #6 and #11.
  expect printed.contains("mix 1 x (#13 + #3) -> 2 in #1: a 1/2, b 1/2\n")
  expect printed.contains("deliver 3 from #1 as h2\n")
  expect printed == pinned("oldest_spare_topped_up")
}

test "the spares are used newest first, and none is passed over" {
  printed = report_for(
    """
      stock a b c
      blend p 2 drops a 3 b 5 c 8 within 0%
      blend q 1 drop a 3 b 7 c 6 within 0%
      blend r 2 drops a 5 b 15 c 12 within 0%
      blend h0 1 drop a 1 b 1 within 0%
      blend h1 1 drop a 1 b 1 within 0%
      blend h2 1 drop a 1 b 1 within 0%
      blend h3 1 drop a 1 b 1 within 0%
      """,
    reuse_wells: true,
  )

  // Each of p, q and r leaves a half and half, in #1, #5 and #9.
  expect printed.contains("""
    deliver 1 from #9 as h0
      20. deliver 1 from #5 as h1
      21. deliver 1 from #1 as h2
    """)
  expect printed == pinned("newest_spare_first")
}

test "blends with a rest share, and are made separately, like any others" {
  printed = report_for("""
    stock red blue water
    blend plum 2 drops red 50% blue 25% water rest within 1%rel
    blend mauve 1 drop red 37% blue 38% water rest within 5%rel
    blend sky 1 drop blue 48% water rest within 5%rel
    """)

  expect printed.contains("deliver 1 from #1 as sky\n")
  expect printed.ends_with("Made separately, since sharing would take more of some dye: mauve\n")
  expect printed == pinned("rests_share")
}
