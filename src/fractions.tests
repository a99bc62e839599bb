import big { Integer }
import ./blend { Percentage, Weight, hundred_percent }
import ./report_helpers { pinned, report_for }
import ./samples { percent, pieces, ratio, relative_target, target, with_leeways }

test "a tighter tolerance takes more bits" {
  expect shortest(target([30, 70], 30 * percent)) == ratio([0, 1])
  expect shortest(target([30, 70], 5 * percent)) == ratio([1, 3])
  expect shortest(target([30, 70], 5 * percent - 1)) == ratio([5, 11])
  expect shortest(target([30, 70], percent)) == ratio([19, 45])
}

test "in a tie, the dye that comes first in the stock is rounded up" {
  expect shortest(target([1, 1, 1], 5 * percent)) == ratio([6, 5, 5])
}

test "a tolerance of 0 is met only by binary fractions" {
  expect shortest(target([3, 9, 12], 0)) == ratio([1, 3, 4])
  expect shortest(target([1, (1 << 59) - 1], 0)) == ratio([1, (1 << 59) - 1])
  expect shortest(target([1, 2], 0)) is none
}

test "any other tolerance in points can be met" (cuts: List<u64>, tolerance: Percentage) {
  for total in [hundred_percent, hundred_percent - 11, 7] {
    weights = pieces(total, cuts)
    for wanted in [target(weights, 1), target(weights, max(tolerance, 1))] {
      expect shortest(wanted) is some(drop) and wanted.accepts(drop)
    }
  }
}

test "a relative tolerance takes more bits for a fainter dye, up to 60" {
  expect shortest(relative_target([1, 9], 10 * percent)) == ratio([3, 29])
  expect shortest(relative_target([1, 99], 10 * percent)) == ratio([5, 507])

  // 2^-60 is 13.26% less than 10^-18.
  faintest = [1, hundred_percent - 1]
  expect shortest(relative_target(faintest, 14 * percent)) == ratio([1, whole - 1])
  expect shortest(relative_target(faintest, 13 * percent)) is none
}

// The last dye is the rest, and the others have these tolerances in points.
fn shortest_with_rest(weights: [Int], tolerances: [Int]) -> Composition? {
  leeways = tolerances.map(points => blend.Leeway.own(:points(points * percent))) + [:rest]
  shortest(with_leeways(target(weights, 0), leeways))
}

test "with a rest, each other dye takes its own shortest fraction, however deep the others go" {
  expect shortest_with_rest([30, 3, 67], [5, 1]) == ratio([8, 1, 23])
  expect shortest_with_rest([30, 3, 67], [30, 1]) == ratio([0, 1, 31])
}

test "if both 0 and 1 fit, a dye takes the nearer, or 1 at a tie" {
  expect shortest_with_rest([49, 51], [60]) == ratio([0, 1])
  expect shortest_with_rest([50, 50], [60]) == ratio([1, 0])
  expect shortest_with_rest([51, 49], [60]) == ratio([1, 0])
}

test "if those are more than a drop, it takes the nearest, and the rest's error counts" {
  expect shortest_with_rest([50, 3, 47], [50, 1]) == ratio([16, 1, 15])

  // Each dye's own shortest is 1/2, but three dyes need quarters.
  expect shortest_with_rest([33, 33, 33, 1], [20, 20, 20]) == ratio([2, 1, 1, 0])
}

// The largest error of any dye, in units of 1 / (the sum of the numerators × that of the weights).
fn worst_error(numerators: [Int], weights: [Int]) -> Int {
  var worst = 0
  for dye, weight in weights {
    worst = max(worst, (numerators[dye] * weights.sum() - weight * numerators.sum()).abs())
  }

  worst
}

// Tries every way to divide `size` among three dyes.
fn least_error(size: Int, weights: [Int]) -> Int {
  var least = Int.max_value()
  for a in 0..=size {
    for b in 0..=size - a {
      least = min(least, worst_error([a, b, size - a - b], weights))
    }
  }

  least
}

type SmallWeight = Int where 1 <= it <= 100
type WholePercent = Int where 2 <= it <= 70

test "a search of every fraction finds none that's shorter, or as short and nearer" (
  weights: [SmallWeight; 3],
  tolerance: WholePercent,
) {
  wanted = [Int(weights[0]), weights[1], weights[2]]
  var size = 1
  while least_error(size, wanted) * 100 > tolerance * size * wanted.sum() { size *= 2 }

  drop = shortest(target(wanted, tolerance * percent)) else panic("the search found one")
  expect 1 << drop.depth() == size
  numerators = List.filled_by(3, dye => drop.share(dye) / (whole / size))
  expect worst_error(numerators, wanted) == least_error(size, wanted)
}

// The largest error of any dye, in units of 1 / (size × the sum of the weights).
fn wide_error(numerators: [Int], size: Int, weights: [Int]) -> i128 {
  var worst = i128(0)
  for dye, weight in weights {
    worst = max(worst, (i128(numerators[dye]) * weights.sum() - i128(weight) * size).abs())
  }

  worst
}

// Tries every way to round each dye up or down. There are too many fractions to try them all, but
// one of these is off by less than 1 / size in every dye, which no other is.
fn least_rounding_error(size: Int, weights: [Int]) -> i128 {
  floors = weights.map(weight => Int(i128(weight) * size / weights.sum()))
  var least = i128(weights.sum())
  for ups in 0..1 << weights.size {
    if floors.sum() + u64(ups).count_ones() != size { continue }
    numerators = List.filled_by(weights.size, dye => floors[dye] + ((ups >> dye) & 1))
    least = min(least, wide_error(numerators, size, weights))
  }

  least
}

// The tightest tolerance that some fractions of this depth are within.
fn tightest_tolerance(depth: Int, weights: [Int]) -> Int {
  error = Integer.from_i128(least_rounding_error(1 << depth, weights)).mul_int(hundred_percent)
  scale = Integer.from_int(weights.sum()).shl(depth)
  error.div_rounded(scale, :up)?.to_int() else panic("it's at most 100%")
}

type Cuts = List<u64> where it.size <= 7

test "with up to eight dyes, each depth is used down to its tightest tolerance, and no further" (
  total: Weight,
  cuts: Cuts,
) {
  weights = pieces(total, cuts)
  tightest = List.filled_by(max_depth + 1, depth => tightest_tolerance(depth, weights))
  for tolerance in Set.of(tightest.flat_map(limit => [limit, max(limit - 1, 0)])) {
    found = shortest(target(weights, tolerance))
    expect found?.depth() == tightest.find_where(limit => limit <= tolerance)

    drop = found else continue
    size = 1 << drop.depth()
    numerators = List.filled_by(weights.size, dye => drop.share(dye) / (whole / size))
    expect wide_error(numerators, size, weights) == least_rounding_error(size, weights)
  }
}

test "a relative tolerance holds a faint dye as well as a strong one" {
  printed = report_for("""
    stock dye water
    blend tenth 2 drops dye 1 water 9 within 10%rel
    blend hundredth 2 drops dye 1 water 99 within 10%rel
    blend edge 1 drop dye 1 water 4 within 25.0%rel
    """)

  expect printed.contains("dye 3/32 = 9.375% (wanted 1 in 10)")
  expect printed.contains("dye 5/512 = 0.9765625% (wanted 1 in 100)")
  expect printed == pinned("relative_tolerance")
}

test "a dye's own tolerance may be looser or tighter than the blend's" {
  printed = report_for("""
    stock red blue gold water
    blend tint 2 drops red 1 blue 1 gold 1 water 47 within 60%rel except water 10%
    blend dusk 2 drops water 37.5% blue 37.5% red 25% within 20% except red 0%
    """)

  expect printed.contains("water 29/32 = 90.625% (wanted 47 in 50, within 10%)")
  expect printed.contains("red 1/4 = 25% (wanted 25%, within 0%)")
  expect printed == pinned("own_tolerances")
}

test "jade holds its gold closely, and is made up with water" {
  printed = report_for("""
    stock blue gold water
    blend jade 2 drops blue 30% gold 0.5% water rest within 2% except gold 5%rel
    """)

  expect printed.contains("gold 5/1024 = 0.48828125% (wanted 0.5%, within 5%rel)")
  expect printed.contains("water 699/1024 = 68.26171875% (wanted 69.5%, the rest)")
  expect printed == pinned("jade")
}

test "the rest may get nothing, or everything" {
  printed = report_for("""
    stock red blue gold water
    blend full 2 drops red 49% blue 45% gold 5% water rest within 6% except gold 25%rel
    blend bold 1 drop water rest red 50% within 50%
    blend clear 1 drop water rest within 0%
    """)

  expect printed.contains("water 0 = 0% (wanted 50%, the rest)")
  expect printed.contains("water 1 = 100% (wanted 100%, the rest)")
  expect printed == pinned("rest_gets_nothing_or_all")
}
