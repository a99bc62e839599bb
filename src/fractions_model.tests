// Compares the fractions with a slow model, which is written from the rules in README.md and
// NOTES.md, and tries every way to divide a drop.
import random
import ./blend { Leeway, Target, Tolerance }
import ./fractions
import ./samples { percent, ratio, target, with_leeways }

const max_size = 32

// The dye's tolerance is in whole percents. The rest has none.
data Wish { weight: Int, percents: Int, is_relative: Bool, is_rest: Bool = false }

fn total_weight(wishes: [Wish]) -> Int { wishes.sum(wish => wish.weight) }

// In units of 1 / (size × total).
fn Wish.error(self, numerator: Int, size: Int, total: Int) -> Int {
  (numerator * total - @weight * size).abs()
}

fn Wish.allows(self, numerator: Int, size: Int, total: Int) -> Bool {
  base = if @is_relative { @weight } else { total }
  @is_rest or 100 * @error(numerator, size, total) <= @percents * base * size
}

// Lists every way to give `left` to the dyes from `first` on, within their tolerances. Those that
// give more to an earlier dye come first.
fn divisions(wishes: [Wish], size: Int, first: Int, left: Int) -> List<List<Int>> {
  if first == wishes.size {
    return if left == 0 { [[]] } else { [] }
  }

  var all = List<List<Int>>()
  for numerator in reverse 0..=left {
    if not wishes[first].allows(numerator, size, total_weight(wishes)) { continue }
    for others in divisions(wishes, size, first + 1, left - numerator) {
      all.push([numerator] + others)
    }
  }

  all
}

// Returns numerators of `max_size`, or none if it takes a larger denominator.
fn nearest_shortest(wishes: [Wish]) -> List<Int>? {
  for size in [1, 2, 4, 8, 16, max_size] {
    nearest = divisions(wishes, size, 0, size).min_by(numerators => {
      List
        .filled_by(wishes.size, i => wishes[i].error(numerators[i], size, total_weight(wishes)))
        .sorted()
        .reversed()
    })

    if nearest is some(numerators) { return numerators.map(n => n * max_size / size) }
  }

  none
}

// The same for one dye by itself.
fn Wish.own_shortest(self, total: Int) -> Int? {
  for size in [1, 2, 4, 8, 16, max_size] {
    fitting = List.filled_by(size + 1, n => size - n).filter(n => @allows(n, size, total))
    if fitting.min_by(n => @error(n, size, total)) is some(n) { return n * max_size / size }
  }

  none
}

fn model(wishes: [Wish]) -> List<Int>? {
  rest = wishes.find_where(wish => wish.is_rest) else return nearest_shortest(wishes)
  var numerators = List<Int>()
  for wish in wishes {
    numerators.push(if wish.is_rest { 0 } else { try wish.own_shortest(total_weight(wishes)) })
  }

  if numerators.sum() > max_size { return nearest_shortest(wishes) }
  numerators[rest] = max_size - numerators.sum()
  numerators
}

fn Wish.leeway(self) -> Leeway {
  if @is_rest { return :rest }
  :own(if @is_relative { :relative(@percents * percent) } else { :points(@percents * percent) })
}

// Returns whether the model could reach an answer.
fn check(wishes: [Wish]) -> Bool {
  usual = target(wishes.map(wish => wish.weight), 0)
  found = fractions.shortest(with_leeways(usual, wishes.map(wish => wish.leeway())))
  numerators = model(wishes) else {
    if found is some(drop) { expect 1 << drop.depth() > max_size }
    return false
  }

  expect found == ratio(numerators)
  true
}

// Small weights make ties, and uneven ones make faint dyes that force the others to move.
test "the fractions are those that a search finds, for up to five dyes with any tolerances" {
  has_rest = each(false, true)
  var rng = random.new(1), answered = 0
  for _ in 0..4000 {
    var wishes = List.filled_by(1 + rng.below(5), _ => Wish {
      weight: 1 + rng.below([3, 10, 60][rng.below(3)]),
      percents: rng.below([10, 40, 101][rng.below(3)]),
      is_relative: rng.below(2) == 0,
    })

    if has_rest { wishes[rng.below(wishes.size)].is_rest = true }
    if check(wishes) { answered += 1 }
  }

  expect answered >= 2000
}
