import random
import ./samples { pieces, ratio, twins }

// NOTES.md gives this number. It's written again here so that the code's can't change unnoticed.
const promised_window = 256

// The plain version builds every complement, and counts the bits of its whole tree.
type PlainSpares { drops: List<(Composition, Well)> = [] }

fn PlainSpares.position(self, contents: Composition) -> Int? {
  @drops.find_where(drop => drop.0 == contents)
}

fn PlainSpares.remove(edit self, contents: Composition) -> Well? {
  @drops.swap_remove(try @position(contents)).1
}

fn PlainSpares.remove_best_side(edit self, wanted: Composition) -> Shortcut? {
  var best: (Int, Shortcut)? = none, best_cost = tree_cost(wanted)
  for at in reverse max(@drops.size - promised_window, 0)..@drops.size {
    other_side = wanted.complement(@drops[at].0) else continue
    is_spare = @position(other_side) is not none
    cost = if is_spare { 0 } else { tree_cost(other_side) }
    if (is_spare or is_simpler(other_side, wanted)) and cost < best_cost {
      best = (at, Shortcut { well: @drops[at].1, other_side })
      best_cost = cost
    }
  }

  (position, shortcut) = try best
  _ = @drops.swap_remove(position)
  shortcut
}

fn bits(share: Int) -> Int { u64(share).count_ones() }

fn tree_cost(contents: Composition) -> Int { contents.parts.sum(part => bits(part.share)) }

fn is_simpler(other_side: Composition, wanted: Composition) -> Bool {
  other_side.depth() < wanted.depth()
    and other_side.parts.all(part => bits(part.share) <= bits(wanted.share(part.dye)))
}

// Asks both versions for random drops, as the planner would, and returns how many are left spare.
fn compare(seed: Int, dye_count: Int, max_bits: Int, rounds: Int) -> Int {
  var rng = random.new(seed), fast = Spares.new(), plain = PlainSpares {}
  for well in 0..rounds {
    cuts = List.filled_by(dye_count - 1, _ => rng.next())
    wanted = ratio(pieces(2 << rng.below(max_bits), cuts))
    if wanted.parts.size == 1 { continue }
    found = plain.remove(wanted)
    expect fast.remove(wanted) == found
    if found is not none { continue }

    if rng.below(3) == 0 {
      expect fast.remove_best_side(wanted) == plain.remove_best_side(wanted)
    }

    fast.add(wanted, well)
    plain.drops.push((wanted, well))
  }

  plain.drops.size
}

test "the search agrees with a plain version" (seed: u32) {
  _ = compare(seed, dye_count: 2 + seed % 10, max_bits: 6, rounds: 60)
}

test "it also agrees when there are more spares than it tries" {
  expect compare(1, dye_count: each(3, 5, 70), max_bits: 9, rounds: 1000) > promised_window
}

// One spare that's half of `ratio([1, 3, 4])`, and then others of dyes that it doesn't have.
fn useful_spare_before(others: Int) -> Spares {
  var spares = Spares.new()
  spares.add(ratio([1, 3]), 0)
  for well in 1..=others { spares.add(ratio([0, 0, 0, well, 4096 - well]), well) }
  spares
}

test "one side of a mix is looked for among the last 256 spares, and no more" {
  var within_reach = useful_spare_before(255), too_old = useful_spare_before(256)
  expect within_reach.remove_best_side(ratio([1, 3, 4]))
    == Shortcut { well: 0, other_side: ratio([0, 0, 1]) }
  expect too_old.remove_best_side(ratio([1, 3, 4])) is none
}

test "an exact match is found however old it is" {
  var spares = useful_spare_before(4000)
  expect spares.remove(ratio([1, 3])) == 0
  expect spares.remove(ratio([1, 3])) is none
}

test "a spare isn't taken for another drop with the same fingerprint" {
  var spares = Spares.new()
  spares.add(twins.0, 0)
  expect spares.remove(twins.1) is none

  spares.add(twins.1, 1)
  expect spares.remove(twins.0) == 0 and spares.remove(twins.0) is none
  expect spares.remove(twins.1) == 1 and spares.remove(twins.1) is none
}

test "rolling back forgets a displaced spare too" {
  var spares = Spares.new()
  spares.add(twins.0, 0)
  spares.add(twins.1, 1)
  spares.roll_back()
  expect spares.remove(twins.0) is none and spares.remove(twins.1) is none
}

test "rolling back returns the spares that were used, displaced or not" {
  var spares = Spares.new()
  spares.add(twins.0, 0)
  spares.add(twins.1, 1)
  spares.commit()
  for _ in 0..2 {
    expect spares.remove(twins.0) == 0 and spares.remove(twins.1) == 1
    spares.roll_back()
  }
}

test "rolling back leaves each spare as far within reach as it was" {
  var within_reach = useful_spare_before(255), too_old = useful_spare_before(256)
  within_reach.commit()
  expect within_reach.remove(ratio([1, 3])) == 0
  for well in 256..600 { within_reach.add(ratio([0, 0, 0, well, 4096 - well]), well) }
  within_reach.roll_back()
  expect within_reach.remove_best_side(ratio([1, 3, 4]))?.well == 0

  too_old.commit()
  expect too_old.remove(ratio([1, 3])) == 0
  too_old.roll_back()
  expect too_old.remove_best_side(ratio([1, 3, 4])) is none
}

test "another plan's spares are added in their new wells, displaced or not" {
  var spares = useful_spare_before(0), other = Spares.new()
  other.add(twins.0, 0)
  other.add(twins.1, 1)
  spares.add_all(other, 5)
  expect spares.remove(twins.0) == 5 and spares.remove(twins.1) == 6
  expect spares.remove(ratio([1, 3])) == 0
}

test "spares of one composition are used newest first, and rolling back returns them all" {
  var spares = Spares.new()
  for well in 0..5 { spares.add(twins.0, well) }
  if each(false, true) { spares.add(twins.1, 5) }
  spares.commit()
  for _ in 0..2 {
    for well in reverse 0..5 { expect spares.remove(twins.0) == well }
    expect spares.remove(twins.0) is none
    spares.roll_back()
  }
}

test "another plan's spares of one composition stay in their order, and are the newer" {
  var spares = useful_spare_before(0), other = Spares.new()
  for well in 0..4 { other.add(ratio([1, 3]), well) }
  spares.add_all(other, 1)
  for well in reverse 0..5 { expect spares.remove(ratio([1, 3])) == well }
}

test "a displaced spare is never one side of a mix, even once the newer one is gone" {
  var spares = useful_spare_before(0)
  spares.add(ratio([1, 3]), 1)
  expect spares.remove_best_side(ratio([1, 3, 4]))?.well == 1
  expect spares.remove_best_side(ratio([1, 3, 4])) is none
  expect spares.remove(ratio([1, 3])) == 0
}
