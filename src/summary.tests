import ./composition { mix }
import ./samples { pieces, ratio, twins }

type InputDepth = Int where 0 <= it < max_depth

// Spreads the dyes out, so that some of them have the same group or the same bit.
fn spread(depth: InputDepth, cuts: [u64], gap: Int) -> Composition {
  ratio(pieces(1 << depth, cuts).flat_map(piece => [piece] + List.filled(gap, 0)))
}

test "a drop that has a complement is never ruled out, and the fingerprint is the complement's" (
  depth: InputDepth,
  left_cuts: List<u64>,
  right_cuts: List<u64>,
) {
  for gap in [0, 3, 7, 63] {
    (left, right) = (spread(depth, left_cuts, gap), spread(depth, right_cuts, gap))
    mixed = Summary(mix(left, right))
    expect mixed.may_have_complement(Summary(left))
    expect mixed.complement_fingerprint(Summary(left)) == Summary(right).fingerprint
  }
}

test "a drop with another dye, or far too much of one, is ruled out" {
  expect not Summary(ratio([1, 1])).may_have_complement(Summary(ratio([64, 63, 1])))
  expect not Summary(ratio([1, 3])).may_have_complement(Summary(ratio([5, 3])))
}

test "similar compositions have different fingerprints" {
  var seen = Set<Int>()
  for a in 0..=32 {
    for b in 0..=32 - a {
      expect seen.add(Summary(ratio([a, b, 32 - a - b])).fingerprint)
    }
  }
}

test "the twins that other tests use do have the same fingerprint" {
  expect Summary(twins.0).fingerprint == Summary(twins.1).fingerprint
}

test "no dye's key is twice another's, which would give many drops the same fingerprint" {
  keys = Set.of(List.filled_by(10_000, dye => key(dye)))
  expect keys.size == 10_000 and not keys.any(each_key => keys.has(2 * each_key % prime))
}
