import ./samples { pieces, ratio }

test "a mix is the average of its two drops" {
  expect mix(pure(0), pure(2)) == ratio([1, 0, 1])
  expect mix(ratio([1, 0, 1]), ratio([0, 3, 1])) == ratio([2, 3, 3])
  expect mix(pure(1), pure(1)) == pure(1)
}

test "a dye that's absent has no share" {
  drop = ratio([0, 1, 0, 3])
  expect List.filled_by(5, dye => drop.share(dye)) == [0, whole / 4, 0, whole / 4 * 3, 0]
  expect drop.pure_dye() is none and pure(7).pure_dye() == 7
}

test "the depth is that of the longest fraction" {
  expect pure(0).depth() == 0 and ratio([2, 2]).depth() == 1 and ratio([4, 1, 3]).depth() == 3
  expect ratio([1, whole - 1]).depth() == max_depth
}

test "halves, worked by hand" {
  expect ratio([5, 11]).halves() == (pure(1), ratio([5, 3]))
  expect ratio([3, 3, 2]).halves() == (ratio([1, 1]), ratio([1, 1, 2]))
}

test "the halves are shallower, share out the bits, and mix back" (depth: Depth, cuts: List<u64>) {
  drop = ratio(pieces(1 << depth, cuts))
  if drop.parts.size == 1 { return }
  (left, right) = drop.halves()
  expect mix(left, right) == drop
  expect max(left.depth(), right.depth()) == drop.depth() - 1
  for part in drop.parts { expect (left.share(part.dye) & right.share(part.dye)) == 0 }
}

test "a complement undoes a mix" (left_cuts: [u64; 3], right_cuts: [u64; 3]) {
  left = ratio(pieces(16, left_cuts))
  right = ratio(pieces(16, right_cuts))
  expect mix(left, right).complement(left) == right
}

test "there's no complement of a drop that has too much of a dye, or another dye" {
  expect ratio([1, 3]).complement(ratio([5, 3])) is none
  expect ratio([3, 1]).complement(ratio([1, 3])) is none
  expect ratio([1, 0, 1]).complement(ratio([3, 1, 4])) is none
  expect ratio([1, 1]).complement(ratio([3, 4, 1])) is none
}
