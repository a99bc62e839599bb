import ./samples { percent, ratio, relative_target, target, with_leeways }

test "the tolerance includes its ends, and nothing past them" {
  for weights in [[30, 70], [20, 80], [30 * percent, 70 * percent]] {
    expect target(weights, 5 * percent).accepts(ratio([1, 3]))
    expect not target(weights, 5 * percent - 1).accepts(ratio([1, 3]))
  }
}

test "a tolerance of 0 asks for the exact blend" {
  expect target([1, 3], 0).accepts(ratio([1, 3]))
  expect not target([1, 3], 0).accepts(ratio([whole / 4 + 1, whole / 4 * 3 - 1]))
}

test "every dye has to be close, and not just the first" {
  expect not target([2, 1, 1], 10 * percent).accepts(ratio([4, 1, 3]))
}

test "a dye that's left out is never allowed, but a faint one may be missing" {
  expect not target([1, 0, 1], 100 * percent).accepts(ratio([511, 1, 512]))
  expect target([1, 99], 2 * percent).accepts(ratio([0, 1]))
}

test "a relative tolerance is a part of each dye's own strength, and includes its ends" {
  // 1/4 is a quarter more than 1 in 5, and a quarter less than 1 in 3.
  weights = each([1, 4], [1, 2])
  expect relative_target(weights, 25 * percent).accepts(ratio([1, 3]))
  expect not relative_target(weights, 25 * percent - 1).accepts(ratio([1, 3]))
}

test "a faint dye may be missing at 100%rel, and at nothing less" {
  weights = [1, hundred_percent - 1]
  expect relative_target(weights, 100 * percent).accepts(ratio([0, 1]))
  expect not relative_target(weights, 100 * percent - 1).accepts(ratio([0, 1]))
}

test "a dye's own tolerance replaces the blend's, whether it's tighter or looser" {
  // The first dye is 10 points off, and the others are 5.
  drop = ratio([2, 1, 1])
  for usual in [5 * percent, 50 * percent] {
    for own in [Tolerance.points(10 * percent), :relative(25 * percent)] {
      expect with_leeways(target([4, 3, 3], usual), [:own(own), :usual, :usual]).accepts(drop)
    }

    tighter = Leeway.own(:points(10 * percent - 1))
    expect not with_leeways(target([4, 3, 3], usual), [tighter, :usual, :usual]).accepts(drop)
  }
}

test "any strength of the rest will do, even none" {
  wanted = with_leeways(target([1, 1, 2], 0), [:usual, :own(:points(100 * percent)), :rest])
  expect wanted.accepts(ratio([1, 3, 0])) and wanted.accepts(ratio([1, 0, 3]))
  expect not wanted.accepts(ratio([0, 2, 2]))
}
