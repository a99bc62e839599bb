// Whole reports with --reuse-wells, as the owner gave them, and then some with waste in the way.
import ./report_helpers { report_for }

test "a chain of mixes takes turns in two wells" {
  printed = report_for(
    """
      stock red water
      blend pink 8 drops red 1 water 7 within 0%
      """,
    reuse_wells: true,
  )

  expect printed == """
    Steps
      1. mix 1 x (red + water) -> 2 in #1: red 1/2, water 1/2
      2. mix 2 x (water + #1) -> 4 in #2: red 1/4, water 3/4
      3. mix 4 x (water + #2) -> 8 in #1: red 1/8, water 7/8
      4. deliver 8 from #1 as pink

    Delivered
      pink: 8 drops, within 0%
        red 1/8 = 12.5% (wanted 1 in 8)
        water 7/8 = 87.5% (wanted 7 in 8)

    Waste
      none

    Stock, in drops
      dye    used  delivered  wasted  if separate
      red       1          1       0            1
      water     7          7       0            7

    Used 8 drops of stock: 8 delivered and 0 wasted.
    Sharing saves 0 drops.
    Needs 2 wells.

    """
}

test "without the option, it takes three" {
  printed = report_for("""
    stock red water
    blend pink 8 drops red 1 water 7 within 0%
    """)

  expect printed == """
    Steps
      1. mix 1 x (red + water) -> 2 in #1: red 1/2, water 1/2
      2. mix 2 x (water + #1) -> 4 in #2: red 1/4, water 3/4
      3. mix 4 x (water + #2) -> 8 in #3: red 1/8, water 7/8
      4. deliver 8 from #3 as pink

    Delivered
      pink: 8 drops, within 0%
        red 1/8 = 12.5% (wanted 1 in 8)
        water 7/8 = 87.5% (wanted 7 in 8)

    Waste
      none

    Stock, in drops
      dye    used  delivered  wasted  if separate
      red       1          1       0            1
      water     7          7       0            7

    Used 8 drops of stock: 8 delivered and 0 wasted.
    Sharing saves 0 drops.

    """
}

test "a spare keeps its well until a later blend takes it" {
  printed = report_for(
    """
      stock red blue water
      blend pink 1 drop red 1 water 1 within 0%
      blend plum 8 drops red 31% blue 25% water rest within 2%rel
      blend sky 2 drops blue 1 water 1 within 0%
      """,
    reuse_wells: true,
  )

  expect printed == """
    Steps
      1. mix 1 x (red + water) -> 2 in #1: red 1/2, water 1/2
      2. deliver 1 from #1 as pink
      3. mix 2 x (red + blue) -> 4 in #2: red 1/2, blue 1/2
      4. mix 1 x (#1 + water) -> 2 in #3: red 1/4, water 3/4
      5. mix 2 x (water + #3) -> 4 in #1: red 1/8, water 7/8
      6. mix 4 x (#2 + #1) -> 8 in #3: red 5/16, blue 1/4, water 7/16
      7. deliver 8 from #3 as plum
      8. mix 1 x (blue + water) -> 2 in #1: blue 1/2, water 1/2
      9. deliver 2 from #1 as sky

    Delivered
      pink: 1 drop, within 0%
        red 1/2 = 50% (wanted 1 in 2)
        water 1/2 = 50% (wanted 1 in 2)
      plum: 8 drops, within 2%rel
        red 5/16 = 31.25% (wanted 31%)
        blue 1/4 = 25% (wanted 25%)
        water 7/16 = 43.75% (wanted 44%, the rest)
      sky: 2 drops, within 0%
        blue 1/2 = 50% (wanted 1 in 2)
        water 1/2 = 50% (wanted 1 in 2)

    Waste
      none

    Stock, in drops
      dye    used  delivered  wasted  if separate
      red       3          3       0            4
      blue      3          3       0            3
      water     5          5       0            6

    Used 11 drops of stock: 11 delivered and 0 wasted.
    Sharing saves 2 drops.
    Needs 3 wells.

    """
}

test "a mix that tops up a well still does" {
  printed = report_for(
    """
      stock red blue water
      blend pink 1 drop red 1 blue 1 water 2 within 0%
      blend slate 6 drops red 1 blue 5 water 2 within 0%
      """,
    reuse_wells: true,
  )

  expect printed == """
    Steps
      1. mix 1 x (red + blue) -> 2 in #1: red 1/2, blue 1/2
      2. mix 1 x (water + #1) -> 2 in #2: red 1/4, blue 1/4, water 1/2
      3. deliver 1 from #2 as pink
      4. mix 1 x (#1 + water) -> 2 in #2: red 1/4, blue 1/4, water 1/2
      5. mix 3 x (blue + #2) -> 6 in #1: red 1/8, blue 5/8, water 1/4
      6. deliver 6 from #1 as slate

    Delivered
      pink: 1 drop, within 0%
        red 1/4 = 25% (wanted 1 in 4)
        blue 1/4 = 25% (wanted 1 in 4)
        water 1/2 = 50% (wanted 2 in 4)
      slate: 6 drops, within 0%
        red 1/8 = 12.5% (wanted 1 in 8)
        blue 5/8 = 62.5% (wanted 5 in 8)
        water 1/4 = 25% (wanted 2 in 8)

    Waste
      none

    Stock, in drops
      dye    used  delivered  wasted  if separate
      red       1          1       0            2
      blue      4          4       0            5
      water     2          2       0            3

    Used 7 drops of stock: 7 delivered and 0 wasted.
    Sharing saves 3 drops.
    Needs 2 wells.

    """
}

test "the waste is listed by the new numbers" {
  printed = report_for(
    """
      stock red blue water
      blend sky 3 drops blue 50% water 50% within 1%
      blend mist 1 drop blue 12% water 88% within 1%
      """,
    reuse_wells: true,
  )

  expect printed == """
    Steps
      1. mix 2 x (blue + water) -> 4 in #1: blue 1/2, water 1/2
      2. deliver 3 from #1 as sky
      3. mix 1 x (#1 + water) -> 2 in #2: blue 1/4, water 3/4
      4. mix 1 x (water + #2) -> 2 in #1: blue 1/8, water 7/8
      5. deliver 1 from #1 as mist

    Delivered
      sky: 3 drops, within 1%
        blue 1/2 = 50% (wanted 50%)
        water 1/2 = 50% (wanted 50%)
      mist: 1 drop, within 1%
        blue 1/8 = 12.5% (wanted 12%)
        water 7/8 = 87.5% (wanted 88%)

    Waste
      1 in #1: blue 1/8, water 7/8
      1 in #2: blue 1/4, water 3/4

    Stock, in drops
      dye    used  delivered  wasted  if separate
      red       0          0       0            0
      blue      2      1 5/8     3/8            3
      water     4      2 3/8   1 5/8            5

    Used 6 drops of stock: 4 delivered and 2 wasted.
    Sharing saves 2 drops.
    Needs 2 wells.

    """
}

test "the count comes after the blends that were made separately" {
  printed = report_for(
    """
      stock red blue water
      blend plum 2 drops red 2 blue 1 water 1 within 0%
      blend mauve 2 drops red 3 blue 3 water 2 within 0%
      blend sky 6 drops blue 1 water 1 within 0%
      """,
    reuse_wells: true,
  )

  expect printed == """
    Steps
      1. mix 1 x (blue + water) -> 2 in #1: blue 1/2, water 1/2
      2. mix 1 x (red + #1) -> 2 in #2: red 1/2, blue 1/4, water 1/4
      3. deliver 2 from #2 as plum
      4. mix 1 x (red + blue) -> 2 in #2: red 1/2, blue 1/2
      5. mix 1 x (#2 + water) -> 2 in #3: red 1/4, blue 1/4, water 1/2
      6. mix 1 x (#2 + #3) -> 2 in #4: red 3/8, blue 3/8, water 1/4
      7. deliver 2 from #4 as mauve
      8. mix 3 x (blue + water) -> 6 in #1: blue 1/2, water 1/2
      9. deliver 6 from #1 as sky

    Delivered
      plum: 2 drops, within 0%
        red 1/2 = 50% (wanted 2 in 4)
        blue 1/4 = 25% (wanted 1 in 4)
        water 1/4 = 25% (wanted 1 in 4)
      mauve: 2 drops, within 0%
        red 3/8 = 37.5% (wanted 3 in 8)
        blue 3/8 = 37.5% (wanted 3 in 8)
        water 1/4 = 25% (wanted 2 in 8)
      sky: 6 drops, within 0%
        blue 1/2 = 50% (wanted 1 in 2)
        water 1/2 = 50% (wanted 1 in 2)

    Waste
      1 in #1: blue 1/2, water 1/2
      1 in #3: red 1/4, blue 1/4, water 1/2

    Stock, in drops
      dye    used  delivered  wasted  if separate
      red       2      1 3/4     1/4            2
      blue      5      4 1/4     3/4            5
      water     5          4       1            5

    Used 12 drops of stock: 10 delivered and 2 wasted.
    Sharing saves 0 drops.
    Made separately, since sharing would take more of some dye: mauve
    Needs 4 wells.

    """
}

test "one well can do for several blends" {
  printed = report_for(
    """
      stock red blue water
      blend pink 2 drops red 1 water 1 within 0%
      blend sky 4 drops blue 1 water 1 within 0%
      blend violet 1 drop red 1 blue 1 within 0%
      """,
    reuse_wells: true,
  )

  expect printed == """
    Steps
      1. mix 1 x (red + water) -> 2 in #1: red 1/2, water 1/2
      2. deliver 2 from #1 as pink
      3. mix 2 x (blue + water) -> 4 in #1: blue 1/2, water 1/2
      4. deliver 4 from #1 as sky
      5. mix 1 x (red + blue) -> 2 in #1: red 1/2, blue 1/2
      6. deliver 1 from #1 as violet

    Delivered
      pink: 2 drops, within 0%
        red 1/2 = 50% (wanted 1 in 2)
        water 1/2 = 50% (wanted 1 in 2)
      sky: 4 drops, within 0%
        blue 1/2 = 50% (wanted 1 in 2)
        water 1/2 = 50% (wanted 1 in 2)
      violet: 1 drop, within 0%
        red 1/2 = 50% (wanted 1 in 2)
        blue 1/2 = 50% (wanted 1 in 2)

    Waste
      1 in #1: red 1/2, blue 1/2

    Stock, in drops
      dye    used  delivered  wasted  if separate
      red       2      1 1/2     1/2            2
      blue      3      2 1/2     1/2            3
      water     3          3       0            3

    Used 8 drops of stock: 7 delivered and 1 wasted.
    Sharing saves 0 drops.
    Needs 1 well.

    """
}

test "a plan with no mixes needs no wells" {
  printed = report_for(
    """
      stock red blue water
      blend blank 3 drops water 100% within 0%
      """,
    reuse_wells: true,
  )

  expect printed == """
    Steps
      1. deliver 3 from water as blank

    Delivered
      blank: 3 drops, within 0%
        water 1 = 100% (wanted 100%)

    Waste
      none

    Stock, in drops
      dye    used  delivered  wasted  if separate
      red       0          0       0            0
      blue      0          0       0            0
      water     3          3       0            3

    Used 3 drops of stock: 3 delivered and 0 wasted.
    Sharing saves 0 drops.
    Needs 0 wells.

    """
}

test "a spare drop that's never used doesn't get into a later blend" {
  printed = report_for(
    """
      stock red blue water
      blend pink 1 drop red 1 water 1 within 0%
      blend sky 2 drops blue 1 water 1 within 0%
      """,
    reuse_wells: true,
  )

  expect printed.starts_with("""
    Steps
      1. mix 1 x (red + water) -> 2 in #1: red 1/2, water 1/2
      2. deliver 1 from #1 as pink
      3. mix 1 x (blue + water) -> 2 in #2: blue 1/2, water 1/2
      4. deliver 2 from #2 as sky
    """)

  expect printed.contains("Waste\n  1 in #1: red 1/2, water 1/2\n\n")
  expect printed.ends_with("Needs 2 wells.\n")
}

test "a blend that's made separately isn't mixed with an earlier spare, even of the same dyes" {
  printed = report_for(
    """
      stock red blue water
      blend sky 2 drops blue 5 water 3 within 0%
      blend mauve 1 drop red 6 blue 3 water 7 within 0%
      """,
    reuse_wells: true,
  )

  expect printed.contains("6. mix 1 x (blue + water) -> 2 in #4: blue 1/2, water 1/2\n")
  expect printed.contains("Waste\n  1 in #1: blue 1/2, water 1/2\n")
  expect printed.ends_with("of some dye: mauve\nNeeds 7 wells.\n")
}

test "an empty order needs no wells" {
  expect report_for("", reuse_wells: true).ends_with("Sharing saves 0 drops.\nNeeds 0 wells.\n")
}

test "a well has no capacity" {
  expect report_for("stock a b\nblend x 1000000 drops a 1 b 1 within 0%", reuse_wells: true)
    .ends_with("Needs 1 well.\n")
}
