// Whole reports, as the owner gave them, for orders in which a blend gets none of a dye it lists.
import ./report_helpers { report_for }

test "a dye that's left out gets a warning" {
  printed = report_for("""
    stock red water
    blend pink 2 drops red 1% water 99% within 1%
    """)

  expect printed == """
    Steps
      1. deliver 2 from water as pink

    Delivered
      pink: 2 drops, within 1%
        red 0 = 0% (wanted 1%)
        water 1 = 100% (wanted 99%)

    Waste
      none

    Stock, in drops
      dye    used  delivered  wasted  if separate
      red       0          0       0            0
      water     2          2       0            2

    Used 2 drops of stock: 2 delivered and 0 wasted.
    Sharing saves 0 drops.
    Warning: left out of pink: red

    """
}

test "each such blend has one line, which names its dyes in the stock's order, even the rest" {
  printed = report_for("""
    stock red blue gold water
    blend sky 2 drops blue 25% red 0.5% water rest within 2%
    blend leaf 2 drops blue 1 gold 1 within 0%
    blend mud 1 drop water rest gold 49% blue 49% red 1% within 2%
    """)

  expect printed == """
    Steps
      1. mix 1 x (blue + water) -> 2 in #1: blue 1/2, water 1/2
      2. mix 1 x (water + #1) -> 2 in #2: blue 1/4, water 3/4
      3. deliver 2 from #2 as sky
      4. mix 1 x (blue + gold) -> 2 in #3: blue 1/2, gold 1/2
      5. deliver 2 from #3 as leaf
      6. mix 1 x (blue + gold) -> 2 in #4: blue 1/2, gold 1/2
      7. deliver 1 from #4 as mud

    Delivered
      sky: 2 drops, within 2%
        red 0 = 0% (wanted 0.5%)
        blue 1/4 = 25% (wanted 25%)
        water 3/4 = 75% (wanted 74.5%, the rest)
      leaf: 2 drops, within 0%
        blue 1/2 = 50% (wanted 1 in 2)
        gold 1/2 = 50% (wanted 1 in 2)
      mud: 1 drop, within 2%
        red 0 = 0% (wanted 1%)
        blue 1/2 = 50% (wanted 49%)
        gold 1/2 = 50% (wanted 49%)
        water 0 = 0% (wanted 1%, the rest)

    Waste
      1 in #1: blue 1/2, water 1/2
      1 in #4: blue 1/2, gold 1/2

    Stock, in drops
      dye    used  delivered  wasted  if separate
      red       0          0       0            0
      blue      3          2       1            3
      gold      2      1 1/2     1/2            2
      water     2      1 1/2     1/2            2

    Used 7 drops of stock: 5 delivered and 2 wasted.
    Sharing saves 0 drops.
    Warning: left out of sky: red
    Warning: left out of mud: red water

    """
}

test "the warnings come after the blends that were made separately, and before the wells" {
  printed = report_for(
    """
      stock a b c
      blend p 2 drops a 3 b 5 c 8 within 0%
      blend q 1 drop a 3 b 7 c 6 within 0%
      blend r 2 drops a 5 b 15 c 12 within 0%
      blend tint 1 drop c 1 a 50 b 49 within 1%
      """,
    reuse_wells: true,
  )

  expect printed == """
    Steps
      1. mix 1 x (a + b) -> 2 in #1: a 1/2, b 1/2
      2. mix 1 x (a + #1) -> 2 in #2: a 3/4, b 1/4
      3. mix 1 x (b + #2) -> 2 in #3: a 3/8, b 5/8
      4. mix 1 x (c + #3) -> 2 in #4: a 3/16, b 5/16, c 1/2
      5. deliver 2 from #4 as p
      6. mix 1 x (b + c) -> 2 in #4: b 1/2, c 1/2
      7. mix 1 x (a + b) -> 2 in #5: a 1/2, b 1/2
      8. mix 1 x (a + #5) -> 2 in #6: a 3/4, b 1/4
      9. mix 1 x (#4 + #6) -> 2 in #7: a 3/8, b 3/8, c 1/4
      10. mix 1 x (#4 + #7) -> 2 in #8: a 3/16, b 7/16, c 3/8
      11. deliver 1 from #8 as q
      12. mix 1 x (b + c) -> 2 in #4: b 1/2, c 1/2
      13. mix 1 x (a + b) -> 2 in #9: a 1/2, b 1/2
      14. mix 1 x (b + #9) -> 2 in #10: a 1/4, b 3/4
      15. mix 1 x (a + #10) -> 2 in #11: a 5/8, b 3/8
      16. mix 1 x (#4 + #11) -> 2 in #12: a 5/16, b 7/16, c 1/4
      17. mix 1 x (#4 + #12) -> 2 in #13: a 5/32, b 15/32, c 3/8
      18. deliver 2 from #13 as r
      19. deliver 1 from #9 as tint

    Delivered
      p: 2 drops, within 0%
        a 3/16 = 18.75% (wanted 3 in 16)
        b 5/16 = 31.25% (wanted 5 in 16)
        c 1/2 = 50% (wanted 8 in 16)
      q: 1 drop, within 0%
        a 3/16 = 18.75% (wanted 3 in 16)
        b 7/16 = 43.75% (wanted 7 in 16)
        c 3/8 = 37.5% (wanted 6 in 16)
      r: 2 drops, within 0%
        a 5/32 = 15.625% (wanted 5 in 32)
        b 15/32 = 46.875% (wanted 15 in 32)
        c 3/8 = 37.5% (wanted 12 in 32)
      tint: 1 drop, within 1%
        a 1/2 = 50% (wanted 50 in 100)
        b 1/2 = 50% (wanted 49 in 100)
        c 0 = 0% (wanted 1 in 100)

    Waste
      1 in #1: a 1/2, b 1/2
      1 in #2: a 3/4, b 1/4
      1 in #3: a 3/8, b 5/8
      1 in #5: a 1/2, b 1/2
      1 in #6: a 3/4, b 1/4
      1 in #7: a 3/8, b 3/8, c 1/4
      1 in #8: a 3/16, b 7/16, c 3/8
      1 in #10: a 1/4, b 3/4
      1 in #11: a 5/8, b 3/8
      1 in #12: a 5/16, b 7/16, c 1/4

    Stock, in drops
      dye  used  delivered  wasted  if separate
      a       6      1 3/8   4 5/8            7
      b       7      2 1/2   4 1/2            8
      c       3      2 1/8     7/8            3

    Used 16 drops of stock: 6 delivered and 10 wasted.
    Sharing saves 2 drops.
    Made separately, since sharing would take more of some dye: q r
    Warning: left out of tint: c
    Needs 13 wells.

    """
}
