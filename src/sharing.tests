// Whole reports, as the owner gave them, for orders in which sharing isn't best for every blend.
import ./report_helpers { report_for }

test "a blend that shares badly is made separately, and named" {
  printed = report_for("""
    stock red blue water
    blend plum 2 drops red 2 blue 1 water 1 within 0%
    blend mauve 1 drop red 3 blue 3 water 2 within 0%
    """)

  expect printed == """
    Steps
      1. mix 1 x (blue + water) -> 2 in #1: blue 1/2, water 1/2
      2. mix 1 x (red + #1) -> 2 in #2: red 1/2, blue 1/4, water 1/4
      3. deliver 2 from #2 as plum
      4. mix 1 x (red + blue) -> 2 in #3: red 1/2, blue 1/2
      5. mix 1 x (#3 + water) -> 2 in #4: red 1/4, blue 1/4, water 1/2
      6. mix 1 x (#3 + #4) -> 2 in #5: red 3/8, blue 3/8, water 1/4
      7. deliver 1 from #5 as mauve

    Delivered
      plum: 2 drops, within 0%
        red 1/2 = 50% (wanted 2 in 4)
        blue 1/4 = 25% (wanted 1 in 4)
        water 1/4 = 25% (wanted 1 in 4)
      mauve: 1 drop, within 0%
        red 3/8 = 37.5% (wanted 3 in 8)
        blue 3/8 = 37.5% (wanted 3 in 8)
        water 1/4 = 25% (wanted 2 in 8)

    Waste
      1 in #1: blue 1/2, water 1/2
      1 in #4: red 1/4, blue 1/4, water 1/2
      1 in #5: red 3/8, blue 3/8, water 1/4

    Stock, in drops
      dye    used  delivered  wasted  if separate
      red       2      1 3/8     5/8            2
      blue      2        7/8   1 1/8            2
      water     2        3/4   1 1/4            2

    Used 6 drops of stock: 3 delivered and 3 wasted.
    Sharing saves 0 drops.
    Made separately, since sharing would take more of some dye: mauve

    """
}

test "the blends after it still share" {
  printed = report_for("""
    stock red blue water gold
    blend plum 2 drops red 2 blue 1 water 1 within 0%
    blend mauve 1 drop red 3 blue 3 water 2 within 0%
    blend straw 1 drop gold 1 water 1 within 0%
    blend sand 1 drop gold 1 water 1 within 0%
    """)

  expect printed == """
    Steps
      1. mix 1 x (blue + water) -> 2 in #1: blue 1/2, water 1/2
      2. mix 1 x (red + #1) -> 2 in #2: red 1/2, blue 1/4, water 1/4
      3. deliver 2 from #2 as plum
      4. mix 1 x (red + blue) -> 2 in #3: red 1/2, blue 1/2
      5. mix 1 x (#3 + water) -> 2 in #4: red 1/4, blue 1/4, water 1/2
      6. mix 1 x (#3 + #4) -> 2 in #5: red 3/8, blue 3/8, water 1/4
      7. deliver 1 from #5 as mauve
      8. mix 1 x (water + gold) -> 2 in #6: water 1/2, gold 1/2
      9. deliver 1 from #6 as straw
      10. deliver 1 from #6 as sand

    Delivered
      plum: 2 drops, within 0%
        red 1/2 = 50% (wanted 2 in 4)
        blue 1/4 = 25% (wanted 1 in 4)
        water 1/4 = 25% (wanted 1 in 4)
      mauve: 1 drop, within 0%
        red 3/8 = 37.5% (wanted 3 in 8)
        blue 3/8 = 37.5% (wanted 3 in 8)
        water 1/4 = 25% (wanted 2 in 8)
      straw: 1 drop, within 0%
        water 1/2 = 50% (wanted 1 in 2)
        gold 1/2 = 50% (wanted 1 in 2)
      sand: 1 drop, within 0%
        water 1/2 = 50% (wanted 1 in 2)
        gold 1/2 = 50% (wanted 1 in 2)

    Waste
      1 in #1: blue 1/2, water 1/2
      1 in #4: red 1/4, blue 1/4, water 1/2
      1 in #5: red 3/8, blue 3/8, water 1/4

    Stock, in drops
      dye    used  delivered  wasted  if separate
      red       2      1 3/8     5/8            2
      blue      2        7/8   1 1/8            2
      water     3      1 3/4   1 1/4            4
      gold      1          1       0            2

    Used 8 drops of stock: 5 delivered and 3 wasted.
    Sharing saves 2 drops.
    Made separately, since sharing would take more of some dye: mauve

    """
}

test "a later saving pays for it, if sharing throughout then takes no more of any dye" {
  printed = report_for("""
    stock red blue water gold
    blend straw 1 drop gold 1 water 1 within 0%
    blend plum 2 drops red 2 blue 1 water 1 within 0%
    blend mauve 1 drop red 3 blue 3 water 2 within 0%
    blend sand 1 drop gold 1 water 1 within 0%
    blend lilac 1 drop red 3 blue 3 water 2 within 0%
    """)

  expect printed == """
    Steps
      1. mix 1 x (water + gold) -> 2 in #1: water 1/2, gold 1/2
      2. deliver 1 from #1 as straw
      3. mix 1 x (blue + water) -> 2 in #2: blue 1/2, water 1/2
      4. mix 1 x (red + #2) -> 2 in #3: red 1/2, blue 1/4, water 1/4
      5. deliver 2 from #3 as plum
      6. mix 1 x (red + blue) -> 2 in #4: red 1/2, blue 1/2
      7. mix 1 x (red + #4) -> 2 in #5: red 3/4, blue 1/4
      8. mix 1 x (#2 + #5) -> 2 in #6: red 3/8, blue 3/8, water 1/4
      9. deliver 1 from #6 as mauve
      10. deliver 1 from #1 as sand
      11. deliver 1 from #6 as lilac

    Delivered
      straw: 1 drop, within 0%
        water 1/2 = 50% (wanted 1 in 2)
        gold 1/2 = 50% (wanted 1 in 2)
      plum: 2 drops, within 0%
        red 1/2 = 50% (wanted 2 in 4)
        blue 1/4 = 25% (wanted 1 in 4)
        water 1/4 = 25% (wanted 1 in 4)
      mauve: 1 drop, within 0%
        red 3/8 = 37.5% (wanted 3 in 8)
        blue 3/8 = 37.5% (wanted 3 in 8)
        water 1/4 = 25% (wanted 2 in 8)
      sand: 1 drop, within 0%
        water 1/2 = 50% (wanted 1 in 2)
        gold 1/2 = 50% (wanted 1 in 2)
      lilac: 1 drop, within 0%
        red 3/8 = 37.5% (wanted 3 in 8)
        blue 3/8 = 37.5% (wanted 3 in 8)
        water 1/4 = 25% (wanted 2 in 8)

    Waste
      1 in #4: red 1/2, blue 1/2
      1 in #5: red 3/4, blue 1/4

    Stock, in drops
      dye    used  delivered  wasted  if separate
      red       3      1 3/4   1 1/4            3
      blue      2      1 1/4     3/4            3
      water     2          2       0            5
      gold      1          1       0            2

    Used 8 drops of stock: 6 delivered and 2 wasted.
    Sharing saves 5 drops.

    """
}

test "an earlier saving pays for extra drops of its own dye, and of no other" {
  printed = report_for("""
    stock red blue water cyan lime gold
    blend amber 1 drop red 1 gold 1 within 0%
    blend ochre 1 drop red 1 gold 1 within 0%
    blend plum 2 drops red 2 blue 1 water 1 within 0%
    blend mauve 1 drop red 3 blue 3 water 2 within 0%
    blend teal 2 drops cyan 2 lime 1 gold 1 within 0%
    blend moss 1 drop cyan 3 lime 3 gold 2 within 0%
    """)

  expect printed == """
    Steps
      1. mix 1 x (red + gold) -> 2 in #1: red 1/2, gold 1/2
      2. deliver 1 from #1 as amber
      3. deliver 1 from #1 as ochre
      4. mix 1 x (blue + water) -> 2 in #2: blue 1/2, water 1/2
      5. mix 1 x (red + #2) -> 2 in #3: red 1/2, blue 1/4, water 1/4
      6. deliver 2 from #3 as plum
      7. mix 1 x (red + blue) -> 2 in #4: red 1/2, blue 1/2
      8. mix 1 x (red + #4) -> 2 in #5: red 3/4, blue 1/4
      9. mix 1 x (#2 + #5) -> 2 in #6: red 3/8, blue 3/8, water 1/4
      10. deliver 1 from #6 as mauve
      11. mix 1 x (lime + gold) -> 2 in #7: lime 1/2, gold 1/2
      12. mix 1 x (cyan + #7) -> 2 in #8: cyan 1/2, lime 1/4, gold 1/4
      13. deliver 2 from #8 as teal
      14. mix 1 x (cyan + lime) -> 2 in #9: cyan 1/2, lime 1/2
      15. mix 1 x (#9 + gold) -> 2 in #10: cyan 1/4, lime 1/4, gold 1/2
      16. mix 1 x (#9 + #10) -> 2 in #11: cyan 3/8, lime 3/8, gold 1/4
      17. deliver 1 from #11 as moss

    Delivered
      amber: 1 drop, within 0%
        red 1/2 = 50% (wanted 1 in 2)
        gold 1/2 = 50% (wanted 1 in 2)
      ochre: 1 drop, within 0%
        red 1/2 = 50% (wanted 1 in 2)
        gold 1/2 = 50% (wanted 1 in 2)
      plum: 2 drops, within 0%
        red 1/2 = 50% (wanted 2 in 4)
        blue 1/4 = 25% (wanted 1 in 4)
        water 1/4 = 25% (wanted 1 in 4)
      mauve: 1 drop, within 0%
        red 3/8 = 37.5% (wanted 3 in 8)
        blue 3/8 = 37.5% (wanted 3 in 8)
        water 1/4 = 25% (wanted 2 in 8)
      teal: 2 drops, within 0%
        cyan 1/2 = 50% (wanted 2 in 4)
        lime 1/4 = 25% (wanted 1 in 4)
        gold 1/4 = 25% (wanted 1 in 4)
      moss: 1 drop, within 0%
        cyan 3/8 = 37.5% (wanted 3 in 8)
        lime 3/8 = 37.5% (wanted 3 in 8)
        gold 1/4 = 25% (wanted 2 in 8)

    Waste
      1 in #4: red 1/2, blue 1/2
      1 in #5: red 3/4, blue 1/4
      1 in #6: red 3/8, blue 3/8, water 1/4
      1 in #7: lime 1/2, gold 1/2
      1 in #10: cyan 1/4, lime 1/4, gold 1/2
      1 in #11: cyan 3/8, lime 3/8, gold 1/4

    Stock, in drops
      dye    used  delivered  wasted  if separate
      red       4      2 3/8   1 5/8            4
      blue      2        7/8   1 1/8            2
      water     1        3/4     1/4            2
      cyan      2      1 3/8     5/8            2
      lime      2        7/8   1 1/8            2
      gold      3      1 3/4   1 1/4            4

    Used 14 drops of stock: 8 delivered and 6 wasted.
    Sharing saves 2 drops.
    Made separately, since sharing would take more of some dye: moss

    """
}

test "two blends that are made separately are named on one line" {
  printed = report_for("""
    stock red blue water cyan lime gold
    blend plum 2 drops red 2 blue 1 water 1 within 0%
    blend mauve 1 drop red 3 blue 3 water 2 within 0%
    blend teal 2 drops cyan 2 lime 1 gold 1 within 0%
    blend moss 1 drop cyan 3 lime 3 gold 2 within 0%
    """)

  expect printed == """
    Steps
      1. mix 1 x (blue + water) -> 2 in #1: blue 1/2, water 1/2
      2. mix 1 x (red + #1) -> 2 in #2: red 1/2, blue 1/4, water 1/4
      3. deliver 2 from #2 as plum
      4. mix 1 x (red + blue) -> 2 in #3: red 1/2, blue 1/2
      5. mix 1 x (#3 + water) -> 2 in #4: red 1/4, blue 1/4, water 1/2
      6. mix 1 x (#3 + #4) -> 2 in #5: red 3/8, blue 3/8, water 1/4
      7. deliver 1 from #5 as mauve
      8. mix 1 x (lime + gold) -> 2 in #6: lime 1/2, gold 1/2
      9. mix 1 x (cyan + #6) -> 2 in #7: cyan 1/2, lime 1/4, gold 1/4
      10. deliver 2 from #7 as teal
      11. mix 1 x (cyan + lime) -> 2 in #8: cyan 1/2, lime 1/2
      12. mix 1 x (#8 + gold) -> 2 in #9: cyan 1/4, lime 1/4, gold 1/2
      13. mix 1 x (#8 + #9) -> 2 in #10: cyan 3/8, lime 3/8, gold 1/4
      14. deliver 1 from #10 as moss

    Delivered
      plum: 2 drops, within 0%
        red 1/2 = 50% (wanted 2 in 4)
        blue 1/4 = 25% (wanted 1 in 4)
        water 1/4 = 25% (wanted 1 in 4)
      mauve: 1 drop, within 0%
        red 3/8 = 37.5% (wanted 3 in 8)
        blue 3/8 = 37.5% (wanted 3 in 8)
        water 1/4 = 25% (wanted 2 in 8)
      teal: 2 drops, within 0%
        cyan 1/2 = 50% (wanted 2 in 4)
        lime 1/4 = 25% (wanted 1 in 4)
        gold 1/4 = 25% (wanted 1 in 4)
      moss: 1 drop, within 0%
        cyan 3/8 = 37.5% (wanted 3 in 8)
        lime 3/8 = 37.5% (wanted 3 in 8)
        gold 1/4 = 25% (wanted 2 in 8)

    Waste
      1 in #1: blue 1/2, water 1/2
      1 in #4: red 1/4, blue 1/4, water 1/2
      1 in #5: red 3/8, blue 3/8, water 1/4
      1 in #6: lime 1/2, gold 1/2
      1 in #9: cyan 1/4, lime 1/4, gold 1/2
      1 in #10: cyan 3/8, lime 3/8, gold 1/4

    Stock, in drops
      dye    used  delivered  wasted  if separate
      red       2      1 3/8     5/8            2
      blue      2        7/8   1 1/8            2
      water     2        3/4   1 1/4            2
      cyan      2      1 3/8     5/8            2
      lime      2        7/8   1 1/8            2
      gold      2        3/4   1 1/4            2

    Used 12 drops of stock: 6 delivered and 6 wasted.
    Sharing saves 0 drops.
    Made separately, since sharing would take more of some dye: mauve moss

    """
}

test "later blends use the spares that it passed over, and those that it left" {
  printed = report_for("""
    stock red blue water cyan lime gold
    blend teal 2 drops cyan 2 lime 1 gold 1 within 0%
    blend moss 1 drop cyan 3 lime 3 gold 2 within 0%
    blend plum 2 drops red 2 blue 1 water 1 within 0%
    blend mauve 1 drop red 3 blue 3 water 2 within 0%
    blend sky 1 drop blue 1 water 1 within 0%
    blend lilac 1 drop red 3 blue 3 water 2 within 0%
    """)

  expect printed == """
    Steps
      1. mix 1 x (lime + gold) -> 2 in #1: lime 1/2, gold 1/2
      2. mix 1 x (cyan + #1) -> 2 in #2: cyan 1/2, lime 1/4, gold 1/4
      3. deliver 2 from #2 as teal
      4. mix 1 x (cyan + lime) -> 2 in #3: cyan 1/2, lime 1/2
      5. mix 1 x (#3 + gold) -> 2 in #4: cyan 1/4, lime 1/4, gold 1/2
      6. mix 1 x (#3 + #4) -> 2 in #5: cyan 3/8, lime 3/8, gold 1/4
      7. deliver 1 from #5 as moss
      8. mix 1 x (blue + water) -> 2 in #6: blue 1/2, water 1/2
      9. mix 1 x (red + #6) -> 2 in #7: red 1/2, blue 1/4, water 1/4
      10. deliver 2 from #7 as plum
      11. mix 1 x (red + blue) -> 2 in #8: red 1/2, blue 1/2
      12. mix 1 x (#8 + water) -> 2 in #9: red 1/4, blue 1/4, water 1/2
      13. mix 1 x (#8 + #9) -> 2 in #10: red 3/8, blue 3/8, water 1/4
      14. deliver 1 from #10 as mauve
      15. deliver 1 from #6 as sky
      16. deliver 1 from #10 as lilac

    Delivered
      teal: 2 drops, within 0%
        cyan 1/2 = 50% (wanted 2 in 4)
        lime 1/4 = 25% (wanted 1 in 4)
        gold 1/4 = 25% (wanted 1 in 4)
      moss: 1 drop, within 0%
        cyan 3/8 = 37.5% (wanted 3 in 8)
        lime 3/8 = 37.5% (wanted 3 in 8)
        gold 1/4 = 25% (wanted 2 in 8)
      plum: 2 drops, within 0%
        red 1/2 = 50% (wanted 2 in 4)
        blue 1/4 = 25% (wanted 1 in 4)
        water 1/4 = 25% (wanted 1 in 4)
      mauve: 1 drop, within 0%
        red 3/8 = 37.5% (wanted 3 in 8)
        blue 3/8 = 37.5% (wanted 3 in 8)
        water 1/4 = 25% (wanted 2 in 8)
      sky: 1 drop, within 0%
        blue 1/2 = 50% (wanted 1 in 2)
        water 1/2 = 50% (wanted 1 in 2)
      lilac: 1 drop, within 0%
        red 3/8 = 37.5% (wanted 3 in 8)
        blue 3/8 = 37.5% (wanted 3 in 8)
        water 1/4 = 25% (wanted 2 in 8)

    Waste
      1 in #1: lime 1/2, gold 1/2
      1 in #4: cyan 1/4, lime 1/4, gold 1/2
      1 in #5: cyan 3/8, lime 3/8, gold 1/4
      1 in #9: red 1/4, blue 1/4, water 1/2

    Stock, in drops
      dye    used  delivered  wasted  if separate
      red       2      1 3/4     1/4            3
      blue      2      1 3/4     1/4            4
      water     2      1 1/2     1/2            4
      cyan      2      1 3/8     5/8            2
      lime      2        7/8   1 1/8            2
      gold      2        3/4   1 1/4            2

    Used 12 drops of stock: 8 delivered and 4 wasted.
    Sharing saves 5 drops.
    Made separately, since sharing would take more of some dye: moss mauve

    """
}

test "a blend that reuses its spare can make sharing throughout pay" {
  printed = report_for("""
    stock red blue water
    blend plum 2 drops red 2 blue 1 water 1 within 0%
    blend mauve 1 drop red 3 blue 3 water 2 within 0%
    blend lilac 1 drop red 3 blue 3 water 2 within 0%
    """)

  expect printed == """
    Steps
      1. mix 1 x (blue + water) -> 2 in #1: blue 1/2, water 1/2
      2. mix 1 x (red + #1) -> 2 in #2: red 1/2, blue 1/4, water 1/4
      3. deliver 2 from #2 as plum
      4. mix 1 x (red + blue) -> 2 in #3: red 1/2, blue 1/2
      5. mix 1 x (red + #3) -> 2 in #4: red 3/4, blue 1/4
      6. mix 1 x (#1 + #4) -> 2 in #5: red 3/8, blue 3/8, water 1/4
      7. deliver 1 from #5 as mauve
      8. deliver 1 from #5 as lilac

    Delivered
      plum: 2 drops, within 0%
        red 1/2 = 50% (wanted 2 in 4)
        blue 1/4 = 25% (wanted 1 in 4)
        water 1/4 = 25% (wanted 1 in 4)
      mauve: 1 drop, within 0%
        red 3/8 = 37.5% (wanted 3 in 8)
        blue 3/8 = 37.5% (wanted 3 in 8)
        water 1/4 = 25% (wanted 2 in 8)
      lilac: 1 drop, within 0%
        red 3/8 = 37.5% (wanted 3 in 8)
        blue 3/8 = 37.5% (wanted 3 in 8)
        water 1/4 = 25% (wanted 2 in 8)

    Waste
      1 in #3: red 1/2, blue 1/2
      1 in #4: red 3/4, blue 1/4

    Stock, in drops
      dye    used  delivered  wasted  if separate
      red       3      1 3/4   1 1/4            3
      blue      2      1 1/4     3/4            3
      water     1          1       0            3

    Used 6 drops of stock: 4 delivered and 2 wasted.
    Sharing saves 3 drops.

    """
}

test "the saving is exact for totals of over a million drops" {
  printed = report_for("""
    stock gold water
    blend straw 1000001 drops gold 1 water 1 within 0%
    blend sand 1000001 drops gold 1 water 1 within 0%
    """)

  expect printed == """
    Steps
      1. mix 500001 x (gold + water) -> 1000002 in #1: gold 1/2, water 1/2
      2. deliver 1000001 from #1 as straw
      3. mix 500000 x (gold + water) -> 1000000 in #1: gold 1/2, water 1/2
      4. deliver 1000001 from #1 as sand

    Delivered
      straw: 1000001 drops, within 0%
        gold 1/2 = 50% (wanted 1 in 2)
        water 1/2 = 50% (wanted 1 in 2)
      sand: 1000001 drops, within 0%
        gold 1/2 = 50% (wanted 1 in 2)
        water 1/2 = 50% (wanted 1 in 2)

    Waste
      none

    Stock, in drops
      dye       used  delivered  wasted  if separate
      gold   1000001    1000001       0      1000002
      water  1000001    1000001       0      1000002

    Used 2000002 drops of stock: 2000002 delivered and 0 wasted.
    Sharing saves 2 drops.

    """
}
