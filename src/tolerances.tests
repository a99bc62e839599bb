// Whole reports, as the owner gave them, for orders whose dyes have different tolerances.
import ./report_helpers { report_for }

test "a relative tolerance holds a faint dye as well as a strong one" {
  printed = report_for("""
    stock dye water
    blend tenth 2 drops dye 1 water 9 within 10%rel
    blend hundredth 2 drops dye 1 water 99 within 10%rel
    blend edge 1 drop dye 1 water 4 within 25.0%rel
    """)

  expect printed == """
    Steps
      1. mix 1 x (dye + water) -> 2 in #1: dye 1/2, water 1/2
      2. mix 1 x (dye + #1) -> 2 in #2: dye 3/4, water 1/4
      3. mix 1 x (water + #2) -> 2 in #3: dye 3/8, water 5/8
      4. mix 1 x (water + #3) -> 2 in #4: dye 3/16, water 13/16
      5. mix 1 x (water + #4) -> 2 in #5: dye 3/32, water 29/32
      6. deliver 2 from #5 as tenth
      7. mix 1 x (#1 + water) -> 2 in #6: dye 1/4, water 3/4
      8. mix 1 x (water + #6) -> 2 in #7: dye 1/8, water 7/8
      9. mix 1 x (#4 + #7) -> 2 in #8: dye 5/32, water 27/32
      10. mix 1 x (water + #8) -> 2 in #9: dye 5/64, water 59/64
      11. mix 1 x (water + #9) -> 2 in #10: dye 5/128, water 123/128
      12. mix 1 x (water + #10) -> 2 in #11: dye 5/256, water 251/256
      13. mix 1 x (water + #11) -> 2 in #12: dye 5/512, water 507/512
      14. deliver 2 from #12 as hundredth
      15. deliver 1 from #6 as edge

    Delivered
      tenth: 2 drops, within 10%rel
        dye 3/32 = 9.375% (wanted 1 in 10)
        water 29/32 = 90.625% (wanted 9 in 10)
      hundredth: 2 drops, within 10%rel
        dye 5/512 = 0.9765625% (wanted 1 in 100)
        water 507/512 = 99.0234375% (wanted 99 in 100)
      edge: 1 drop, within 25%rel
        dye 1/4 = 25% (wanted 1 in 5)
        water 3/4 = 75% (wanted 4 in 5)

    Waste
      1 in #2: dye 3/4, water 1/4
      1 in #3: dye 3/8, water 5/8
      1 in #7: dye 1/8, water 7/8
      1 in #8: dye 5/32, water 27/32
      1 in #9: dye 5/64, water 59/64
      1 in #10: dye 5/128, water 123/128
      1 in #11: dye 5/256, water 251/256

    Stock, in drops
      dye    used  delivered     wasted  if separate
      dye       2    117/256  1 139/256            5
      water    10  4 139/256  5 117/256           14

    Used 12 drops of stock: 5 delivered and 7 wasted.
    Sharing saves 7 drops.

    """
}

test "a dye's own tolerance may be looser or tighter than the blend's" {
  printed = report_for("""
    stock red blue gold water
    blend tint 2 drops red 1 blue 1 gold 1 water 47 within 60%rel except water 10%
    blend dusk 2 drops water 37.5% blue 37.5% red 25% within 20% except red 0%
    """)

  expect printed == """
    Steps
      1. mix 1 x (red + blue) -> 2 in #1: red 1/2, blue 1/2
      2. mix 1 x (gold + water) -> 2 in #2: gold 1/2, water 1/2
      3. mix 1 x (#1 + #2) -> 2 in #3: red 1/4, blue 1/4, gold 1/4, water 1/4
      4. mix 1 x (water + #3) -> 2 in #4: red 1/8, blue 1/8, gold 1/8, water 5/8
      5. mix 1 x (water + #4) -> 2 in #5: red 1/16, blue 1/16, gold 1/16, water 13/16
      6. mix 1 x (water + #5) -> 2 in #6: red 1/32, blue 1/32, gold 1/32, water 29/32
      7. deliver 2 from #6 as tint
      8. mix 1 x (blue + water) -> 2 in #7: blue 1/2, water 1/2
      9. mix 1 x (#1 + #7) -> 2 in #8: red 1/4, blue 1/2, water 1/4
      10. deliver 2 from #8 as dusk

    Delivered
      tint: 2 drops, within 60%rel
        red 1/32 = 3.125% (wanted 1 in 50)
        blue 1/32 = 3.125% (wanted 1 in 50)
        gold 1/32 = 3.125% (wanted 1 in 50)
        water 29/32 = 90.625% (wanted 47 in 50, within 10%)
      dusk: 2 drops, within 20%
        red 1/4 = 25% (wanted 25%, within 0%)
        blue 1/2 = 50% (wanted 37.5%)
        water 1/4 = 25% (wanted 37.5%)

    Waste
      1 in #2: gold 1/2, water 1/2
      1 in #3: red 1/4, blue 1/4, gold 1/4, water 1/4
      1 in #4: red 1/8, blue 1/8, gold 1/8, water 5/8
      1 in #5: red 1/16, blue 1/16, gold 1/16, water 13/16
      1 in #7: blue 1/2, water 1/2

    Stock, in drops
      dye    used  delivered   wasted  if separate
      red       1       9/16     7/16            2
      blue      2     1 1/16    15/16            2
      gold      1       1/16    15/16            1
      water     5     2 5/16  2 11/16            5

    Used 9 drops of stock: 4 delivered and 5 wasted.
    Sharing saves 1 drop.

    """
}

test "dyes may be called rest, within and except" {
  printed = report_for("""
    stock within except rest
    blend odd 2 drops rest rest within 25% except 25% within 0% except within 1%rel except 1%
    """)

  expect printed == """
    Steps
      1. mix 1 x (within + except) -> 2 in #1: within 1/2, except 1/2
      2. mix 1 x (rest + #1) -> 2 in #2: within 1/4, except 1/4, rest 1/2
      3. deliver 2 from #2 as odd

    Delivered
      odd: 2 drops, within 0%
        within 1/4 = 25% (wanted 25%, within 1%rel)
        except 1/4 = 25% (wanted 25%, within 1%)
        rest 1/2 = 50% (wanted 50%, the rest)

    Waste
      1 in #1: within 1/2, except 1/2

    Stock, in drops
      dye     used  delivered  wasted  if separate
      within     1        1/2     1/2            1
      except     1        1/2     1/2            1
      rest       1          1       0            1

    Used 3 drops of stock: 2 delivered and 1 wasted.
    Sharing saves 0 drops.

    """
}

test "jade holds its gold closely, and is made up with water" {
  printed = report_for("""
    stock blue gold water
    blend jade 2 drops blue 30% gold 0.5% water rest within 2% except gold 5%rel
    """)

  expect printed == """
    Steps
      1. mix 1 x (gold + water) -> 2 in #1: gold 1/2, water 1/2
      2. mix 1 x (water + #1) -> 2 in #2: gold 1/4, water 3/4
      3. mix 1 x (gold + #2) -> 2 in #3: gold 5/8, water 3/8
      4. mix 1 x (water + #3) -> 2 in #4: gold 5/16, water 11/16
      5. mix 1 x (water + #4) -> 2 in #5: gold 5/32, water 27/32
      6. mix 1 x (water + #5) -> 2 in #6: gold 5/64, water 59/64
      7. mix 1 x (blue + #6) -> 2 in #7: blue 1/2, gold 5/128, water 59/128
      8. mix 1 x (water + #7) -> 2 in #8: blue 1/4, gold 5/256, water 187/256
      9. mix 1 x (blue + #8) -> 2 in #9: blue 5/8, gold 5/512, water 187/512
      10. mix 1 x (water + #9) -> 2 in #10: blue 5/16, gold 5/1024, water 699/1024
      11. deliver 2 from #10 as jade

    Delivered
      jade: 2 drops, within 2%
        blue 5/16 = 31.25% (wanted 30%)
        gold 5/1024 = 0.48828125% (wanted 0.5%, within 5%rel)
        water 699/1024 = 68.26171875% (wanted 69.5%, the rest)

    Waste
      1 in #1: gold 1/2, water 1/2
      1 in #2: gold 1/4, water 3/4
      1 in #3: gold 5/8, water 3/8
      1 in #4: gold 5/16, water 11/16
      1 in #5: gold 5/32, water 27/32
      1 in #6: gold 5/64, water 59/64
      1 in #7: blue 1/2, gold 5/128, water 59/128
      1 in #8: blue 1/4, gold 5/256, water 187/256
      1 in #9: blue 5/8, gold 5/512, water 187/512

    Stock, in drops
      dye    used  delivered     wasted  if separate
      blue      2        5/8      1 3/8            2
      gold      2      5/512  1 507/512            2
      water     7  1 187/512  5 325/512            7

    Used 11 drops of stock: 2 delivered and 9 wasted.
    Sharing saves 0 drops.

    """
}

test "the rest may get nothing, or everything" {
  printed = report_for("""
    stock red blue gold water
    blend full 2 drops red 49% blue 45% gold 5% water rest within 6% except gold 25%rel
    blend bold 1 drop water rest red 50% within 50%
    blend clear 1 drop water rest within 0%
    """)

  expect printed == """
    Steps
      1. mix 1 x (blue + gold) -> 2 in #1: blue 1/2, gold 1/2
      2. mix 1 x (blue + #1) -> 2 in #2: blue 3/4, gold 1/4
      3. mix 1 x (blue + #2) -> 2 in #3: blue 7/8, gold 1/8
      4. mix 1 x (red + #3) -> 2 in #4: red 1/2, blue 7/16, gold 1/16
      5. deliver 2 from #4 as full
      6. deliver 1 from red as bold
      7. deliver 1 from water as clear

    Delivered
      full: 2 drops, within 6%
        red 1/2 = 50% (wanted 49%)
        blue 7/16 = 43.75% (wanted 45%)
        gold 1/16 = 6.25% (wanted 5%, within 25%rel)
        water 0 = 0% (wanted 1%, the rest)
      bold: 1 drop, within 50%
        red 1 = 100% (wanted 50%)
        water 0 = 0% (wanted 50%, the rest)
      clear: 1 drop, within 0%
        water 1 = 100% (wanted 100%, the rest)

    Waste
      1 in #1: blue 1/2, gold 1/2
      1 in #2: blue 3/4, gold 1/4
      1 in #3: blue 7/8, gold 1/8

    Stock, in drops
      dye    used  delivered  wasted  if separate
      red       2          2       0            2
      blue      3        7/8   2 1/8            3
      gold      1        1/8     7/8            1
      water     1          1       0            1

    Used 7 drops of stock: 4 delivered and 3 wasted.
    Sharing saves 0 drops.
    Warning: left out of full: water
    Warning: left out of bold: water

    """
}

test "blends with a rest share, and are made separately, like any others" {
  printed = report_for("""
    stock red blue water
    blend plum 2 drops red 50% blue 25% water rest within 1%rel
    blend mauve 1 drop red 37% blue 38% water rest within 5%rel
    blend sky 1 drop blue 48% water rest within 5%rel
    """)

  expect printed == """
    Steps
      1. mix 1 x (blue + water) -> 2 in #1: blue 1/2, water 1/2
      2. mix 1 x (red + #1) -> 2 in #2: red 1/2, blue 1/4, water 1/4
      3. deliver 2 from #2 as plum
      4. mix 1 x (red + blue) -> 2 in #3: red 1/2, blue 1/2
      5. mix 1 x (#3 + water) -> 2 in #4: red 1/4, blue 1/4, water 1/2
      6. mix 1 x (#3 + #4) -> 2 in #5: red 3/8, blue 3/8, water 1/4
      7. deliver 1 from #5 as mauve
      8. deliver 1 from #1 as sky

    Delivered
      plum: 2 drops, within 1%rel
        red 1/2 = 50% (wanted 50%)
        blue 1/4 = 25% (wanted 25%)
        water 1/4 = 25% (wanted 25%, the rest)
      mauve: 1 drop, within 5%rel
        red 3/8 = 37.5% (wanted 37%)
        blue 3/8 = 37.5% (wanted 38%)
        water 1/4 = 25% (wanted 25%, the rest)
      sky: 1 drop, within 5%rel
        blue 1/2 = 50% (wanted 48%)
        water 1/2 = 50% (wanted 52%, the rest)

    Waste
      1 in #4: red 1/4, blue 1/4, water 1/2
      1 in #5: red 3/8, blue 3/8, water 1/4

    Stock, in drops
      dye    used  delivered  wasted  if separate
      red       2      1 3/8     5/8            2
      blue      2      1 3/8     5/8            3
      water     2      1 1/4     3/4            3

    Used 6 drops of stock: 4 delivered and 2 wasted.
    Sharing saves 2 drops.
    Made separately, since sharing would take more of some dye: mauve

    """
}
