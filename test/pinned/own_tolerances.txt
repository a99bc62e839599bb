Steps
  1. mix 1 x (red + blue) -> 2 in #1: red 1/2, blue 1/2
  2. mix 1 x (gold + water) -> 2 in #2: gold 1/2, water 1/2
  3. mix 1 x (#1 + #2) -> 2 in #3: red 1/4, blue 1/4, gold 1/4, water 1/4
  4. mix 1 x (water + #3) -> 2 in #4: red 1/8, blue 1/8, gold 1/8, water 5/8
  5. mix 1 x (water + #4) -> 2 in #5: red 1/16, blue 1/16, gold 1/16, water 13/16
  6. mix 1 x (water + #5) -> 2 in #6: red 1/32, blue 1/32, gold 1/32, water 29/32
  7. deliver 2 from #6 as tint
  8. mix 1 x (blue + water) -> 2 in #7: blue 1/2, water 1/2
  9. mix 1 x (#1 + #7) -> 2 in #8: red 1/4, blue 1/2, water 1/4
  10. deliver 2 from #8 as dusk

Delivered
  tint: 2 drops, within 60%rel
    red 1/32 = 3.125% (wanted 1 in 50)
    blue 1/32 = 3.125% (wanted 1 in 50)
    gold 1/32 = 3.125% (wanted 1 in 50)
    water 29/32 = 90.625% (wanted 47 in 50, within 10%)
  dusk: 2 drops, within 20%
    red 1/4 = 25% (wanted 25%, within 0%)
    blue 1/2 = 50% (wanted 37.5%)
    water 1/4 = 25% (wanted 37.5%)

Waste
  1 in #2: gold 1/2, water 1/2
  1 in #3: red 1/4, blue 1/4, gold 1/4, water 1/4
  1 in #4: red 1/8, blue 1/8, gold 1/8, water 5/8
  1 in #5: red 1/16, blue 1/16, gold 1/16, water 13/16
  1 in #7: blue 1/2, water 1/2

Stock, in drops
  dye    used  delivered   wasted  if separate
  red       1       9/16     7/16            2
  blue      2     1 1/16    15/16            2
  gold      1       1/16    15/16            1
  water     5     2 5/16  2 11/16            5

Used 9 drops of stock: 4 delivered and 5 wasted.
Sharing saves 1 drop.
