Steps
  1. mix 1 x (red + blue) -> 2 in #1: red 1/2, blue 1/2
  2. mix 1 x (blue + gold) -> 2 in #2: blue 1/2, gold 1/2
  3. mix 1 x (red + #2) -> 2 in #3: red 1/2, blue 1/4, gold 1/4
  4. mix 1 x (gold + #3) -> 2 in #4: red 1/4, blue 1/8, gold 5/8
  5. mix 2 x (#1 + #4) -> 4 in #5: red 3/8, blue 5/16, gold 5/16
  6. deliver 3 from #5 as grey

Delivered
  grey: 3 drops, within 5%
    red 3/8 = 37.5% (wanted 1 in 3)
    blue 5/16 = 31.25% (wanted 1 in 3)
    gold 5/16 = 31.25% (wanted 1 in 3)

Waste
  1 in #2: blue 1/2, gold 1/2
  1 in #3: red 1/2, blue 1/4, gold 1/4
  1 in #5: red 3/8, blue 5/16, gold 5/16

Stock, in drops
  dye   used  delivered  wasted  if separate
  red      2      1 1/8     7/8            2
  blue     2      15/16  1 1/16            2
  gold     2      15/16  1 1/16            2

Used 6 drops of stock: 3 delivered and 3 wasted.
Sharing saves 0 drops.
