Steps
  1. mix 1 x (red + water) -> 2 in #1: red 1/2, water 1/2
  2. deliver 2 from #1 as pink
  3. mix 2 x (blue + water) -> 4 in #1: blue 1/2, water 1/2
  4. deliver 4 from #1 as sky
  5. mix 1 x (red + blue) -> 2 in #1: red 1/2, blue 1/2
  6. deliver 1 from #1 as violet

Delivered
  pink: 2 drops, within 0%
    red 1/2 = 50% (wanted 1 in 2)
    water 1/2 = 50% (wanted 1 in 2)
  sky: 4 drops, within 0%
    blue 1/2 = 50% (wanted 1 in 2)
    water 1/2 = 50% (wanted 1 in 2)
  violet: 1 drop, within 0%
    red 1/2 = 50% (wanted 1 in 2)
    blue 1/2 = 50% (wanted 1 in 2)

Waste
  1 in #1: red 1/2, blue 1/2

Stock, in drops
  dye    used  delivered  wasted  if separate
  red       2      1 1/2     1/2            2
  blue      3      2 1/2     1/2            3
  water     3          3       0            3

Used 8 drops of stock: 7 delivered and 1 wasted.
Sharing saves 0 drops.
Needs 1 well.
