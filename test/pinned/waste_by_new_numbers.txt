Steps
  1. mix 2 x (blue + water) -> 4 in #1: blue 1/2, water 1/2
  2. deliver 3 from #1 as sky
  3. mix 1 x (#1 + water) -> 2 in #2: blue 1/4, water 3/4
  4. mix 1 x (water + #2) -> 2 in #1: blue 1/8, water 7/8
  5. deliver 1 from #1 as mist

Delivered
  sky: 3 drops, within 1%
    blue 1/2 = 50% (wanted 50%)
    water 1/2 = 50% (wanted 50%)
  mist: 1 drop, within 1%
    blue 1/8 = 12.5% (wanted 12%)
    water 7/8 = 87.5% (wanted 88%)

Waste
  1 in #1: blue 1/8, water 7/8
  1 in #2: blue 1/4, water 3/4

Stock, in drops
  dye    used  delivered  wasted  if separate
  red       0          0       0            0
  blue      2      1 5/8     3/8            3
  water     4      2 3/8   1 5/8            5

Used 6 drops of stock: 4 delivered and 2 wasted.
Sharing saves 2 drops.
Needs 2 wells.
