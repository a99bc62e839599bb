Steps
  1. mix 1 x (blue + water) -> 2 in #1: blue 1/2, water 1/2
  2. mix 1 x (water + #1) -> 2 in #2: blue 1/4, water 3/4
  3. deliver 2 from #2 as sky
  4. mix 1 x (blue + gold) -> 2 in #3: blue 1/2, gold 1/2
  5. deliver 2 from #3 as leaf
  6. mix 1 x (blue + gold) -> 2 in #4: blue 1/2, gold 1/2
  7. deliver 1 from #4 as mud

Delivered
  sky: 2 drops, within 2%
    red 0 = 0% (wanted 0.5%)
    blue 1/4 = 25% (wanted 25%)
    water 3/4 = 75% (wanted 74.5%, the rest)
  leaf: 2 drops, within 0%
    blue 1/2 = 50% (wanted 1 in 2)
    gold 1/2 = 50% (wanted 1 in 2)
  mud: 1 drop, within 2%
    red 0 = 0% (wanted 1%)
    blue 1/2 = 50% (wanted 49%)
    gold 1/2 = 50% (wanted 49%)
    water 0 = 0% (wanted 1%, the rest)

Waste
  1 in #1: blue 1/2, water 1/2
  1 in #4: blue 1/2, gold 1/2

Stock, in drops
  dye    used  delivered  wasted  if separate
  red       0          0       0            0
  blue      3          2       1            3
  gold      2      1 1/2     1/2            2
  water     2      1 1/2     1/2            2

Used 7 drops of stock: 5 delivered and 2 wasted.
Sharing saves 0 drops.
Warning: left out of sky: red
Warning: left out of mud: red water
